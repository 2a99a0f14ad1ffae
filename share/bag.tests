// Each fish is a species' letter and its points, and its id is its position.
fn school(entries: [(Str, Int)]) -> List<Fish> {
  List.filled_by(entries.size, at => Fish {
    id: "{at}",
    species_id: entries[at].0,
    points: entries[at].1,
  })
}

fn ids(bag: [Fish]) -> Text { bag.map(fish => copy fish.id).join(" ") }

expect best_bag([]).is_empty()

test "a third fish of one species is left out, even for a smaller one of another" {
  bag = best_bag(school([("b", 80), ("b", 95), ("p", 40), ("b", 90)]))
  expect ids(bag) == "1 3 2" and total(bag) == 225
  expect (points_to_beat(bag, "b"), points_to_beat(bag, "p"), points_to_beat(bag, "w"))
    == (90, 0, 0)
}

test "in a full bag, a new fish has to beat the smallest, or else the smaller of its own two" {
  bag = best_bag(school([("b", 90), ("p", 50), ("b", 85), ("w", 70), ("t", 60), ("p", 55)]))
  expect ids(bag) == "0 2 3 4 5"
  expect (points_to_beat(bag, "b"), points_to_beat(bag, "w"), points_to_beat(bag, "c"))
    == (85, 55, 55)
}

test "of equal fish, an angler's bag keeps the earlier ones" {
  expect ids(best_bag(school([("b", 70), ("b", 70), ("b", 70)]))) == "0 1"
}

type FewPoints = Int where 0 <= it <= 12
type Kind = a | b | c | d

test "the best bag scores the same as trying every choice of fish" (
  drawn: List<(Kind, FewPoints)>,
) {
  counted = school(drawn[..min(drawn.size, 9)].map(((kind, points)) => (kind.name, Int(points))))
  var most = 0
  for choice in 0..(1 << counted.size) {
    var chosen = List<Fish>()
    for at, fish in counted {
      if (choice >> at) & 1 == 1 { chosen.push(fish) }
    }

    is_allowed = chosen.size <= 5
      and Kind.all.all(kind => chosen.count(fish => fish.species_id == kind.name) <= 2)
    if is_allowed { most = max(most, chosen.sum(fish => fish.points)) }
  }

  expect total(best_bag(counted)) == most
}
