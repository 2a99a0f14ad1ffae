// Each fish is an angler's name, a species' letter and its points, and its id is its position.
fn school(entries: [(Str, Str, Int)]) -> List<TeamFish> {
  List.filled_by(entries.size, at => TeamFish {
    id: "{at}",
    angler_id: entries[at].0,
    species_id: entries[at].1,
    points: entries[at].2,
  })
}

fn ids(bag: [TeamFish]) -> Text { bag.map(fish => copy fish.id).join(" ") }

expect best_bag([]).is_empty()

test "the two best fish are left out, if a teammate's can take their species' places" {
  anns = school([
    ("ann", "b", 100), ("ann", "b", 95), ("ann", "p", 90), ("ann", "w", 80), ("ann", "t", 60),
    ("bo", "b", 92), ("bo", "b", 90),
  ])
  expect ids(best_bag(anns[..5])) == "0 1 2"
  expect ids(best_bag(anns)) == "5 2 6 3 4"
}

test "a bag of four can beat every bag of five" {
  counted = school([
    ("ann", "b", 100), ("ann", "b", 100), ("ann", "p", 90), ("ann", "w", 5), ("bo", "b", 5),
    ("bo", "p", 5),
  ])
  expect ids(best_bag(counted)) == "0 1 2 5"
}

test "of equal fish, a team's bag keeps the earlier ones" {
  counted = school([("bo", "b", 70), ("ann", "b", 70), ("bo", "b", 70), ("ann", "b", 70)])
  expect ids(best_bag(counted)) == "0 1"
}

type FewPoints = Int where 1 <= it <= 12
type Kind = a | b | c | d | e
type Member = ann | bo | cy

fn most_by_trying_all(counted: [TeamFish]) -> Int {
  var most = 0
  for choice in 0..(1 << counted.size) {
    if choice.count_ones() > 5 { continue }
    var chosen = List<TeamFish>()
    for at, fish in counted {
      if (choice >> at) & 1 == 1 { chosen.push(fish) }
    }

    is_allowed = chosen.all(fish => {
      chosen.count(it => it.species_id == fish.species_id) <= 2
        and chosen.count(it => it.angler_id == fish.angler_id) <= 3
    })

    if is_allowed { most = max(most, chosen.sum(fish => fish.points)) }
  }

  most
}

test "the best bag, and what a new fish adds, are the same as by trying every choice" (
  drawn: List<(Member, Kind, FewPoints)>,
  last: (Member, Kind, FewPoints),
) {
  entries = drawn[..min(drawn.size, 10)] + [last]
  more = school(entries.map(((member, kind, points)) => (member.name, kind.name, Int(points))))
  (counted, new) = (more[..more.size - 1], more[more.size - 1])
  expect total(best_bag(counted)) == most_by_trying_all(counted)

  to_beat = points_to_beat(shortlist(counted), new.angler_id, new.species_id)
  expect total(best_bag(counted)) + max(0, new.points - to_beat) == most_by_trying_all(more)
}
