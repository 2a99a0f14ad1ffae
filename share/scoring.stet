// Turns a length into points, and finds the shortest fish that would score enough.
import ./bag { best_bag, Fish, Points, points_in, points_to_beat }
import ./bag_proofs
import ./lengths { Length, Ruler }

pub data Sizes { minimum: Length, trophy: Length }
  where minimum <= trophy, "A trophy can't be shorter than the minimum."

// A fish's share of trophy length, to the nearest hundredth of a point. It's none if the fish is
// undersized.
pub fn score(sizes: Sizes, length: Length) -> Points? {
  claim (result is none) == (length < sizes.minimum)
  claim if result is some(points) {
    error = 2 * (points * sizes.trophy.units - length.units * 10_000)
    -sizes.trophy.units < error <= sizes.trophy.units
  }

  if length < sizes.minimum { return none }
  (length.units * 20_000 + sizes.trophy.units) / (2 * sizes.trophy.units)
}

// The first mark on the ruler at which a fish scores more than `points`, or none if the ruler isn't
// long enough.
pub fn shortest_above(sizes: Sizes, ruler: Ruler, points: Int) -> Length? {
  require points >= 0
  claim if result is some(shortest) { ruler.has_mark_at(shortest) }
  claim every length: Length {
    if ruler.has_mark_at(length) {
      (score(sizes, length) is some(scored) and scored > points)
        == (result is some(shortest) and length >= shortest)
    }
  }

  if Points.of(points) is none { return none }
  needed = (sizes.trophy.units * (2 * points + 1)).ceil_div(20_000)
  marks = max(needed, sizes.minimum.units).ceil_div(ruler.step)
  lengths.from_hundredths(marks * ruler.step)
}

// The shortest fish of a species that would add more than `margin` to the bag's total.
pub fn shortest_to_gain(
  bag: [Fish],
  species_id: Str,
  sizes: Sizes,
  ruler: Ruler,
  margin: Size,
) -> Length? {
  shortest_above(sizes, ruler, points_to_beat(bag, species_id) + margin)
}

// What a fish would add to the bag's total.
pub fn gain(bag: [Fish], species_id: Str, points: Points) -> Points {
  max(0, points - points_to_beat(bag, species_id))
}

// Such as "82.50".
pub fn points_text(points: Size) -> Text { "{points / 100}.{(points % 100).zero_pad(2)}" }

// Whatever the angler has caught so far, a fish of the length that they're shown does gain that
// much, and so does any longer one. A shorter one doesn't.
//
// `anglers.a_target_keeps_its_word` says this of the bags that a log of catches can make. This one
// is for any fish at all, even with points that no length scores, so that doesn't cover it.
pub proof fn targets_are_exact(
  counted: [Fish],
  new: Fish,
  length: Length,
  sizes: Sizes,
  ruler: Ruler,
  margin: Size,
) {
  require counted.size < Size.max_items(), ruler.has_mark_at(length)
  require score(sizes, length) == new.points

  spec added = points_in(best_bag(counted + [new])) - points_in(best_bag(counted))
  spec target = shortest_to_gain(best_bag(counted), new.species_id, sizes, ruler, margin)
  claim (added > margin) == (target is some(shortest) and length >= shortest)
  claim added == gain(best_bag(counted), new.species_id, new.points)

  bag_proofs.a_catch_adds_its_surplus(counted, new)
}
