// Proves the brief's promises about the bag. None of this runs.
//
// Split each fish's points in two: what its species has to beat to get into the best bag, and the
// surplus over that. No other bag has more of either part than the best one does.
import ./bag {
  best_bag, Fish, is_best_first, is_drawn_from, is_within_limits, points_in, points_to_beat,
}

pub proof fn no_bag_scores_more(counted: [Fish], rival: [Fish]) {
  require is_within_limits(rival), is_drawn_from(rival, counted)
  claim points_in(rival) <= points_in(best_bag(counted))

  bag = best_bag(counted)
  weighs_no_more(rival, bag, fish => surplus(bag, fish))
  surplus_decides(bag, rival)
}

pub proof fn a_catch_adds_its_surplus(counted: [Fish], new: Fish) {
  require counted.size < Size.max_items()

  spec gain = max(0, new.points - points_to_beat(best_bag(counted), new.species_id))
  claim points_in(best_bag(counted + [new])) == points_in(best_bag(counted)) + gain

  (bag, new_bag) = (best_bag(counted), best_bag(counted + [new]))

  // It adds no more than that.
  bag_has_every_surplus(counted)
  weighs_no_more(new_bag, bag + [new], fish => surplus(bag, fish))
  surplus_decides(bag, new_bag)

  // It adds that much, since the angler could keep the old bag, or cull one fish for the new one.
  no_bag_scores_more(counted + [new], bag)
  culling_gains(bag, new)
  no_bag_scores_more(counted + [new], after_culling(bag, new))
}

pub proof fn more_catches_never_lower_the_total(counted: [Fish], more: [Fish]) {
  require is_drawn_from(counted, more)
  claim points_in(best_bag(counted)) <= points_in(best_bag(more))

  no_bag_scores_more(more, best_bag(counted))
}

// ## Lemmas

spec fn surplus(bag: [Fish], fish: Fish) -> Int {
  max(0, fish.points - points_to_beat(bag, fish.species_id))
}

// What a fish has to beat if its species has room.
spec fn entry_points(bag: [Fish]) -> Int {
  if bag.size == 5 { bag[4].points } else { 0 }
}

// What it has to beat on top of that, which is 0 unless the bag has two of its species.
spec fn premium(bag: [Fish], species_id: Str) -> Int {
  points_to_beat(bag, species_id) - entry_points(bag)
}

spec fn after_culling(bag: [Fish], new: Fish) -> [Fish] {
  if bag.count(fish => fish.species_id == new.species_id) == 2 {
    bag.without(bag.find_last_where(fish => fish.species_id == new.species_id) else 0) + [new]
  } else if bag.size == 5 {
    bag[..4] + [new]
  } else {
    bag + [new]
  }
}

proof fn culling_gains(bag: [Fish], new: Fish) {
  require is_within_limits(bag)
  claim is_within_limits(after_culling(bag, new))
  claim is_drawn_from(after_culling(bag, new), bag + [new])
  claim points_in(after_culling(bag, new))
    == points_in(bag) + new.points - points_to_beat(bag, new.species_id)
}

proof fn bag_has_every_surplus(counted: [Fish]) {
  claim every fish: Fish {
    if surplus(best_bag(counted), fish) > 0 {
      counted.count_of(fish) <= best_bag(counted).count_of(fish)
    }
  }
}

proof fn surplus_decides(bag: [Fish], rival: [Fish]) {
  require is_within_limits(bag), is_best_first(bag), is_within_limits(rival)
  claim points_in(rival) - rival.sum(fish => surplus(bag, fish))
    <= points_in(bag) - bag.sum(fish => surplus(bag, fish))

  // The rival has no more premiums, since the bag has two of any species that has one.
  species_counts_agree(bag)
  species_counts_agree(rival)  // The rival has at most two.
  weighs_no_more(
    rival.map(fish => fish.species_id),
    bag.map(fish => fish.species_id),
    species_id => premium(bag, species_id),
  )

  // The bag's points are exactly the sum of their parts, and the rival's are at most that.
  prove every fish in bag { fish.points >= points_to_beat(bag, fish.species_id) }
  points_split_up(bag, bag)  // This gives the equality, and the next step gives the bound.
  points_split_up(bag, rival)
}

proof fn points_split_up(bag: [Fish], rival: [Fish]) {
  spec parts = rival.size * entry_points(bag)
    + rival.map(fish => fish.species_id).sum(species_id => premium(bag, species_id))
    + rival.sum(fish => surplus(bag, fish))
  claim points_in(rival) <= parts
  claim if every fish in rival { fish.points >= points_to_beat(bag, fish.species_id) } {
    points_in(rival) == parts
  }

  if rival.size > 0 { points_split_up(bag, rival[..rival.size - 1]) }
}

proof fn species_counts_agree(bag: [Fish]) {
  claim every species_id: Text {
    bag.map(fish => fish.species_id).count_of(species_id)
      == bag.count(fish => fish.species_id == species_id)
  }
}

// If `more` has each of the `items` that weighs anything, it weighs at least as much.
pub proof fn weighs_no_more<T: Exact>(items: [T], more: [T], weight: fn(T) -> Int) {
  require every item in more { weight(item) >= 0 }
  require every item in items {
    if weight(item) > 0 { items.count_of(item) <= more.count_of(item) }
  }

  claim items.sum(weight) <= more.sum(weight)
  decreases items.size

  if items.size > 0 {
    (rest, last) = (items[..items.size - 1], items[items.size - 1])
    if weight(last) > 0 {
      at = more.find_where(item => identical(item, last)) else 0
      weighs_no_more(rest, more.without(at), weight)
    } else {
      weighs_no_more(rest, more, weight)
    }
  }
}
