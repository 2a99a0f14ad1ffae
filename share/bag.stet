// Picks an angler's best bag from the fish that count, and says what another fish has to beat.
// bag_proofs.stet shows that no bag scores more.

pub const bag_limit = 5
pub const species_limit = 2

// In hundredths of a point, so that a fish of trophy length has 10,000.
pub type Points = Int where 0 <= it <= 1_000_000_000

pub data Fish { id: Text, species_id: Text, points: Points }

pub fn total(bag: [Fish]) -> Int {
  claim result == points_in(bag)

  bag.sum(fish => fish.points)
}

pub fn count_of_species(bag: [Fish], species_id: Str) -> Int {
  bag.count(fish => fish.species_id == species_id)
}

// Gives the highest scoring bag within the limits, with its best fish first. Of two fish with equal
// points, it prefers the one that comes first in `counted`.
pub fn best_bag(counted: [Fish]) -> List<Fish> {
  claim is_within_limits(result)
  claim is_drawn_from(result, counted)
  claim is_best_first(result)
  claim leaves_out_nothing_better(result, counted)

  best_first = counted.sorted_by(fish => -fish.points)
  var bag = List<Fish>()
  for at, fish in best_first {
    invariant is_within_limits(bag) and is_best_first(bag)
    invariant is_drawn_from(bag, best_first[..at])
    invariant every kept in bag {
      every later in at..best_first.size { best_first[later].points <= kept.points }
    }

    invariant leaves_out_nothing_better(bag, best_first[..at])

    if bag.size < bag_limit and count_of_species(bag, fish.species_id) < species_limit {
      bag.push(fish)
    }
  }

  bag
}

// The fish that would have to leave `bag` to make room for one of this species, or none if there's
// room already. The bag has to have its best fish first.
pub fn next_to_cull(bag: [Fish], species_id: Str) -> Fish? {
  if count_of_species(bag, species_id) >= species_limit {
    bag.last_where(fish => fish.species_id == species_id)
  } else if bag.size >= bag_limit {
    bag.last()
  } else {
    none
  }
}

// A fish of this species raises the total by as much as it scores above this.
pub fn points_to_beat(bag: [Fish], species_id: Str) -> Points {
  next_to_cull(bag, species_id)?.points else 0
}

// ## What the claims mean
// The limits are written out again, as the brief gives them.

pub spec fn points_in(bag: [Fish]) -> Int { bag.sum(fish => fish.points) }

pub spec fn is_within_limits(bag: [Fish]) -> Bool {
  bag.size <= 5 and every species_id: Text { bag.count(fish => fish.species_id == species_id) <= 2 }
}

// No fish is made up, or used twice.
pub spec fn is_drawn_from(bag: [Fish], counted: [Fish]) -> Bool {
  every fish: Fish { bag.count_of(fish) <= counted.count_of(fish) }
}

pub spec fn is_best_first(bag: [Fish]) -> Bool {
  every later in 0..bag.size {
    every earlier in 0..later { bag[earlier].points >= bag[later].points }
  }
}

pub spec fn leaves_out_nothing_better(bag: [Fish], counted: [Fish]) -> Bool {
  every fish: Fish {
    if bag.count_of(fish) < counted.count_of(fish) { is_shut_out(bag, fish) }
  }
}

// Its species' places, or else all five, are taken by fish that are at least as good.
pub spec fn is_shut_out(bag: [Fish], fish: Fish) -> Bool {
  (bag.count(kept => kept.species_id == fish.species_id) == 2 and every kept in bag {
    if kept.species_id == fish.species_id { kept.points >= fish.points }
  }) or (bag.size == 5 and every kept in bag { kept.points >= fish.points })
}
