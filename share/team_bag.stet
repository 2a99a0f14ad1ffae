// Picks a team's best bag from its members' fish, and says what another fish has to beat.
// team_bag_proofs.stet shows that no bag scores more.
//
// Taking the best fish first, as for one angler, can go wrong here: a fish uses up a place of its
// angler's and one of its species', and leaving it out may let in two others. So this shortlists
// five fish for each angler, and searches those.
import ./bag { bag_limit, Points, species_limit }
import ./team_bag_proofs

pub const angler_limit = 3

pub data TeamFish { id: Text, angler_id: Text, species_id: Text, points: Points }

pub fn total(bag: [TeamFish]) -> Int {
  claim result == points_in(bag)

  bag.sum(fish => fish.points)
}

// Gives the highest scoring bag within the limits, with its best fish first. Of two that tie, it
// prefers the one with the better fish, and of equal fish, the one that comes first in `counted`.
pub fn best_bag(counted: [TeamFish]) -> List<TeamFish> {
  claim is_within_limits(result)
  claim is_drawn_from(result, counted)
  claim if counted.all_distinct(fish => fish.id) { result.all_distinct(fish => fish.id) }
  claim points_in(result) == most_beside([], shortlist(counted))

  bag = best_beside([], shortlist(counted))
  prove if counted.all_distinct(fish => fish.id) { bag.all_distinct(fish => fish.id) } by {
    team_bag_proofs.no_fish_comes_twice(bag, counted)
  }

  bag
}

// A fish of this species, from this angler, raises the total by as much as it scores above this.
// That's what the bag would lose by keeping a place for it.
pub fn points_to_beat(shortlisted: [TeamFish], angler_id: Str, species_id: Str) -> Int {
  proved require is_best_first(shortlisted)
  claim result >= 0

  place = TeamFish { id: "", angler_id, species_id, points: 0 }
  beside = best_beside([place], shortlisted)
  proof team_bag_proofs.the_search_tries_everything([], shortlisted, beside)
  total(best_beside([], shortlisted)) - total(beside)
}

// Gives each angler's best five, with at most two of a species, and the best fish first. Whatever
// else is in a bag, one of those could stand in for any other fish of theirs.
pub fn shortlist(counted: [TeamFish]) -> List<TeamFish> {
  claim is_drawn_from(result, counted)
  claim is_best_first(result)
  claim has_two_alike_at_most(result)
  claim leaves_out_nothing_better(result, counted)

  best_first = counted.sorted_by(fish => -fish.points)
  var kept = List<TeamFish>()
  for at, fish in best_first {
    invariant is_drawn_from(kept, best_first[..at])
    invariant every it in kept {
      every later in at..best_first.size { best_first[later].points <= it.points }
    }

    invariant leaves_out_nothing_better(kept, best_first[..at])

    own = kept.count(it => it.angler_id == fish.angler_id)
    alike = kept.count(it => it.angler_id == fish.angler_id and it.species_id == fish.species_id)
    if own < bag_limit and alike < species_limit { kept.push(fish) }
  }

  kept
}

// The best of `pool` that can share a bag with the fish that are `held`.
pub fn best_beside(held: [TeamFish], pool: [TeamFish]) -> List<TeamFish> {
  proved require is_within_limits(held), is_best_first(pool)
  claim is_within_limits(held + result) and is_drawn_from(result, pool)
  claim points_in(result) == most_beside(held, pool)

  best_above(held, pool, 0) else []
}

// The same, or none unless they score more than `floor`.
// allow(deep-input): the pool is a shortlist, which has at most five fish for each member.
fn best_above(held: [TeamFish], pool: [TeamFish], floor: Int) -> List<TeamFish>? {
  proved require is_within_limits(held), is_best_first(pool)
  claim (result is none) == (most_beside(held, pool) <= floor)
  claim if result is some(found) {
    is_within_limits(held + found)
      and is_drawn_from(found, pool)
      and points_in(found) == most_beside(held, pool)
  }

  claim terminates
  decreases pool.size

  if pool.is_empty() or held.size == bag_limit {
    return if floor < 0 { [] } else { none }
  }

  (first, rest) = (pool[0], pool[1..])
  proof no_fish_beats_the_first(held, pool, first.points)
  if (bag_limit - held.size) * first.points <= floor { return none }
  if has_room(held, first)
      and best_above(held + [first], rest, floor - first.points) is some(others) {
    with_first = [first] + others
    return best_above(held, rest, total(with_first)) else with_first
  }

  best_above(held, rest, floor)
}

fn has_room(held: [TeamFish], fish: TeamFish) -> Bool {
  held.count(it => it.species_id == fish.species_id) < species_limit
    and held.count(it => it.angler_id == fish.angler_id) < angler_limit
}

// ## What the claims mean
// The limits are written out again, so that a slip in the constants breaks a claim.

pub spec fn points_in(bag: [TeamFish]) -> Int { bag.sum(fish => fish.points) }

pub spec fn is_within_limits(bag: [TeamFish]) -> Bool {
  bag.size <= 5
    and (every species_id: Text { bag.count(fish => fish.species_id == species_id) <= 2 })
    and every angler_id: Text { bag.count(fish => fish.angler_id == angler_id) <= 3 }
}

// No fish is made up, or used twice.
pub spec fn is_drawn_from(bag: [TeamFish], counted: [TeamFish]) -> Bool {
  every fish: TeamFish { bag.count_of(fish) <= counted.count_of(fish) }
}

pub spec fn is_best_first(pool: [TeamFish]) -> Bool {
  every later in 0..pool.size {
    every earlier in 0..later { pool[earlier].points >= pool[later].points }
  }
}

// The most that fish from `pool` can add to those that are held, by trying every choice.
pub spec fn most_beside(held: [TeamFish], pool: [TeamFish]) -> Int {
  claim result >= 0
  claim if held.size >= 5 { result == 0 }
  decreases pool.size

  first = pool.first() else return 0
  without_first = most_beside(held, pool[1..])
  if not has_room_for(held, first.angler_id, first.species_id) { return without_first }
  max(without_first, first.points + most_beside(held + [first], pool[1..]))
}

pub spec fn has_room_for(held: [TeamFish], angler_id: Text, species_id: Text) -> Bool {
  held.size < 5
    and held.count(fish => fish.species_id == species_id) < 2
    and held.count(fish => fish.angler_id == angler_id) < 3
}

pub spec fn has_two_alike_at_most(kept: [TeamFish]) -> Bool {
  every angler_id: Text {
    every species_id: Text {
      kept.count(it => it.angler_id == angler_id and it.species_id == species_id) <= 2
    }
  }
}

pub spec fn leaves_out_nothing_better(kept: [TeamFish], counted: [TeamFish]) -> Bool {
  every fish: TeamFish {
    if kept.count_of(fish) < counted.count_of(fish) { is_outclassed(kept, fish) }
  }
}

// Its angler has two of its species that are at least as good, or else five of any.
pub spec fn is_outclassed(kept: [TeamFish], fish: TeamFish) -> Bool {
  kept.count(
    it => it.angler_id == fish.angler_id
      and it.points >= fish.points
      and it.species_id == fish.species_id
  ) >= 2 or kept.count(it => it.angler_id == fish.angler_id and it.points >= fish.points) >= 5
}

// This is why the search may give up on a choice early.
proof fn no_fish_beats_the_first(held: [TeamFish], pool: [TeamFish], points: Points) {
  require held.size <= 5, every fish in pool { fish.points <= points }
  claim most_beside(held, pool) <= (5 - held.size) * points
  decreases pool.size

  if pool.size > 0 and held.size < 5 {
    no_fish_beats_the_first(held, pool[1..], points)
    no_fish_beats_the_first(held + [pool[0]], pool[1..], points)
  }
}
