// Picks a team's best bag from its members' fish, and says what another fish has to beat.
//
// Taking the best fish first, as for one angler, can go wrong here: a fish uses up a place of its
// angler's and one of its species', and leaving it out may let in two others. So this shortlists
// five fish for each angler, and searches those.
import ./bag { bag_limit, Points, species_limit }

pub const angler_limit = 3

pub data TeamFish { id: Text, angler_id: Text, species_id: Text, points: Points }

pub fn total(bag: [TeamFish]) -> Int { bag.sum(fish => fish.points) }

// Gives the highest scoring bag within the limits, with its best fish first. Of two that tie, it
// prefers the one with the better fish, and of equal fish, the one that comes first in `counted`.
pub fn best_bag(counted: [TeamFish]) -> List<TeamFish> { best_beside([], shortlist(counted)) }

// A fish of this species, from this angler, raises the total by as much as it scores above this.
// That's what the bag would lose by keeping a place for it.
pub fn points_to_beat(shortlisted: [TeamFish], angler_id: Str, species_id: Str) -> Int {
  place = TeamFish { id: "", angler_id, species_id, points: 0 }
  total(best_beside([], shortlisted)) - total(best_beside([place], shortlisted))
}

// Gives each angler's best five, with at most two of a species, and the best fish first. Whatever
// else is in a bag, one of those could stand in for any other fish of theirs.
pub fn shortlist(counted: [TeamFish]) -> List<TeamFish> {
  best_first = counted.sorted_by(fish => -fish.points)
  var kept = List<TeamFish>()
  for fish in best_first {
    own = kept.count(it => it.angler_id == fish.angler_id)
    alike = kept.count(it => it.angler_id == fish.angler_id and it.species_id == fish.species_id)
    if own < bag_limit and alike < species_limit { kept.push(fish) }
  }

  kept
}

// The best of `pool` that can share a bag with the fish that are `held`.
fn best_beside(held: [TeamFish], pool: [TeamFish]) -> List<TeamFish> {
  best_above(held, pool, 0) else []
}

// The same, or none unless they score more than `floor`. The pool has its best fish first.
// allow(deep-input): the pool is a shortlist, which has at most five fish for each member.
fn best_above(held: [TeamFish], pool: [TeamFish], floor: Int) -> List<TeamFish>? {
  claim terminates
  decreases pool.size

  if pool.is_empty() or held.size == bag_limit {
    return if floor < 0 { [] } else { none }
  }

  (first, rest) = (pool[0], pool[1..])
  if (bag_limit - held.size) * first.points <= floor { return none }
  if has_room(held, first)
      and best_above(held + [first], rest, floor - first.points) is some(others) {
    with_first = [first] + others
    return best_above(held, rest, total(with_first)) else with_first
  }

  best_above(held, rest, floor)
}

fn has_room(held: [TeamFish], fish: TeamFish) -> Bool {
  held.count(it => it.species_id == fish.species_id) < species_limit
    and held.count(it => it.angler_id == fish.angler_id) < angler_limit
}
