// Proves the promises about a team's bag. None of this runs.
//
// Any bag can swap its fish for shortlisted ones, one at a time, and lose nothing. And the search
// finds the best of those.
import ./bag_proofs { weighs_no_more }
import ./team_bag {
  best_bag, best_beside, has_room_for, has_two_alike_at_most, is_drawn_from, is_outclassed,
  is_within_limits, most_beside, points_in, points_to_beat, shortlist, TeamFish,
}

pub proof fn no_bag_scores_more(counted: [TeamFish], rival: [TeamFish]) {
  require is_within_limits(rival), is_drawn_from(rival, counted)
  claim points_in(rival) <= points_in(best_bag(counted))

  the_shortlist_is_enough(counted, [], [], rival)
}

pub proof fn more_catches_never_lower_the_total(counted: [TeamFish], more: [TeamFish]) {
  require is_drawn_from(counted, more)
  claim points_in(best_bag(counted)) <= points_in(best_bag(more))

  no_bag_scores_more(more, best_bag(counted))
}

pub proof fn a_catch_adds_its_surplus(counted: [TeamFish], new: TeamFish) {
  require counted.size < Size.max_items()

  spec to_beat = points_to_beat(shortlist(counted), new.angler_id, new.species_id)
  claim points_in(best_bag(counted + [new]))
    == points_in(best_bag(counted)) + max(0, new.points - to_beat)

  place = TeamFish { ..new, id: "", points: 0 }
  (beside, new_bag) = (best_beside([place], shortlist(counted)), best_bag(counted + [new]))
  no_bag_scores_more(counted, beside)

  // It adds that much, since the team could keep the old bag, or put the fish in its place.
  more_catches_never_lower_the_total(counted, counted + [new])
  no_bag_scores_more(counted + [new], [new] + beside)

  // It adds no more, whether or not the new bag has it.
  if new_bag.find_where(fish => fish == new) is some(at) {
    the_shortlist_is_enough(counted, [place], [], new_bag.without(at))
  } else {
    no_bag_scores_more(counted, new_bag)
  }
}

// ## Lemmas

pub proof fn no_fish_comes_twice(bag: [TeamFish], counted: [TeamFish]) {
  require is_drawn_from(bag, counted), counted.all_distinct(fish => fish.id)
  claim bag.all_distinct(fish => fish.id)
  decreases bag.size

  if bag.size > 0 {
    (rest, last) = (bag[..bag.size - 1], bag[bag.size - 1])
    if counted.find_where(fish => fish == last) is some(at) {
      distinct_without(counted, at, fish => fish.id)
      no_fish_comes_twice(rest, counted.without(at))
    }
  }
}

// Part of the rival, `done`, has been swapped for shortlisted fish already.
proof fn the_shortlist_is_enough(
  counted: [TeamFish],
  held: [TeamFish],
  done: [TeamFish],
  to_do: [TeamFish],
) {
  require is_within_limits(held + done + to_do)
  require is_drawn_from(done, shortlist(counted)), is_drawn_from(done + to_do, counted)
  claim points_in(done) + points_in(to_do) <= most_beside(held, shortlist(counted))
  decreases to_do.size

  kept = shortlist(counted)
  if to_do.size == 0 {
    the_search_tries_everything(held, kept, done)
  } else {
    (rest, fish) = (to_do[..to_do.size - 1], to_do[to_do.size - 1])
    others = held + done + rest
    if kept.count_of(fish) >= counted.count_of(fish) {
      the_shortlist_is_enough(counted, held, done + [fish], rest)
    } else {
      one_can_stand_in(kept, others, fish)
      if kept.first_where(it => can_stand_in(kept, others, fish, it)) is some(stand_in) {
        the_shortlist_is_enough(counted, held, done + [stand_in], rest)
      }
    }
  }
}

pub proof fn the_search_tries_everything(held: [TeamFish], pool: [TeamFish], rival: [TeamFish]) {
  require is_within_limits(held + rival), is_drawn_from(rival, pool)
  claim points_in(rival) <= most_beside(held, pool)
  decreases pool.size

  if pool.size > 0 {
    if rival.find_where(fish => fish == pool[0]) is some(at) {
      each_fish_has_room(held, rival, pool[0])
      the_search_tries_everything(held + [pool[0]], pool[1..], rival.without(at))
    } else {
      the_search_tries_everything(held, pool[1..], rival)
    }
  } else {
    prove if rival.size > 0 { rival.count_of(rival[0]) > 0 }
  }
}

proof fn each_fish_has_room(held: [TeamFish], rival: [TeamFish], fish: TeamFish) {
  require is_within_limits(held + rival), rival.has(fish)
  claim has_room_for(held, fish.angler_id, fish.species_id)
}

spec fn can_stand_in(
  kept: [TeamFish],
  others: [TeamFish],
  fish: TeamFish,
  stand_in: TeamFish,
) -> Bool {
  stand_in.angler_id == fish.angler_id
    and stand_in.points >= fish.points
    and others.count_of(stand_in) < kept.count_of(stand_in)
    and others.count(it => it.species_id == stand_in.species_id) < 2
}

// If none could, the other fish would have as many of each species as the ones that outclass it.
// But they're at most four, with at most one of its species.
proof fn one_can_stand_in(kept: [TeamFish], others: [TeamFish], fish: TeamFish) {
  require has_two_alike_at_most(kept), is_outclassed(kept, fish)
  require others.size < 5, others.count(it => it.species_id == fish.species_id) < 2
  claim any it in kept { can_stand_in(kept, others, fish, it) }

  if not kept.any(it => can_stand_in(kept, others, fish, it)) {
    better = kept.filter(it => it.angler_id == fish.angler_id and it.points >= fish.points)
    prove every species_id: Text {
      better.count(it => it.species_id == species_id)
        <= others.count(it => it.species_id == species_id)
    } by {
      if others.count(it => it.species_id == species_id) < 2 {
        has_as_many(better, others, species_id)
      } else {
        prove better.count(it => it.species_id == species_id)
          <= kept.count(it => it.angler_id == fish.angler_id and it.species_id == species_id)
      }
    }

    is_as_long(better, others)
  }
}

proof fn has_as_many(few: [TeamFish], more: [TeamFish], species_id: Str) {
  require every fish in few {
    if fish.species_id == species_id { few.count_of(fish) <= more.count_of(fish) }
  }

  claim few.count(it => it.species_id == species_id)
    <= more.count(it => it.species_id == species_id)

  weighs_no_more(few, more, it => if it.species_id == species_id { 1 } else { 0 })
}

proof fn is_as_long(few: [TeamFish], more: [TeamFish]) {
  require every species_id: Text {
    few.count(it => it.species_id == species_id) <= more.count(it => it.species_id == species_id)
  }

  claim few.size <= more.size
  decreases few.size

  if few.size > 0 {
    last = few[few.size - 1]
    prove few.count(it => it.species_id == last.species_id) > 0
    if more.find_where(it => it.species_id == last.species_id) is some(at) {
      is_as_long(few[..few.size - 1], more.without(at))
    }
  }
}
