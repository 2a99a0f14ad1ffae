// One angler's bag, their catches, and what would raise their total.
import calls
import server/backend { User }
import ../share/bag { Fish, is_within_limits, Points, points_in }
import ../share/lengths { Length, Ruler }
import ../share/scoring
import ./access
import ./bags { bag_from, Logged }
import ./derbies { Angler, ListedSpecies }
import ./logbook { ListedCatch }
import ./rows { SpeciesDetails }
import ./standings { Standing }
import ./state { State }

// The shortest fish of a species that would raise the total, and what it would add. `culled_id` is
// the fish that it would push out of the bag. `to_pass_rival` is the shortest that would overtake
// the rival.
pub data Target {
  key species_id: Text,
  species: SpeciesDetails,
  shortest: Length?,
  adds: Points,
  culled_id: Text?,
  to_pass_rival: Length?,
}

// Whoever is next above them in the standings.
pub data Rival { angler: Angler, lead: Size }

// The catches are newest first.
pub data AnglerPage {
  standing: Standing,
  rival: Rival?,
  targets: List<Target>,
  catches: List<ListedCatch>,
}

export query one(_user: User, db: State, derby_id: Text, angler_id: Text) -> AnglerPage {
  claim succeeds
    == (db.derbies.row(derby_id) is not none and db.entries.row((derby_id, angler_id)) is not none)
  claim if succeeds {
    everyone = standings.standings_of(db, derby_id)
    result.standing.angler.id == angler_id
      and everyone.has(result.standing)
      and is_next_above(result.rival, result.standing, everyone)
  }

  // There's a target for each species, from this angler's bag and this derby's ruler.
  claim if succeeds {
    db.derbies.row(derby_id) is some(derby)
      and result.targets == derbies.species_of(db, derby_id).map(
        listed => target(
          bags.bag_of(db, derby_id, angler_id),
          listed,
          derby.details.ruler,
          result.rival?.lead,
        )
      )
  }

  claim if succeeds {
    result.catches.size == bags.log_of(db, derby_id, angler_id).size
      and result.catches.all_distinct(shown => shown.id)
      and every shown in result.catches {
        shown.angler.id == angler_id and logbook.is_true(db, derby_id, shown)
      }
  }

  ruler = access.derby(db, derby_id).details.ruler
  everyone = standings.standings_of(db, derby_id)
  standing = everyone.first_where(it => it.angler.id == angler_id)
    else fail calls.not_found("That angler isn't in this derby.")
  rival = everyone
    .last_where(it => it.total > standing.total)
    .map(it => Rival { angler: it.angler, lead: it.total - standing.total })
  log = bags.log_of(db, derby_id, angler_id)
  best = bags.bag_from(log)
  AnglerPage {
    standing,
    rival,
    targets: derbies.species_of(db, derby_id)
      .map(listed => target(best, listed, ruler, rival?.lead)),
    catches: logbook.newest_first(log.map(entry => logbook.listed(db, entry, best))),
  }
}

fn target(best: [Fish], listed: ListedSpecies, ruler: Ruler, lead: Size?) -> Target {
  claim result.species_id == listed.id and result.species == listed.details

  (id, sizes) = (listed.id, listed.details.sizes)
  shortest = scoring.shortest_to_gain(best, id, sizes, ruler, 0)
  points = if shortest is some(length) { scoring.score(sizes, length) } else { none }
  Target {
    species_id: id,
    species: listed.details,
    shortest,
    adds: scoring.gain(best, id, points else 0),
    culled_id: bag.next_to_cull(best, id)?.id,
    to_pass_rival: if lead is some(margin) {
      scoring.shortest_to_gain(best, id, sizes, ruler, margin)
    } else {
      none
    },
  }
}

// Lets the form say what a fish would add, as its length is typed.
export query my_bag(user: User, db: State, derby_id: Text) -> List<Fish> {
  claim succeeds and result == bags.bag_of(db, derby_id, user.id)

  bags.bag_of(db, derby_id, user.id)
}

// ## What's proved

// There's a rival unless nobody is ahead, and nobody who is ahead is nearer than the rival.
spec fn is_next_above(rival: Rival?, own: Standing, everyone: [Standing]) -> Bool {
  match rival {
    none => every other in everyone { other.total <= own.total }
    some(next) => next.lead > 0
      and (any other in everyone {
        other.angler == next.angler and other.total == own.total + next.lead
      })
      and every other in everyone {
        other.total <= own.total or other.total >= own.total + next.lead
      }
  }
}

// Whatever the angler has caught, `new` is their next fish, which their partner has vouched for. It
// may be undersized.
pub proof fn a_target_keeps_its_word(
  log: [Logged],
  new: Logged,
  listed: ListedSpecies,
  ruler: Ruler,
  lead: Size?,
) {
  require log.size < Size.max_items(), ruler.has_mark_at(new.saved.report.length)
  require new.saved.answer is :vouched, new.saved.disqualification is none
  require new.saved.report.species_id == listed.id, new.species == listed.details

  spec length = new.saved.report.length
  spec shown = target(bag_from(log), listed, ruler, lead)
  spec added = points_in(bag_from(log + [new])) - points_in(bag_from(log))
  claim (added > 0) == (shown.shortest is some(shortest) and length >= shortest)
  claim if shown.shortest == length { added == shown.adds }
  claim (lead is some(margin) and added > margin)
    == (shown.to_pass_rival is some(shortest) and length >= shortest)

  bags.a_new_catch_adds_its_gain(log, new)
}

// Nobody is sent after a fish that they couldn't log, or that would be too short to count.
pub proof fn a_target_can_be_caught(
  best: [Fish],
  listed: ListedSpecies,
  ruler: Ruler,
  lead: Size?,
) {
  spec shown = target(best, listed, ruler, lead)
  claim if shown.shortest is some(length) {
    length >= listed.details.sizes.minimum and ruler.has_mark_at(length)
  }

  claim if shown.to_pass_rival is some(length) {
    length >= listed.details.sizes.minimum and ruler.has_mark_at(length)
  }
}

// The fish that's said to go is one whose place the new fish can take, for just that gain.
pub proof fn a_target_names_the_fish_to_cull(
  log: [Logged],
  new: Fish,
  listed: ListedSpecies,
  ruler: Ruler,
  lead: Size?,
) {
  spec best = bag_from(log)
  spec shown = target(best, listed, ruler, lead)

  require new.species_id == listed.id
  require shown.shortest is some(length)
    and scoring.score(listed.details.sizes, length) == new.points

  claim if shown.culled_id is none { is_within_limits(best + [new]) and shown.adds == new.points }
  claim if shown.culled_id is some(id) {
    any at in 0..best.size {
      best[at].id == id
        and is_within_limits(best.without(at) + [new])
        and shown.adds == new.points - best[at].points
    }
  }

  spec culled_at = if best.count(fish => fish.species_id == listed.id) == 2 {
    best.find_last_where(fish => fish.species_id == listed.id) else 0
  } else {
    best.size - 1
  }

  prove if shown.culled_id is some(id) {
    0 <= culled_at < best.size
      and best[culled_at].id == id
      and is_within_limits(best.without(culled_at) + [new])
      and shown.adds == new.points - best[culled_at].points
  }
}
