// One angler's bag, their catches, and what would raise their total.
import calls
import server/backend { User }
import ../share/bag { Fish, Points }
import ../share/lengths { Length, Ruler }
import ../share/scoring
import ./access
import ./bags
import ./derbies { Angler, ListedSpecies }
import ./logbook { ListedCatch }
import ./rows { SpeciesDetails }
import ./standings { Standing }
import ./state { State }

// The shortest fish of a species that would raise the total, and what it would add. `culled_id` is
// the fish that it would push out of the bag. `to_pass_rival` is the shortest that would overtake
// the rival.
pub data Target {
  key species_id: Text,
  species: SpeciesDetails,
  shortest: Length?,
  adds: Points,
  culled_id: Text?,
  to_pass_rival: Length?,
}

// Whoever is next above them in the standings.
pub data Rival { angler: Angler, lead: Size }

// The catches are newest first.
pub data AnglerPage {
  standing: Standing,
  rival: Rival?,
  targets: List<Target>,
  catches: List<ListedCatch>,
}

export query one(_user: User, db: State, derby_id: Text, angler_id: Text) -> AnglerPage {
  ruler = access.derby(db, derby_id).details.ruler
  everyone = standings.standings_of(db, derby_id)
  standing = everyone.first_where(it => it.angler.id == angler_id)
    else fail calls.not_found("That angler isn't in this derby.")
  rival = everyone
    .last_where(it => it.total > standing.total)
    .map(it => Rival { angler: it.angler, lead: it.total - standing.total })
  log = bags.log_of(db, derby_id, angler_id)
  best = bags.bag_from(log)
  AnglerPage {
    standing,
    rival,
    targets: derbies.species_of(db, derby_id)
      .map(listed => target(best, listed, ruler, rival?.lead)),
    catches: logbook.newest_first(log.map(entry => logbook.listed(db, entry, best))),
  }
}

fn target(best: [Fish], listed: ListedSpecies, ruler: Ruler, lead: Size?) -> Target {
  (id, sizes) = (listed.id, listed.details.sizes)
  shortest = scoring.shortest_to_gain(best, id, sizes, ruler, 0)
  points = if shortest is some(length) { scoring.score(sizes, length) } else { none }
  Target {
    species_id: id,
    species: listed.details,
    shortest,
    adds: scoring.gain(best, id, points else 0),
    culled_id: bag.next_to_cull(best, id)?.id,
    to_pass_rival: if lead is some(margin) {
      scoring.shortest_to_gain(best, id, sizes, ruler, margin)
    } else {
      none
    },
  }
}

// Lets the form say what a fish would add, as its length is typed.
export query my_bag(user: User, db: State, derby_id: Text) -> List<Fish> {
  bags.bag_of(db, derby_id, user.id)
}
