// Who is winning, and with what.
import server/backend { User }
import ../share/bag { Fish, Points }
import ../share/lengths { Length }
import ./access
import ./bags { Logged }
import ./derbies { Angler }
import ./rows { SpeciesDetails }
import ./state { State }

pub data KeptFish { key id: Text, species: SpeciesDetails, length: Length, points: Points }

// `place` is none while the bag is empty. `waiting` counts the fish that a partner has yet to
// answer for.
pub data Standing {
  angler: Angler,
  bag: List<KeptFish>,
  total: Size,
  waiting: Int,
  place: Int? = none,
}

// Gives the leader first. Anglers who are tied come in the order of their names.
export query all(_user: User, db: State, derby_id: Text) -> List<Standing> {
  _ = access.derby(db, derby_id)
  standings_of(db, derby_id)
}

pub fn standings_of(db: State, derby_id: Str) -> List<Standing> {
  ranked(derbies.anglers_of(db, derby_id).map(angler => unranked(db, derby_id, angler)))
}

fn unranked(db: State, derby_id: Str, angler: Angler) -> Standing {
  log = bags.log_of(db, derby_id, angler.id)
  best = bags.bag_from(log)
  Standing {
    angler,
    bag: best.map(fish => kept(fish, log)),
    total: bag.total(best),
    waiting: log.count(entry => entry.status(best) is :waiting),
  }
}

fn kept(fish: Fish, log: [Logged]) -> KeptFish {
  entry = log.first_where(it => it.id == fish.id) else panic("a bag's fish come from the log")
  KeptFish {
    id: fish.id,
    species: entry.species,
    length: entry.saved.report.length,
    points: fish.points,
  }
}

fn ranked(standings: [Standing]) -> List<Standing> {
  claim result.size == standings.size
  claim every i in 1..result.size { result[i - 1].total >= result[i].total }
  claim every standing in result {
    standing.place
      == if standing.bag.is_empty() {
        none
      } else {
        some(1 + standings.count(other => other.total > standing.total))
      }
  }

  placed = standings.map(standing => {
    ahead = standings.count(other => other.total > standing.total)
    Standing { ..standing, place: if standing.bag.is_empty() { none } else { ahead + 1 } }
  })

  placed.sorted_by(standing => -standing.total)
}

// The longest fish of a species that counts, whether or not it's in a bag.
pub data Record { key id: Text, species: SpeciesDetails, length: Length, angler: Angler }

// Leaves out the species that have no such fish. The one that was logged first keeps a tied record.
export query records(_user: User, db: State, derby_id: Text) -> List<Record> {
  _ = access.derby(db, derby_id)
  derbies.species_of(db, derby_id).filter_map(listed => record_of(db, derby_id, listed.id))
}

fn record_of(db: State, derby_id: Str, species_id: Str) -> Record? {
  rows = db.catches.all_with_key(it => it.species, (derby_id, species_id)).to_list()
  counted = bags.scored(db, rows).filter(entry => entry.as_fish() is not none)
  longest = try counted.min_by(entry => -entry.saved.report.length.units)
  Record {
    id: longest.id,
    species: longest.species,
    length: longest.saved.report.length,
    angler: derbies.angler(db, longest.saved.angler_id),
  }
}
