// Who is winning, and with what.
import server/backend { User }
import ../share/bag { Fish, Points, points_in }
import ../share/lengths { Length }
import ../share/scoring { score }
import ./access
import ./bags { Logged }
import ./derbies { Angler }
import ./ranking { Contender, ranked }
import ./rows { SpeciesDetails }
import ./state { State }

pub data KeptFish {
  key id: Text,
  species: SpeciesDetails,
  length: Length,
  points: Points,
  was_disputed: Bool,
  logged_at: Moment?,
}

// `place` is none while the bag is empty. `waiting` counts the fish that a partner has yet to
// answer for.
pub data Standing {
  angler: Angler,
  bag: List<KeptFish>,
  total: Size,
  waiting: Int,
  place: Int? = none,
}

Standing is Contender {
  fn points(self) -> Size { @total }
  fn has_fish(self) -> Bool { not @bag.is_empty() }
  fn in_place(self, place: Int?) -> Standing { Standing { ..self, place } }
}

// Gives the leader first. Anglers who are tied come in the order of their names.
export query all(_user: User, db: State, derby_id: Text) -> List<Standing> {
  claim succeeds == (db.derbies.row(derby_id) is not none)
  claim if succeeds { result == standings_of(db, derby_id) }

  _ = access.derby(db, derby_id)
  standings_of(db, derby_id)
}

pub fn standings_of(db: State, derby_id: Str) -> List<Standing> {
  // Everyone who has entered comes out once, with their own bag and total, and nobody else does.
  claim every standing in result {
    db.entries.row((derby_id, standing.angler.id)) is not none and is_true(db, derby_id, standing)
  }

  claim every id: Text {
    if db.entries.row((derby_id, id)) is not none {
      any standing in result { standing.angler.id == id }
    }
  }

  claim result.all_distinct(standing => standing.angler.id)
  claim is_ranked(result)

  ranked(derbies.anglers_of(db, derby_id).map(angler => unranked(db, derby_id, angler)))
}

fn unranked(db: State, derby_id: Str, angler: Angler) -> Standing {
  proved require angler == derbies.angler(db, angler.id)
  claim result.angler == angler and is_true(db, derby_id, result)

  log = bags.log_of(db, derby_id, angler.id)
  best = bags.bag_from(log)
  Standing {
    angler,
    bag: best.map(fish => kept(fish, log)),
    total: bag.total(best),
    waiting: log.count(entry => entry.status(best) is :waiting),
  }
}

pub fn kept(fish: Fish, log: [Logged]) -> KeptFish {
  claim result.id == fish.id and result.points == fish.points
  claim any entry in log {
    entry.id == fish.id
      and result.species == entry.species
      and result.length == entry.saved.report.length
      and result.was_disputed == entry.saved.has_dispute()
      and result.logged_at == entry.saved.logged_at
  }

  entry = log.first_where(it => it.id == fish.id) else panic("a bag's fish come from the log")
  KeptFish {
    id: fish.id,
    species: entry.species,
    length: entry.saved.report.length,
    points: fish.points,
    was_disputed: entry.saved.has_dispute(),
    logged_at: entry.saved.logged_at,
  }
}

// The longest fish of a species that counts, whether or not it's in a bag.
pub data Record { key id: Text, species: SpeciesDetails, length: Length, angler: Angler }

// Leaves out the species that have no such fish. The one that was logged first keeps a tied record.
export query records(_user: User, db: State, derby_id: Text) -> List<Record> {
  spec species = derbies.species_of(db, derby_id)
  claim succeeds == (db.derbies.row(derby_id) is not none)
  claim if succeeds {
    (every record in result {
      any listed in species { record_of(db, derby_id, listed.id) == record }
    })
      and every listed in species {
        if record_of(db, derby_id, listed.id) is some(record) { result.has(record) }
      }
  }

  _ = access.derby(db, derby_id)
  derbies.species_of(db, derby_id).filter_map(listed => record_of(db, derby_id, listed.id))
}

fn record_of(db: State, derby_id: Str, species_id: Str) -> Record? {
  spec log = bags.log_of_species(db, derby_id, species_id)
  claim every entry in log {
    if bags.counts(entry) {
      result is some(record) and record.length >= entry.saved.report.length
    }
  }

  // No fish that's as long has an earlier "Logged" time, or has none while the record has one.
  claim if result is some(record) and db.catches.row((derby_id, record.id))?.logged_at is some(at) {
    every entry in log {
      if bags.counts(entry) and entry.saved.report.length == record.length {
        entry.saved.logged_at is some(other) and other >= at
      }
    }
  }

  claim if result is some(record) {
    any entry in log {
      bags.counts(entry)
        and record.id == entry.id
        and record.species == entry.species
        and record.length == entry.saved.report.length
        and record.angler == derbies.angler(db, entry.saved.angler_id)
    }
  }

  var counted = bags.log_of_species(db, derby_id, species_id)
  counted.retain(entry => entry.as_fish() is not none)
  length = try counted.max_by(entry => entry.saved.report.length)?.saved.report.length
  tied = bags.in_tie_order(counted.filter(entry => entry.saved.report.length == length))
  longest = try tied.first()
  prove counted.has(longest)  // which the claims need, to know that it's saved and counts
  Record {
    id: longest.id,
    species: longest.species,
    length: longest.saved.report.length,
    angler: derbies.angler(db, longest.saved.angler_id),
  }
}

// ## What the claims mean

pub spec fn is_ranked(standings: [Standing]) -> Bool {
  (every later in 0..standings.size {
    every earlier in 0..later { standings[earlier].total >= standings[later].total }
  })
    and every standing in standings {
      standing.place
        == if standing.bag.is_empty() {
          none
        } else {
          some(1 + standings.count(other => other.total > standing.total))
        }
    }
}

// It shows the best bag of that angler's saved catches.
pub spec fn is_true(db: State, derby_id: Str, standing: Standing) -> Bool {
  angler_id = standing.angler.id
  best = bags.bag_of(db, derby_id, angler_id)
  standing.angler == derbies.angler(db, angler_id)
    and standing.total == points_in(best)
    and standing.waiting
      == bags.log_of(db, derby_id, angler_id).count(entry => bags.is_waiting(entry))
    and standing.bag.size == best.size
    and (every at, fish in standing.bag {
      fish.id == best[at].id and fish.points == best[at].points
    })
    and every fish in standing.bag {
      is_earned(db, derby_id, angler_id, fish) and is_marked_truly(db, derby_id, fish)
    }
}

pub spec fn is_marked_truly(db: State, derby_id: Str, fish: KeptFish) -> Bool {
  db.catches.row((derby_id, fish.id)) is some(saved)
    and fish.was_disputed == (saved.disputes.size > 0)
    and fish.logged_at == saved.logged_at
}

// Nobody is credited with a fish unless it's theirs, someone else has vouched for it at that
// length, and it's neither undersized nor disqualified.
pub spec fn is_earned(db: State, derby_id: Str, angler_id: Str, fish: KeptFish) -> Bool {
  db.catches.row((derby_id, fish.id)) is some(saved)
    and saved.angler_id == angler_id
    and saved.answer is :vouched
    and saved.report.partner_id is some(partner_id)
    and partner_id != angler_id
    and saved.disqualification is none
    and saved.report.length == fish.length
    and db.species.row((derby_id, saved.report.species_id))?.details == fish.species
    and fish.length >= fish.species.sizes.minimum
    and score(fish.species.sizes, fish.length) == fish.points
}
