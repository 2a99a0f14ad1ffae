// The derbies, as everyone sees them.
import server/backend { Now, User }
import ./access
import ./rows { DerbyDetails, Phase, SpeciesDetails }
import ./state { State }

pub data DerbySummary { key id: Text, details: DerbyDetails, phase: Phase }

// Gives the latest derby first.
export query list(_user: User, db: State, now: Now) -> List<DerbySummary> {
  var summaries = db.derbies.all().map(row => {
    derby = row.value()
    DerbySummary { id: row.key(), details: derby.details, phase: derby.phase(now) }
  })

  summaries.sort_by(summary => -summary.details.starts.ms())
  summaries
}

pub data ListedSpecies { key id: Text, details: SpeciesDetails }

pub data DerbyPage {
  id: Text,
  details: DerbyDetails,
  phase: Phase,
  species: List<ListedSpecies>,
  may_organize: Bool,
}

export query one(user: User, db: State, now: Now, id: Text) -> DerbyPage {
  derby = access.derby(db, id)
  DerbyPage {
    id,
    details: derby.details,
    phase: derby.phase(now),
    species: species_of(db, id),
    may_organize: access.is_organizer(user),
  }
}

// Gives them in the order that they were listed.
pub fn species_of(db: State, derby_id: Str) -> List<ListedSpecies> {
  db.species.all()
    .under(derby_id)
    .map(row => ListedSpecies { id: row.key().1, details: row.value().details })
}
