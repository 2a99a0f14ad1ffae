// The derbies, as everyone sees them.
import server/backend { Now, User }
import ./rows { DerbyDetails, Phase }
import ./state { State }

pub data DerbySummary { key id: Text, details: DerbyDetails, phase: Phase }

// Gives the latest derby first.
export query list(_user: User, db: State, now: Now) -> List<DerbySummary> {
  var summaries = db.derbies.all().map(row => {
    derby = row.value()
    DerbySummary { id: row.key(), details: derby.details, phase: derby.phase(now) }
  })

  summaries.sort_by(summary => -summary.details.starts.ms())
  summaries
}
