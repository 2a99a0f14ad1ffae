// What organizers do to set up a derby.
import calls
import server/backend { Staff, Tx }
import ./rows { Derby, DerbyDetails }
import ./state { State }

export mutation create(_: Staff, edit db: State, edit tx: Tx, details: DerbyDetails) -> Text {
  check_times(details)
  id = tx.new_id()
  db.derbies.insert(id, Derby { details })
  id
}

fn check_times(details: DerbyDetails) {
  if details.ends <= details.starts {
    fail calls.invalid("Fishing has to end after it starts.", field: "ends")
  }
}
