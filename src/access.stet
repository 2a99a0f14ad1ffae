// Who may do what. Queries and mutations get their rows from these functions, and don't test the
// user themselves. What's only for organizers takes `Staff`, which refuses everyone else.
import calls
import ./rows { Derby }
import ./state { State }

// Everyone who is signed in may see every derby.
pub fn derby(db: State, id: Str) -> Derby {
  db.derbies.get(id) else fail calls.not_found("There's no such derby. It may have been deleted.")
}
