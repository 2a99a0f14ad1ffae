// Who may do what. Queries and mutations get their rows from these functions, and don't test the
// user themselves. What's only for organizers takes `Staff`, which refuses everyone else.
import calls
import server/backend { User }
import ./roles { Role }
import ./rows { Derby, Species }
import ./state { State }

// Everyone who is signed in may see every derby.
pub fn derby(db: State, id: Str) -> Derby {
  db.derbies.get(id) else fail calls.not_found("There's no such derby. It may have been deleted.")
}

// For a change to a derby or to anything in it.
pub fn open_derby(db: State, id: Str) -> Derby {
  found = derby(db, id)
  if found.is_final {
    fail calls.invalid("This derby's results are final, so it can't change.")
  }

  found
}

pub fn species(db: State, derby_id: Str, id: Str) -> Species {
  db.species.get((derby_id, id)) else fail calls.invalid("That species is no longer on the list.")
}

pub fn is_organizer(user: User) -> Bool { user.role >= Role.organizer.rank() }

pub fn check_may_withdraw(user: User, angler_id: Str) {
  if user.id != angler_id and not is_organizer(user) {
    fail calls.forbidden("Only an organizer can remove someone else.")
  }
}
