// A boat partner vouches for a measurement, or disputes it.
import calls { Seen }
import server/backend { User }
import ./access
import ./bags
import ./rows { Answer, Catch, Report }
import ./state { State }

// `seen` is the report that the partner was shown, so the angler can't slip in another.
export mutation answer(
  user: User,
  edit db: State,
  derby_id: Text,
  id: Text,
  seen: Seen<Report>,
  answer: Answer,
) {
  saved = access.catch_for(db, user, derby_id, id, :answer)
  seen.check_unchanged(
    saved.report,
    message: "This catch has changed since you saw it. Look again before you answer.",
  )
  if bags.logged(db, derby_id, id, saved).points() is none {
    fail calls.invalid("That fish is under the minimum, so there's nothing to vouch for.")
  }

  db.catches.put((derby_id, id), Catch { ..saved, answer })
}
