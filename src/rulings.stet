// An organizer disqualifies a fish, or reinstates it.
import calls { Seen }
import server/backend { User }
import ./access
import ./rows { Catch, Disqualification, Reason, Report }
import ./state { State }

export mutation disqualify(
  user: User,
  edit db: State,
  derby_id: Text,
  id: Text,
  seen: Seen<Report>,
  reason: Reason,
) {
  saved = access.catch_for(db, user, derby_id, id, :rule)
  seen.check_unchanged(saved.report)
  if saved.disqualification is not none { fail calls.invalid("That fish is already disqualified.") }
  disqualification = Disqualification { organizer_id: user.id, reason }
  db.catches.put((derby_id, id), Catch { ..saved, disqualification })
}

// `seen` is the reason that the organizer was shown, so they can't undo a later ruling unread.
export mutation reinstate(user: User, edit db: State, derby_id: Text, id: Text, seen: Seen<Text>) {
  saved = access.catch_for(db, user, derby_id, id, :rule)
  ruling = saved.disqualification else return
  seen.check_unchanged(ruling.reason)
  db.catches.put((derby_id, id), Catch { ..saved, disqualification: none })
}
