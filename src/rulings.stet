// An organizer disqualifies a fish, or reinstates it.
import calls { Seen }
import server/backend { Tx, User }
import ./access
import ./account
import ./changes
import ./rows { Catch, Disqualification, Reason, Report, RuledFish }
import ./state { State }

export mutation disqualify(
  user: User,
  edit db: State,
  edit tx: Tx,
  derby_id: Text,
  id: Text,
  seen: Seen<Report>,
  reason: Reason,
) {
  claim if succeeds {
    (old db).catches.row((derby_id, id)) is some(was)
      and was.report == seen.value
      and db.catches.row((derby_id, id))
        == Catch { ..was, disqualification: Disqualification { organizer_id: user.id, reason } }
  }

  claim db.catches.differs_only_at(old db.catches, (derby_id, id))

  saved = access.catch_for(db, user, derby_id, id, :rule)
  seen.check_unchanged(saved.report)
  if saved.disqualification is not none { fail calls.invalid("That fish is already disqualified.") }
  disqualification = Disqualification { organizer_id: user.id, reason }
  db.catches.put((derby_id, id), Catch { ..saved, disqualification })
  changes.record(edit db, tx, derby_id, :disqualified(ruled_fish(db, derby_id, saved), reason))
}

// `seen` is the reason that the organizer was shown, so they can't undo a later ruling unread.
export mutation reinstate(
  user: User,
  edit db: State,
  edit tx: Tx,
  derby_id: Text,
  id: Text,
  seen: Seen<Text>,
) {
  claim if succeeds {
    (old db).catches.row((derby_id, id)) is some(was)
      and (was.disqualification is none or was.disqualification?.reason == seen.value)
      and db.catches.row((derby_id, id)) == Catch { ..was, disqualification: none }
  }

  claim db.catches.differs_only_at(old db.catches, (derby_id, id))

  saved = access.catch_for(db, user, derby_id, id, :rule)
  ruling = saved.disqualification else return
  seen.check_unchanged(ruling.reason)
  db.catches.put((derby_id, id), Catch { ..saved, disqualification: none })
  changes.record(edit db, tx, derby_id, :reinstated(ruled_fish(db, derby_id, saved)))
}

fn ruled_fish(db: State, derby_id: Str, saved: Catch) -> RuledFish {
  RuledFish {
    angler_name: account.name_of(db, saved.angler_id),
    species_name: access.species(db, derby_id, saved.report.species_id).details.name,
    length: saved.report.length,
  }
}
