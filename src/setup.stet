// What organizers do to set up a derby.
import calls { Edit, Seen }
import server/backend { Staff, Tx }
import ./access
import ./changes
import ./rows { Derby, DerbyDetails }
import ./state { State }

export mutation create(_: Staff, edit db: State, edit tx: Tx, details: DerbyDetails) -> Text {
  check_times(details)
  id = tx.new_id()
  db.derbies.insert(id, Derby { details })
  id
}

export mutation update(
  _: Staff,
  edit db: State,
  edit tx: Tx,
  id: Text,
  change: Edit<DerbyDetails>,
) -> DerbyDetails {
  saved = access.open_derby(db, id)
  details = change.over(saved.details)
  check_times(details)
  if details.ruler != saved.details.ruler and db.species.count_under(id) > 0 {
    fail calls.invalid("The ruler can't change while species are listed.", field: "ruler")
  }

  if db.catches.all().under(id).values().any(it => not details.is_on_at(it.report.caught_at)) {
    fail calls.invalid("Those hours would leave out a catch that's been logged.")
  }

  db.derbies.put(id, Derby { ..saved, details })
  if details.hours() != saved.details.hours() {
    changes.record(edit db, tx, id, :changed_hours(saved.details.hours(), details.hours()))
  }

  details
}

export mutation delete(_: Staff, edit db: State, id: Text, seen: Seen<DerbyDetails>) {
  seen.check_unchanged(access.open_derby(db, id).details)
  if db.catches.count_under(id) > 0 {
    fail calls.invalid("A derby that has catches can't be deleted.")
  }

  proof nothing_rests_on(db, id)
  _ = db.species.remove_range(:under(id))
  _ = db.entries.remove_range(:under(id))
  _ = db.teams.remove_range(:under(id))
  _ = db.changes.remove_range(:under(id))
  db.derbies.remove(id)
}

fn check_times(details: DerbyDetails) {
  if details.ends <= details.starts {
    fail calls.invalid("Fishing has to end after it starts.", field: "ends")
  }
}

// A derby that has no catches has none of any species, and none that names an angler.
proof fn nothing_rests_on(db: State, derby_id: Str) {
  require every id: Text { db.catches.row((derby_id, id)) is none }
  claim every id: Text { db.catches.count_by(it => it.species, (derby_id, id)) == 0 }
  claim every id: Text { db.catches.count_by(it => it.angler, (derby_id, id)) == 0 }
  claim every id: Text { db.catches.count_by(it => it.partner, (derby_id, id)) == 0 }
}
