// Anglers log their catches, and correct or delete them.
import calls { Edit, Seen }
import server/backend { Tx, User }
import ./access
import ./bags
import ./disputes
import ./rows { Catch, Report }
import ./species
import ./state { State }

// The page fills in the time from the device's clock, which may be a little fast.
const clock_slack = 5m

// The brief has no limit, but without one, a single angler could make the standings too big to
// show.
const log_limit = 1_000

export mutation log(
  user: User,
  edit db: State,
  edit tx: Tx,
  derby_id: Text,
  report: Report,
) -> Text {
  claim succeeds
    == (is_valid_report(old db, user.id, old tx.now, derby_id, report)
      and not (old db).has_disqualified_twin(derby_id, user.id, report)
      and (old db).catches.count_by(it => it.angler, (derby_id, user.id)) < 1_000)
  claim if succeeds {
    db.catches.row((derby_id, result))
      == Catch { angler_id: user.id, report, logged_at: old tx.now }
  }

  // Logging a fish never touches one that's saved already.
  claim every key: (Text, Text) {
    if (old db).catches.row(key) is some(saved) { db.catches.row(key) == saved }
  }

  check_report(db, user, tx.now, derby_id, report)
  check_not_disqualified(db, user, derby_id, report)
  if db.catches.count_by(it => it.angler, (derby_id, user.id)) >= log_limit {
    fail calls.invalid(
      "You can log {log_limit.with_commas()} fish in a derby. Delete one that isn't in your bag to make room."
    )
  }

  id = tx.new_id()
  db.catches.insert((derby_id, id), Catch { angler_id: user.id, report, logged_at: tx.now })
  id
}

export mutation correct(
  user: User,
  edit db: State,
  edit tx: Tx,
  derby_id: Text,
  id: Text,
  change: Edit<Report>,
) -> Report {
  // What the angler is told was saved is what was saved, and it's as valid as a new report.
  claim if succeeds {
    (old db).catches.row((derby_id, id)) is some(was)
      and change.over(was.report) == result
      and db.catches.row((derby_id, id))?.report == result
      and (result == was.report or is_valid_report(old db, user.id, old tx.now, derby_id, result))
  }

  claim db.catches.differs_only_at(old db.catches, (derby_id, id))

  saved = access.catch_for(db, user, derby_id, id, :change)
  report = change.over(saved.report)
  if report != saved.report {
    check_report(db, user, tx.now, derby_id, report)
    if not saved.report.is_twin_of(report) { check_not_disqualified(db, user, derby_id, report) }
    is_same_fish = report.species_id == saved.report.species_id
      and report.length == saved.report.length
      and report.caught_at == saved.report.caught_at
    db.catches.put((derby_id, id), Catch {
      ..saved,
      report,
      answer: :waiting,
      disputes: disputes.of(bags.logged(db, derby_id, id, saved)),
      logged_at: if is_same_fish { saved.logged_at } else { tx.now },
    })
  }

  report
}

export mutation delete(user: User, edit db: State, derby_id: Text, id: Text, seen: Seen<Report>) {
  seen.check_unchanged(access.catch_for(db, user, derby_id, id, :delete).report)
  db.catches.remove((derby_id, id))
  if db.notes.get((derby_id, id))?.owner == user.id { db.notes.remove((derby_id, id)) }
}

fn check_report(db: State, user: User, now: Moment, derby_id: Str, report: Report) {
  details = access.open_derby(db, derby_id).details
  if not db.entries.has((derby_id, user.id)) {
    fail calls.forbidden("Enter the derby before you log a catch.")
  }

  if now < details.starts { fail calls.invalid("Fishing hasn't started yet.") }
  _ = access.species(db, derby_id, report.species_id)
  species.check_on_ruler(details.ruler, report.length, "length")

  if not details.is_on_at(report.caught_at) {
    fail calls.invalid("That's outside the derby's hours.", field: "caught_at")
  }

  if report.caught_at > now + clock_slack {
    fail calls.invalid("That time hasn't come yet.", field: "caught_at")
  }

  if report.partner_id is some(partner_id) { check_partner(db, user, derby_id, partner_id) }
}

fn check_partner(db: State, user: User, derby_id: Str, partner_id: Str) {
  if partner_id == user.id {
    fail calls.invalid("You can't vouch for your own fish. Name someone else.", field: "partner_id")
  }

  if not db.entries.has((derby_id, partner_id)) {
    fail calls.invalid("Your partner has to enter the derby first.", field: "partner_id")
  }
}

fn check_not_disqualified(db: State, user: User, derby_id: Str, report: Report) {
  if db.has_disqualified_twin(derby_id, user.id, report) {
    fail calls.invalid("That fish was disqualified. Ask an organizer to reinstate it.")
  }
}

// ## What the claims mean

// The rules in rules.stet would be kept by a server that refused every catch, so this says when one
// has to be accepted.
spec fn is_valid_report(
  db: State,
  angler_id: Str,
  now: Moment,
  derby_id: Str,
  report: Report,
) -> Bool {
  db.derbies.row(derby_id) is some(derby)
    and not derby.is_final
    and derby.details.starts <= now
    and derby.details.starts <= report.caught_at <= derby.details.ends
    and report.caught_at <= now + 5m
    and report.length.units % derby.details.ruler.step == 0
    and db.species.row((derby_id, report.species_id)) is not none
    and db.entries.row((derby_id, angler_id)) is not none
    and if report.partner_id is some(id) {
      id != angler_id and db.entries.row((derby_id, id)) is not none
    }
}
