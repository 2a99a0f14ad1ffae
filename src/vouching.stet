// A boat partner vouches for a measurement, or disputes it.
import calls { Seen }
import server/backend { User }
import ./access
import ./bags { Logged }
import ./disputes
import ./logbook { ListedCatch }
import ./rows { Answer, Catch, Report }
import ./state { State }

// The catches that are waiting for this user's word, in the order of their ids.
export query inbox(user: User, db: State, derby_id: Text) -> List<ListedCatch> {
  claim succeeds and every shown in result {
    logbook.is_true(db, derby_id, shown)
      and shown.report.partner_id == user.id
      and shown.status is :waiting
  }

  claim succeeds
    and result.map(shown => shown.id) == waiting_for(db, derby_id, user.id).map(entry => entry.id)

  logbook.all_listed(db, derby_id, waiting_for(db, derby_id, user.id))
}

pub fn waiting_for(db: State, derby_id: Str, partner_id: Str) -> List<Logged> {
  claim every entry in result {
    bags.is_saved(db, derby_id, entry)
      and bags.is_waiting(entry)
      and entry.saved.report.partner_id == partner_id
  }

  claim every entry in bags.witnessed_by(db, derby_id, partner_id) {
    result.has(entry) == (bags.is_waiting(entry) and db.derbies.row(derby_id)?.is_final != true)
  }

  claim result.all_distinct(entry => entry.id)

  if db.derbies.get(derby_id)?.is_final == true { return [] }
  bags.witnessed_by(db, derby_id, partner_id).filter(entry => entry.status([]) is :waiting)
}

// `seen` is the report that the partner was shown, so the angler can't slip in another.
export mutation answer(
  user: User,
  edit db: State,
  derby_id: Text,
  id: Text,
  seen: Seen<Report>,
  answer: Answer,
) {
  spec was = (old db).catches.row((derby_id, id))
  claim if succeeds {
    was is some(saved)
      and saved.report == seen.value
      and db.catches.row((derby_id, id)) is some(now)
      and now == Catch { ..saved, answer, disputes: now.disputes }
      and has_the_partners_word(now, user.id)
  }

  claim db.catches.differs_only_at(old db.catches, (derby_id, id))

  // It's refused only for these reasons.
  claim succeeds
    == (was is some(saved)
      and saved.report == seen.value
      and saved.report.partner_id == user.id
      and saved.disqualification is none
      and (old db).derbies.row(derby_id)?.is_final == false
      and (old db).species.row((derby_id, saved.report.species_id)) is some(species)
      and saved.report.length >= species.details.sizes.minimum)

  saved = access.catch_for(db, user, derby_id, id, :answer)
  seen.check_unchanged(
    saved.report,
    message: "This catch has changed since you saw it. Look again before you answer.",
  )
  entry = bags.logged(db, derby_id, id, saved)
  if entry.points() is none {
    fail calls.invalid("That fish is under the minimum, so there's nothing to vouch for.")
  }

  db.catches.put((derby_id, id), Catch { ..saved, answer, disputes: disputes.after(entry, answer) })
}

// ## What the claims mean

// A dispute is that partner's only one, and a vouch ends theirs of that species and length.
// rules.stet says that no other dispute comes or goes.
spec fn has_the_partners_word(saved: Catch, partner_id: Str) -> Bool {
  match saved.answer {
    :waiting => true
    :vouched => every it in saved.disputes { not it.is_about(saved.report) }
    :disputed => (any it in saved.disputes { it.partner_id == partner_id })
      and every it in saved.disputes { (it.partner_id == partner_id) == it.is_about(saved.report) }
  }
}
