// The catches, as they're shown.
import server/backend { User }
import ../share/bag { Fish, Points }
import ../share/scoring
import ./access
import ./account
import ./bags { Logged, Status }
import ./derbies { Angler }
import ./rows { Report, SpeciesDetails }
import ./state { State }

pub data Ruling { organizer: Text, reason: Text }

// `points` is none for an undersized fish. `would_add` is what it would add to its angler's total,
// if all that it lacks is a partner's word.
pub data ListedCatch {
  key id: Text,
  angler: Angler,
  partner: Angler?,
  species: SpeciesDetails,
  report: Report,
  status: Status,
  points: Points?,
  would_add: Points?,
  ruling: Ruling?,
}

pub fn listed(db: State, entry: Logged, bag: [Fish]) -> ListedCatch {
  (report, status, points) = (entry.saved.report, entry.status(bag), entry.points())
  is_unvouched = status is :waiting | :needs_partner | :disputed
  ListedCatch {
    id: entry.id,
    angler: derbies.angler(db, entry.saved.angler_id),
    partner: report.partner_id.map(id => derbies.angler(db, id)),
    species: entry.species,
    report,
    status,
    points,
    ruling: entry.saved.disqualification.map(it => Ruling {
      organizer: account.name_of(db, it.organizer_id),
      reason: it.reason,
    }),
    would_add: if is_unvouched {
      points.map(it => scoring.gain(bag, report.species_id, it))
    } else {
      none
    },
  }
}

// Of two that were caught in the same minute, the one that was logged later comes first.
pub fn newest_first(as_logged: [ListedCatch]) -> List<ListedCatch> {
  as_logged.sorted_by(it => it.report.caught_at).reversed()
}

export query all(_user: User, db: State, derby_id: Text) -> List<ListedCatch> {
  _ = access.derby(db, derby_id)
  catches_of(db, derby_id)
}

// Gives the newest first.
pub fn catches_of(db: State, derby_id: Str) -> List<ListedCatch> {
  anglers = derbies.anglers_of(db, derby_id)
  best = Map.of(anglers, it => (copy it.id, bags.bag_from(bags.log_of(db, derby_id, it.id))))
  log = bags.scored(db, db.catches.all().under(derby_id).to_list())
  newest_first(log.map(entry => {
    listed(
      db,
      entry,
      best.get(entry.saved.angler_id) else panic("an angler with a catch stays entered"),
    )
  }))
}

pub data CatchPage { listed: ListedCatch, may_change: Bool, may_answer: Bool, may_rule: Bool }

export query one(user: User, db: State, derby_id: Text, id: Text) -> CatchPage {
  is_open = not access.derby(db, derby_id).is_final
  saved = access.any_catch(db, derby_id, id)
  entry = bags.logged(db, derby_id, id, saved)
  CatchPage {
    listed: listed(db, entry, bags.bag_from(bags.log_of(db, derby_id, saved.angler_id))),
    may_rule: is_open and access.refusal(user, saved, :rule) is none,
    may_change: is_open and access.refusal(user, saved, :change) is none,
    may_answer: is_open
      and access.refusal(user, saved, :answer) is none
      and entry.points() is not none,
  }
}

// Anglers tend to share a boat all day, so the form starts with this partner.
export query last_partner(user: User, db: State, derby_id: Text) -> Text? {
  bags.log_of(db, derby_id, user.id).filter_map(entry => copy entry.saved.report.partner_id).last()
}
