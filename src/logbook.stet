// The catches, as they're shown.
import server/backend { User }
import ../share/bag { Fish, Points }
import ../share/lengths { Length }
import ../share/scoring { score }
import ./access
import ./account
import ./bags { Logged, Status }
import ./derbies { Angler }
import ./disputes
import ./rows { Report, SpeciesDetails }
import ./state { State }

pub data Ruling { organizer: Text, reason: Text }
pub data ListedDispute { partner: Angler, species_name: Text, length: Length }

// `points` is none for an undersized fish. `would_add` is what it would add to its angler's total,
// if all that it lacks is a partner's word.
pub data ListedCatch {
  key id: Text,
  angler: Angler,
  partner: Angler?,
  species: SpeciesDetails,
  report: Report,
  status: Status,
  points: Points?,
  would_add: Points?,
  ruling: Ruling?,
  disputes: List<ListedDispute>,
  logged_at: Moment?,
}

pub fn listed(db: State, entry: Logged, bag: [Fish]) -> ListedCatch {
  claim describes(db, result, entry, bag)

  report = entry.saved.report
  ListedCatch {
    id: entry.id,
    angler: derbies.angler(db, entry.saved.angler_id),
    partner: report.partner_id.map(id => derbies.angler(db, id)),
    species: entry.species,
    report,
    status: entry.status(bag),
    points: entry.points(),
    would_add: entry.would_add(bag),
    ruling: entry.saved.disqualification.map(it => Ruling {
      organizer: account.name_of(db, it.organizer_id),
      reason: it.reason,
    }),
    disputes: disputes.of(entry).map(it => ListedDispute {
      partner: derbies.angler(db, it.partner_id),
      species_name: it.species_name,
      length: it.length,
    }),
    logged_at: entry.saved.logged_at,
  }
}

// Lists any anglers' catches. Working out a bag reads its angler's whole log, so that's done once
// for each angler, and not for each fish.
pub fn all_listed(db: State, derby_id: Str, log: [Logged]) -> List<ListedCatch> {
  claim result.size == log.size
  claim every at, entry in log {
    describes(db, result[at], entry, bags.bag_of(db, derby_id, entry.saved.angler_id))
  }

  var best = Map<Text, List<Fish>>(), shown = List<ListedCatch>()
  for at, entry in log {
    invariant every id, bag in best { bag == bags.bag_of(db, derby_id, id) }
    invariant shown.size == at and every done in 0..at {
      describes(db, shown[done], log[done], bags.bag_of(db, derby_id, log[done].saved.angler_id))
    }

    angler_id = entry.saved.angler_id
    if not best.has(angler_id) { best[angler_id] = bags.bag_of(db, derby_id, angler_id) }
    shown.push(listed(db, entry, best[angler_id]))
  }

  shown
}

// Takes the catches in the order that they were first saved, which is that of their ids. Of two
// that were caught at the same time, the one that was saved later comes first. That isn't the
// "Logged" time, so correcting a length doesn't move a catch in the list.
pub fn newest_first(as_saved: [ListedCatch]) -> List<ListedCatch> {
  claim is_permutation(result, as_saved)
  claim every i in 1..result.size { result[i - 1].report.caught_at >= result[i].report.caught_at }

  as_saved.sorted_by(it => it.report.caught_at).reversed()
}

export query all(_user: User, db: State, derby_id: Text) -> List<ListedCatch> {
  claim succeeds == (db.derbies.row(derby_id) is not none)
  claim if succeeds { result == catches_of(db, derby_id) }

  _ = access.derby(db, derby_id)
  catches_of(db, derby_id)
}

// Gives the newest first.
pub fn catches_of(db: State, derby_id: Str) -> List<ListedCatch> {
  claim every shown in result { is_true(db, derby_id, shown) }
  claim every id: Text {
    if db.catches.row((derby_id, id)) is not none {
      any shown in result { shown.id == id }
    }
  }

  claim result.all_distinct(shown => shown.id)

  newest_first(all_listed(db, derby_id, bags.whole_log(db, derby_id)))
}

pub data CatchPage {
  listed: ListedCatch,
  may_change: Bool,
  may_delete: Bool,
  may_answer: Bool,
  may_rule: Bool,
}

export query one(user: User, db: State, derby_id: Text, id: Text) -> CatchPage {
  claim succeeds
    == (db.derbies.row(derby_id) is not none and db.catches.row((derby_id, id)) is not none)
  claim if succeeds {
    result.listed.id == id and is_true(db, derby_id, result.listed)
  }

  is_open = not access.derby(db, derby_id).is_final
  saved = access.any_catch(db, derby_id, id)
  entry = bags.logged(db, derby_id, id, saved)
  CatchPage {
    listed: listed(db, entry, bags.bag_of(db, derby_id, saved.angler_id)),
    may_rule: is_open and access.refusal(user, saved, :rule) is none,
    may_change: is_open and access.refusal(user, saved, :change) is none,
    may_delete: is_open and access.refusal(user, saved, :delete) is none,
    may_answer: is_open
      and access.refusal(user, saved, :answer) is none
      and entry.points() is not none,
  }
}

// Anglers tend to share a boat all day, so the form starts with this partner.
export query last_partner(user: User, db: State, derby_id: Text) -> Text? {
  bags.log_of(db, derby_id, user.id).filter_map(entry => copy entry.saved.report.partner_id).last()
}

// ## What the claims mean

// It shows the catch that's saved under its id, judged against the bag of the angler who caught it.
pub spec fn is_true(db: State, derby_id: Str, shown: ListedCatch) -> Bool {
  db.catches.row((derby_id, shown.id)) is some(saved)
    and db.species.row((derby_id, saved.report.species_id)) is some(species)
    and describes(
      db,
      shown,
      Logged { id: shown.id, saved, species: species.details },
      bags.bag_of(db, derby_id, saved.angler_id),
    )
}

pub spec fn describes(db: State, shown: ListedCatch, entry: Logged, bag: [Fish]) -> Bool {
  shown.id == entry.id
    and shown.angler.id == entry.saved.angler_id
    and shown.partner?.id == entry.saved.report.partner_id
    and derbies.is_named_truly(db, shown.angler)
    and (if shown.partner is some(partner) { derbies.is_named_truly(db, partner) })
    and shown.species == entry.species
    and shown.report == entry.saved.report
    and shown.logged_at == entry.saved.logged_at
    and shown.status == entry.status(bag)
    and shown.points == score(entry.species.sizes, entry.saved.report.length)
    and shown.would_add == entry.would_add(bag)
    and shown.ruling?.reason == entry.saved.disqualification?.reason
    and shown.disputes.size == disputes.of(entry).size
    and every at, dispute in disputes.of(entry) {
      shown.disputes[at].partner == derbies.angler(db, dispute.partner_id)
        and shown.disputes[at].species_name == dispute.species_name
        and shown.disputes[at].length == dispute.length
    }
}
