// An organizer makes a derby's results final, or reopens it.
import calls { Seen }
import server/backend { Staff, Tx }
import ../share/lateness { is_late }
import ./access
import ./bags
import ./changes
import ./rows { Derby }
import ./standings
import ./state { State }

// What an organizer agrees to: each angler's id and total, and how many fish would be left waiting,
// whether or not they name a partner yet. `late` counts the fish in bags that were logged after
// fishing ended.
pub data Tally { totals: List<(Text, Size)>, waiting: Int, late: Int }

export query tally(_: Staff, db: State, derby_id: Text) -> Tally {
  claim if succeeds { is_true(db, derby_id, result) }

  tally_of(db, derby_id)
}

fn tally_of(db: State, derby_id: Str) -> Tally {
  ends = access.derby(db, derby_id).details.ends
  everyone = standings.standings_of(db, derby_id)
  Tally {
    totals: everyone.map(it => (copy it.angler.id, it.total)),
    waiting: bags.whole_log(db, derby_id).count(it => it.status([]) is :waiting | :needs_partner),
    late: everyone.sum(it => it.bag.count(fish => is_late(fish.logged_at, ends))),
  }
}

export mutation finalize(_: Staff, edit db: State, edit tx: Tx, derby_id: Text, seen: Seen<Tally>) {
  claim if succeeds { is_true(old db, derby_id, seen.value) }

  derby = access.open_derby(db, derby_id)
  if derby.phase(tx.now) is not :weigh_in {
    fail calls.invalid("The results can't be final until fishing has ended.")
  }

  seen.check_unchanged(
    tally_of(db, derby_id),
    message: "The standings have just changed. Look at them again first.",
  )
  db.derbies.put(derby_id, Derby { ..derby, is_final: true })
  changes.record(edit db, tx, derby_id, :made_final)
}

export mutation reopen(_: Staff, edit db: State, edit tx: Tx, derby_id: Text) {
  derby = access.derby(db, derby_id)
  if not derby.is_final { return }
  db.derbies.put(derby_id, Derby { ..derby, is_final: false, was_reopened: true })
  changes.record(edit db, tx, derby_id, :reopened)
}

// ## What the claims mean

// It has the standings' totals, and counts every fish that would lose its chance of an answer, and
// every late one in a bag.
spec fn is_true(db: State, derby_id: Str, shown: Tally) -> Bool {
  everyone = standings.standings_of(db, derby_id)
  shown.totals.size == everyone.size
    and (every at, (id, total) in shown.totals {
      id == everyone[at].angler.id and total == everyone[at].total
    })
    and shown.waiting == bags.whole_log(db, derby_id).count(entry => {
      bags.lacks_only_a_vouch(entry) and entry.saved.answer is :waiting
    })
    and db.derbies.row(derby_id) is some(derby)
    and shown.late == everyone.sum(standing => {
      standing.bag.count(fish => fish.logged_at is some(at) and at > derby.details.ends)
    })
}
