// A partner vouches for many fish at once. That's one change to the store, so it never stops
// halfway.
import calls { Seen }
import server/backend { User }
import ./access
import ./bags
import ./rows { Catch, Report }
import ./state { State }
import ./vouching

pub data ShownFish { id: Text, report: Report }

// `seen` has the fish that the partner was asked about, in their inbox's order. One that has come
// since is left waiting, as they weren't shown it. Returns how many were vouched for.
export mutation vouch(
  user: User,
  edit db: State,
  derby_id: Text,
  seen: Seen<List<ShownFish>>,
) -> Size {
  claim if succeeds {
    result == seen.value.size
      and seen.value.all_distinct(shown => shown.id)
      and every shown in seen.value {
        is_ready(old db, derby_id, user.id, shown) and got_a_vouch(old db, db, derby_id, shown.id)
      }
  }

  // Nothing else changes, which includes the list of changes.
  claim identical(db, State { ..old db, catches: db.catches })
  claim every key: (Text, Text) {
    db.catches.row(key) == (old db).catches.row(key)
      or (succeeds and key.0 == derby_id and any shown in seen.value { shown.id == key.1 })
  }

  claim if (old db).derbies.row(derby_id)?.is_final == false
      and seen.value == all_ready(old db, derby_id, user.id) {
    succeeds
  }

  _ = access.open_derby(db, derby_id)
  ids = Set.of(seen.value.map(shown => copy shown.id))
  batch = all_ready(db, derby_id, user.id).filter(fish => ids.has(fish.id))
  seen.check_unchanged(
    batch,
    message: "These fish have changed since you saw them, so none was vouched for. Look again first.",
  )

  spec before = db
  for at, fish in batch {
    invariant identical(db, State { ..before, catches: db.catches })
    invariant every done in 0..at { got_a_vouch(before, db, derby_id, batch[done].id) }
    invariant every key: (Text, Text) {
      db.catches.row(key) == before.catches.row(key)
        or (key.0 == derby_id and any done in 0..at { batch[done].id == key.1 })
    }

    saved = access.catch_for(db, user, derby_id, fish.id, :answer)
    db.catches.put((derby_id, fish.id), Catch { ..saved, answer: :vouched })
  }

  batch.size
}

// The fish in a partner's inbox that have no dispute.
fn all_ready(db: State, derby_id: Str, partner_id: Str) -> List<ShownFish> {
  claim every fish in result { is_ready(db, derby_id, partner_id, fish) }
  claim every fish: ShownFish {
    if db.derbies.row(derby_id)?.is_final != true and is_ready(db, derby_id, partner_id, fish) {
      result.has(fish)
    }
  }

  claim result.all_distinct(fish => fish.id)

  vouching.waiting_for(db, derby_id, partner_id)
    .filter(entry => not entry.saved.has_dispute())
    .map(entry => ShownFish { id: entry.id, report: entry.saved.report })
}

// ## What's proved

// It's saved just as it was shown, it waits for that partner, and nobody has disputed it.
spec fn is_ready(db: State, derby_id: Str, partner_id: Str, shown: ShownFish) -> Bool {
  db.catches.row((derby_id, shown.id)) is some(saved)
    and saved.report == shown.report
    and saved.report.partner_id == partner_id
    and saved.answer is :waiting
    and saved.disputes.is_empty()
    and saved.disqualification is none
    and db.species.row((derby_id, saved.report.species_id)) is some(species)
    and saved.report.length >= species.details.sizes.minimum
}

spec fn got_a_vouch(before: State, after: State, derby_id: Str, id: Str) -> Bool {
  before.catches.row((derby_id, id)) is some(was)
    and after.catches.row((derby_id, id)) == Catch { ..was, answer: :vouched }
}

// Each fish could have been vouched for by itself, and that would have left just the same rows,
// from which every bag, total and target is worked out. This never runs.
pub fn is_as_one_at_a_time(
  edit db: State,
  user: User,
  derby_id: Text,
  seen: Seen<List<ShownFish>>,
) -> ProofOnly<Bool> fails nothing {
  claim result

  before = copy db
  var singly = copy db
  _ = vouch(user, edit db, derby_id, seen) catch _ { return proof_only(true) }
  for at, shown in seen.value {
    invariant identical(singly, State { ..before, catches: singly.catches })
    invariant every done in 0..at { got_a_vouch(before, singly, derby_id, seen.value[done].id) }
    invariant every key: (Text, Text) {
      singly.catches.row(key) == before.catches.row(key)
        or (key.0 == derby_id and any done in 0..at { seen.value[done].id == key.1 })
    }

    // allow(lost-edit): it's only compared.
    vouching.answer(
      user,
      edit singly,
      derby_id,
      shown.id,
      Seen.of(shown.report),
      :vouched,
    ) catch _ {
      return proof_only(false)
    }
  }

  proof_only(
    db.catches.contents() == singly.catches.contents()
      and identical(db, State { ..singly, catches: db.catches })
  )
}
