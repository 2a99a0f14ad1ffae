// A partner vouches for many fish at once. That's one change to the store, so it never stops
// halfway.
import calls { Seen }
import server/backend { User }
import ./access
import ./rows { Catch, Report }
import ./state { State }
import ./vouching

pub data ShownFish { id: Text, report: Report }

// `seen` has the fish that the partner was asked about, in their inbox's order. One that has come
// since is left waiting, as they weren't shown it. Returns how many were vouched for.
export mutation vouch(
  user: User,
  edit db: State,
  derby_id: Text,
  seen: Seen<List<ShownFish>>,
) -> Size {
  _ = access.open_derby(db, derby_id)
  ids = Set.of(seen.value.map(shown => copy shown.id))
  ready = vouching.waiting_for(db, derby_id, user.id)
    .filter(entry => ids.has(entry.id) and not entry.saved.has_dispute())
    .map(entry => ShownFish { id: entry.id, report: entry.saved.report })
  seen.check_unchanged(
    ready,
    message: "These fish have changed since you saw them, so none was vouched for. Look again first.",
  )

  for fish in ready {
    saved = access.catch_for(db, user, derby_id, fish.id, :answer)
    db.catches.put((derby_id, fish.id), Catch { ..saved, answer: :vouched })
  }

  ready.size
}
