// Entering a derby, and withdrawing from it.
import calls
import server/backend { Now, User }
import ./access
import ./rows { Team, TeamDetails }
import ./state { State }

export mutation enter(user: User, edit db: State, now: Now, derby_id: Text) {
  _ = access.open_derby(db, derby_id)
  if not db.entries.has((derby_id, user.id)) { db.entries.insert((derby_id, user.id), now) }
}

export mutation withdraw(user: User, edit db: State, derby_id: Text, angler_id: Text) {
  access.check_may_withdraw(user, angler_id)
  _ = access.open_derby(db, derby_id)
  if db.is_named_on_a_catch(derby_id, angler_id) {
    fail calls.invalid("Nobody can leave while they're the angler or the partner on a catch.")
  }

  db.entries.remove((derby_id, angler_id))
  for (key, team) in db.teams.all().under(derby_id).to_list() {
    if not team.details.member_ids.has(angler_id) { continue }
    member_ids = team.details.member_ids.filter(it => it != angler_id)
    db.teams.put(key, Team { details: TeamDetails { ..team.details, member_ids } })
  }
}
