// Entering a derby, and withdrawing from it.
import calls
import server/backend { Now, User }
import server/store
import ./access
import ./rows { Team, TeamDetails }
import ./state { State }

export mutation enter(user: User, edit db: State, now: Now, derby_id: Text) {
  _ = access.open_derby(db, derby_id)
  if not db.entries.has((derby_id, user.id)) { db.entries.insert((derby_id, user.id), now) }
}

export mutation withdraw(user: User, edit db: State, derby_id: Text, angler_id: Text) {
  access.check_may_withdraw(user, angler_id)
  _ = access.open_derby(db, derby_id)
  if db.is_named_on_a_catch(derby_id, angler_id) {
    fail calls.invalid("Nobody can leave while they're the angler or the partner on a catch.")
  }

  db.entries.remove((derby_id, angler_id))
  leave_team(edit db.teams, derby_id, angler_id)
}

fn leave_team(edit teams: store.Table<(Text, Text), Team>, derby_id: Str, angler_id: Str) {
  claim every key: (Text, Text) {
    if key.0 == derby_id
        and (old teams).row(key) is some(team)
        and team.details.member_ids.has(angler_id) {
      teams.row(key) == without(team, angler_id)
    } else {
      teams.row(key) == (old teams).row(key)
    }
  }

  listed = teams.all().under(derby_id).to_list()
  for done, (key, team) in listed {
    invariant every other: (Text, Text) {
      if (any at in 0..done { listed[at].0 == other })
          and (old teams).row(other) is some(was)
          and was.details.member_ids.has(angler_id) {
        teams.row(other) == without(was, angler_id)
      } else {
        teams.row(other) == (old teams).row(other)
      }
    }

    if team.details.member_ids.has(angler_id) { teams.put(key, without(team, angler_id)) }
  }
}

fn without(team: Team, angler_id: Str) -> Team {
  claim result.details.name == team.details.name
  claim every id: Text {
    result.details.member_ids.has(id) == (team.details.member_ids.has(id) and id != angler_id)
  }

  member_ids = team.details.member_ids.filter(it => it != angler_id)
  Team { details: TeamDetails { ..team.details, member_ids } }
}
