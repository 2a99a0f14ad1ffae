// Organizers keep each derby's teams, and say whose word counts for them.
import calls { Edit, Seen }
import server/backend { Staff, Tx }
import ./access
import ./account
import ./changes
import ./derbies { ListedTeam }
import ./names
import ./rows { Derby, Roster, Team, TeamDetails }
import ./state { State }

export mutation create(
  _: Staff,
  edit db: State,
  edit tx: Tx,
  derby_id: Text,
  team: TeamDetails,
) -> Text {
  claim if succeeds { db.teams.row((derby_id, result))?.details == team }

  id = tx.new_id()
  check_team(db, derby_id, id, team)
  db.teams.insert((derby_id, id), Team { details: team })
  changes.record(edit db, tx, derby_id, :added_team(roster(db, team)))
  id
}

export mutation update(
  _: Staff,
  edit db: State,
  edit tx: Tx,
  derby_id: Text,
  id: Text,
  change: Edit<TeamDetails>,
) -> TeamDetails {
  claim if succeeds { db.teams.row((derby_id, id))?.details == result }
  claim db.teams.differs_only_at(old db.teams, (derby_id, id))

  was = access.open_team(db, derby_id, id).details
  team = change.over(was)
  check_team(db, derby_id, id, team)
  if team.is_same_as(was) { return was }
  db.teams.put((derby_id, id), Team { details: team })
  changes.record(edit db, tx, derby_id, :changed_team(roster(db, was), roster(db, team)))
  team
}

export mutation delete(
  _: Staff,
  edit db: State,
  edit tx: Tx,
  derby_id: Text,
  seen: Seen<ListedTeam>,
) {
  id = seen.value.id
  team = access.open_team(db, derby_id, id).details
  seen.check_unchanged(ListedTeam { id, details: team })
  db.teams.remove((derby_id, id))
  changes.record(edit db, tx, derby_id, :removed_team(roster(db, team)))
}

export mutation set_vouching(
  _: Staff,
  edit db: State,
  edit tx: Tx,
  derby_id: Text,
  change: Edit<Bool>,
) -> Bool {
  derby = access.open_derby(db, derby_id)
  teammates_may_vouch = change.over(derby.teammates_may_vouch)
  if teammates_may_vouch != derby.teammates_may_vouch {
    db.derbies.put(derby_id, Derby { ..derby, teammates_may_vouch })
    changes.record(edit db, tx, derby_id, :changed_vouching(teammates_may_vouch))
  }

  teammates_may_vouch
}

fn check_team(db: State, derby_id: Str, id: Str, team: TeamDetails) {
  _ = access.open_derby(db, derby_id)
  check_name(db, derby_id, id, team.name)
  check_members(db, derby_id, id, team)
}

fn check_name(db: State, derby_id: Str, id: Str, name: Str) {
  claim if succeeds {
    every other_id: Text {
      if other_id != id and db.teams.row((derby_id, other_id)) is some(other) {
        names.key(other.details.name) != names.key(name)
      }
    }
  }

  others = db.teams.all()
    .under(derby_id)
    .to_list()
    .filter_map(((key, other)) => if key.1 != id { copy other.details.name } else { none })

  // Its saved name may stay, so that its members can be changed without renaming it.
  saved = db.teams.get((derby_id, id))?.details.name
  refusal =
    names.refusal(name, others, "Another team in this derby has that name.", may_keep: saved)
  if refusal is some(reason) { fail calls.invalid(reason, field: "name") }
}

fn check_members(db: State, derby_id: Str, id: Text, team: TeamDetails) {
  claim if succeeds {
    every member_id in team.member_ids {
      db.entries.row((derby_id, member_id)) is not none
        and db.team_of(derby_id, member_id, except_id: id) is none
    }
  }

  if team.member_ids.size > 4 {
    fail calls.invalid("A team can have up to four anglers.", field: "member_ids")
  }

  if team.has_someone_twice() {
    fail calls.invalid("Nobody can be on a team twice.", field: "member_ids")
  }

  for member_id in team.member_ids {
    if not db.entries.has((derby_id, member_id)) {
      fail calls.invalid("Everyone on a team has to enter the derby first.", field: "member_ids")
    }

    if db.team_of(derby_id, member_id, except_id: id) is some((_, other)) {
      fail calls.invalid(
        "{account.name_of(db, member_id)} is already on {other.details.name}. Take them off that team first.",
        field: "member_ids",
      )
    }
  }
}

fn roster(db: State, team: TeamDetails) -> Roster {
  Roster { team, member_names: team.member_ids.map(id => account.name_of(db, id)) }
}
