// Which team is winning, and with what.
import server/backend { User }
import ../share/bag { Fish }
import ../share/team_bag { points_in, TeamFish }
import ./access
import ./bags { Logged }
import ./derbies { Angler, ListedTeam }
import ./ranking { Contender, ranked }
import ./rows { Derby }
import ./standings { KeptFish }
import ./state { State }
import ./team_bags

pub data SharedFish { angler: Angler, fish: KeptFish }

// `place` is none while the bag is empty.
pub data TeamStanding {
  key id: Text,
  name: Text,
  members: List<Angler>,
  bag: List<SharedFish>,
  total: Size,
  place: Int? = none,
}

TeamStanding is Contender {
  fn points(self) -> Size { @total }
  fn has_fish(self) -> Bool { not @bag.is_empty() }
  fn in_place(self, place: Int?) -> TeamStanding { TeamStanding { ..self, place } }
}

// Gives the leader first. Teams that are tied come in the order of their names.
export query all(_user: User, db: State, derby_id: Text) -> List<TeamStanding> {
  claim succeeds == (db.derbies.row(derby_id) is not none)
  claim if succeeds {
    db.derbies.row(derby_id) is some(derby) and result == standings_of(db, derby_id, derby)
  }

  standings_of(db, derby_id, access.derby(db, derby_id))
}

pub fn standings_of(db: State, derby_id: Str, derby: Derby) -> List<TeamStanding> {
  // Each team comes out once, with its own bag and total.
  claim every standing in result { is_true(db, derby_id, derby, standing) }
  claim every id: Text {
    if db.teams.row((derby_id, id)) is not none {
      any standing in result { standing.id == id }
    }
  }

  claim result.all_distinct(standing => standing.id)
  claim is_ranked(result)

  ranked(derbies.teams_of(db, derby_id).map(team => unranked(db, derby_id, derby, team)))
}

fn unranked(db: State, derby_id: Str, derby: Derby, team: ListedTeam) -> TeamStanding {
  proved require db.teams.row((derby_id, team.id))?.details == team.details
  claim result.id == team.id and is_true(db, derby_id, derby, result)

  squad = team_bags.squad_of(derby, team.details)
  log = team_bags.log_of(db, derby_id, squad)
  best = team_bags.bag_from(log, squad)

  // Nobody is on a saved team twice, which is why `is_true` finds no catch in its bag twice.
  prove squad.member_ids.all_distinct(id => id)
  TeamStanding {
    id: team.id,
    name: team.details.name,
    members: team.details.member_ids.map(id => derbies.angler(db, id)),
    bag: best.map(fish => shared(db, fish, log)),
    total: team_bag.total(best),
  }
}

fn shared(db: State, fish: TeamFish, log: [Logged]) -> SharedFish {
  SharedFish {
    angler: derbies.angler(db, fish.angler_id),
    fish: standings.kept(
      Fish { id: fish.id, species_id: fish.species_id, points: fish.points },
      log,
    ),
  }
}

// ## What the claims mean

spec fn is_ranked(teams: [TeamStanding]) -> Bool {
  (every later in 0..teams.size {
    every earlier in 0..later { teams[earlier].total >= teams[later].total }
  })
    and every team in teams {
      team.place
        == if team.bag.is_empty() {
          none
        } else {
          some(1 + teams.count(other => other.total > team.total))
        }
    }
}

// It shows the saved team, and the best bag of its members' saved catches.
spec fn is_true(db: State, derby_id: Str, derby: Derby, standing: TeamStanding) -> Bool {
  team = db.teams.row((derby_id, standing.id))?.details else return false
  squad = team_bags.squad_of(derby, team)
  best = team_bags.bag_from(team_bags.log_of(db, derby_id, squad), squad)
  standing.name == team.name
    and standing.members == team.member_ids.map(id => derbies.angler(db, id))
    and standing.total == points_in(best)
    and standing.bag.size == best.size
    and best.all_distinct(fish => fish.id)
    and (every at, kept in standing.bag {
      kept.fish.id == best[at].id and kept.fish.points == best[at].points
    })
    and every kept in standing.bag { is_earned(db, derby_id, derby, team.member_ids, kept) }
}

// No team is credited with a fish unless the member who's shown has earned it, on the word of an
// outsider if the derby asks for that.
spec fn is_earned(
  db: State,
  derby_id: Str,
  derby: Derby,
  member_ids: [Text],
  kept: SharedFish,
) -> Bool {
  member_ids.has(kept.angler.id)
    and derbies.is_named_truly(db, kept.angler)
    and standings.is_earned(db, derby_id, kept.angler.id, kept.fish)
    and standings.is_marked_truly(db, derby_id, kept.fish)
    and (derby.teammates_may_vouch or every id in member_ids {
      db.catches.row((derby_id, kept.fish.id))?.report.partner_id != id
    })
}
