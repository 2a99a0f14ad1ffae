// Which team is winning, and with what.
import server/backend { User }
import ../share/bag { Fish }
import ../share/team_bag { TeamFish }
import ./access
import ./bags { Logged }
import ./derbies { Angler, ListedTeam }
import ./rows { Derby }
import ./standings { KeptFish }
import ./state { State }
import ./team_bags

pub data SharedFish { angler: Angler, fish: KeptFish }

// `place` is none while the bag is empty.
pub data TeamStanding {
  key id: Text,
  name: Text,
  members: List<Angler>,
  bag: List<SharedFish>,
  total: Size,
  place: Int? = none,
}

// Gives the leader first. Teams that are tied come in the order of their names.
export query all(_user: User, db: State, derby_id: Text) -> List<TeamStanding> {
  standings_of(db, derby_id, access.derby(db, derby_id))
}

pub fn standings_of(db: State, derby_id: Str, derby: Derby) -> List<TeamStanding> {
  ranked(derbies.teams_of(db, derby_id).map(team => unranked(db, derby_id, derby, team)))
}

fn unranked(db: State, derby_id: Str, derby: Derby, team: ListedTeam) -> TeamStanding {
  squad = team_bags.squad_of(derby, team.details)
  log = team_bags.log_of(db, derby_id, squad)
  best = team_bags.bag_from(log, squad)
  TeamStanding {
    id: team.id,
    name: team.details.name,
    members: team.details.member_ids.map(id => derbies.angler(db, id)),
    bag: best.map(fish => shared(db, fish, log)),
    total: team_bag.total(best),
  }
}

fn shared(db: State, fish: TeamFish, log: [Logged]) -> SharedFish {
  SharedFish {
    angler: derbies.angler(db, fish.angler_id),
    fish: standings.kept(
      Fish { id: fish.id, species_id: fish.species_id, points: fish.points },
      log,
    ),
  }
}

fn ranked(teams: [TeamStanding]) -> List<TeamStanding> {
  placed = teams.map(team => {
    ahead = teams.count(other => other.total > team.total)
    TeamStanding { ..team, place: if team.bag.is_empty() { none } else { ahead + 1 } }
  })

  placed.sorted_by(team => -team.total)
}
