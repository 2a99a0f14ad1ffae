// Which catches count for a team, and the bag that they make. Like an angler's, it's never saved.
import ../share/squads { Squad }
import ../share/team_bag { best_bag, TeamFish }
import ./bags { Logged }
import ./rows { Derby, TeamDetails }
import ./state { State }

pub fn squad_of(derby: Derby, team: TeamDetails) -> Squad {
  Squad { member_ids: team.member_ids, teammates_may_vouch: derby.teammates_may_vouch }
}

// Gives the members' catches in the order that they were logged.
pub fn log_of(db: State, derby_id: Str, squad: Squad) -> List<Logged> {
  squad.member_ids.flat_map(id => bags.log_of(db, derby_id, id)).sorted_by(entry => entry.id[..])
}

// Gives none if it doesn't count for the team.
pub fn as_team_fish(entry: Logged, squad: Squad) -> TeamFish? {
  if squad.bars(entry.saved.report.partner_id) { return none }
  fish = try entry.as_fish()
  TeamFish {
    id: fish.id,
    angler_id: entry.saved.angler_id,
    species_id: fish.species_id,
    points: fish.points,
  }
}

pub fn counted(log: [Logged], squad: Squad) -> List<TeamFish> {
  log.filter_map(entry => as_team_fish(entry, squad))
}

pub fn bag_from(log: [Logged], squad: Squad) -> List<TeamFish> { best_bag(counted(log, squad)) }
