// What would raise a team's total, if one of its members caught it.
import server/backend { User }
import ../share/lengths { Length, Ruler }
import ../share/scoring
import ../share/team_bag { TeamFish }
import ./access
import ./derbies { ListedSpecies }
import ./state { State }
import ./team_bags

// The shortest fish of a species that would raise the team's total, and what it would add.
pub data TeamTarget { key species_id: Text, shortest: Length?, adds: Size }

pub data TeamTargets { team_name: Text, targets: List<TeamTarget> }

// Gives none for someone who has no team.
export query of(_user: User, db: State, derby_id: Text, angler_id: Text) -> TeamTargets? {
  derby = access.derby(db, derby_id)
  (_, team) = try db.team_of(derby_id, angler_id)
  squad = team_bags.squad_of(derby, team.details)
  shortlisted = team_bag.shortlist(team_bags.counted(team_bags.log_of(db, derby_id, squad), squad))
  TeamTargets {
    team_name: team.details.name,
    targets: derbies.species_of(db, derby_id)
      .map(listed => target(shortlisted, angler_id, listed, derby.details.ruler)),
  }
}

fn target(
  shortlisted: [TeamFish],
  angler_id: Str,
  listed: ListedSpecies,
  ruler: Ruler,
) -> TeamTarget {
  proved require team_bag.is_best_first(shortlisted)

  sizes = listed.details.sizes
  to_beat = team_bag.points_to_beat(shortlisted, angler_id, listed.id)
  shortest = scoring.shortest_above(sizes, ruler, to_beat)
  points = if shortest is some(length) { scoring.score(sizes, length) } else { none }
  TeamTarget { species_id: listed.id, shortest, adds: points.map(it => it - to_beat) else 0 }
}
