// What would raise a team's total, if one of its members caught it.
import server/backend { User }
import ../share/lengths { Length, Ruler }
import ../share/scoring
import ../share/squads { Squad }
import ../share/team_bag { points_in, shortlist, TeamFish }
import ../share/team_bag_proofs
import ./access
import ./bags { Logged }
import ./derbies { ListedSpecies }
import ./state { State }
import ./team_bags { bag_from, counted }

// The shortest fish of a species that would raise the team's total, and what it would add.
pub data TeamTarget { key species_id: Text, shortest: Length?, adds: Size }

pub data TeamTargets { team_name: Text, targets: List<TeamTarget> }

// Gives none for someone who has no team.
export query of(_user: User, db: State, derby_id: Text, angler_id: Text) -> TeamTargets? {
  claim succeeds == (db.derbies.row(derby_id) is not none)
  claim if succeeds {
    (result is none) == (db.team_of(derby_id, angler_id) is none)
  }

  // There's a target for each species, from their team's catches and this derby's ruler.
  claim if succeeds and result is some(shown) {
    db.derbies.row(derby_id) is some(derby)
      and db.team_of(derby_id, angler_id) is some((_, team))
      and shown.targets == targets_from(
        db,
        derby_id,
        team_bags.squad_of(derby, team.details),
        angler_id,
        derby.details.ruler,
      )
  }

  derby = access.derby(db, derby_id)
  (_, team) = try db.team_of(derby_id, angler_id)
  squad = team_bags.squad_of(derby, team.details)
  shortlisted = shortlist(counted(team_bags.log_of(db, derby_id, squad), squad))
  TeamTargets {
    team_name: team.details.name,
    targets: derbies.species_of(db, derby_id)
      .map(listed => target(shortlisted, angler_id, listed, derby.details.ruler)),
  }
}

fn target(
  shortlisted: [TeamFish],
  angler_id: Str,
  listed: ListedSpecies,
  ruler: Ruler,
) -> TeamTarget {
  proved require team_bag.is_best_first(shortlisted)
  claim result.species_id == listed.id

  sizes = listed.details.sizes
  to_beat = team_bag.points_to_beat(shortlisted, angler_id, listed.id)
  shortest = scoring.shortest_above(sizes, ruler, to_beat)
  points = if shortest is some(length) { scoring.score(sizes, length) } else { none }
  TeamTarget { species_id: listed.id, shortest, adds: points.map(it => it - to_beat) else 0 }
}

// ## What's proved

spec fn targets_from(
  db: State,
  derby_id: Str,
  squad: Squad,
  angler_id: Str,
  ruler: Ruler,
) -> [TeamTarget] {
  log = team_bags.log_of(db, derby_id, squad)
  derbies.species_of(db, derby_id)
    .map(listed => target(shortlist(counted(log, squad)), angler_id, listed, ruler))
}

// Whatever the team has caught, `new` is a member's next fish, with a vouch that counts for the
// team. It may be undersized.
pub proof fn a_target_keeps_its_word(
  log: [Logged],
  squad: Squad,
  new: Logged,
  listed: ListedSpecies,
  ruler: Ruler,
) {
  require log.size < Size.max_items(), ruler.has_mark_at(new.saved.report.length)
  require new.saved.answer is :vouched, new.saved.disqualification is none
  require not squad.bars(new.saved.report.partner_id)
  require new.saved.report.species_id == listed.id, new.species == listed.details

  spec length = new.saved.report.length
  spec shown = target(shortlist(counted(log, squad)), new.saved.angler_id, listed, ruler)
  spec added = points_in(bag_from(log + [new], squad)) - points_in(bag_from(log, squad))
  claim (added > 0) == (shown.shortest is some(shortest) and length >= shortest)
  claim if shown.shortest == length { added == shown.adds }

  // Nobody is sent after a fish that they couldn't log, or that would be too short to count.
  claim if shown.shortest is some(shortest) {
    shortest >= listed.details.sizes.minimum and ruler.has_mark_at(shortest)
  }

  if team_bags.as_team_fish(new, squad) is some(fish) {
    team_bag_proofs.a_catch_adds_its_surplus(counted(log, squad), fish)
  }
}
