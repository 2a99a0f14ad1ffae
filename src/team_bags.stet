// Which catches count for a team, and the bag that they make. Like an angler's, it's never saved.
import ../share/squads { Squad }
import ../share/scoring { score }
import ../share/team_bag { best_bag, is_drawn_from, is_within_limits, points_in, TeamFish }
import ../share/team_bag_proofs
import ./bags { Logged }
import ./rows { Derby, TeamDetails }
import ./state { State }

pub fn squad_of(derby: Derby, team: TeamDetails) -> Squad {
  claim result.member_ids == team.member_ids
    and result.teammates_may_vouch == derby.teammates_may_vouch

  Squad { member_ids: team.member_ids, teammates_may_vouch: derby.teammates_may_vouch }
}

// Gives the members' catches in the order that settles their ties.
pub fn log_of(db: State, derby_id: Str, squad: Squad) -> List<Logged> {
  claim every entry in result {
    bags.is_saved(db, derby_id, entry) and squad.member_ids.has(entry.saved.angler_id)
  }

  claim every id: Text {
    if db.catches.row((derby_id, id)) is some(saved) and squad.member_ids.has(saved.angler_id) {
      any entry in result { entry.id == id }
    }
  }

  claim if squad.member_ids.all_distinct(id => id) { result.all_distinct(entry => entry.id) }

  log = squad.member_ids.flat_map(id => bags.log_of(db, derby_id, id))
  prove if squad.member_ids.all_distinct(id => id) { log.all_distinct(entry => entry.id) }
  bags.in_tie_order(log)
}

// Gives none if it doesn't count for the team.
pub fn as_team_fish(entry: Logged, squad: Squad) -> TeamFish? {
  claim (result is not none) == counts_for(entry, squad)
  claim if result is some(fish) {
    fish.id == entry.id
      and fish.angler_id == entry.saved.angler_id
      and fish.species_id == entry.saved.report.species_id
      and score(entry.species.sizes, entry.saved.report.length) == fish.points
  }

  if squad.bars(entry.saved.report.partner_id) { return none }
  fish = try entry.as_fish()
  TeamFish {
    id: fish.id,
    angler_id: entry.saved.angler_id,
    species_id: fish.species_id,
    points: fish.points,
  }
}

pub fn counted(log: [Logged], squad: Squad) -> List<TeamFish> {
  claim every entry in log {
    if as_team_fish(entry, squad) is some(fish) { result.has(fish) }
  }

  claim result.size == log.count(entry => counts_for(entry, squad))
  claim if log.all_distinct(entry => entry.id) { result.all_distinct(fish => fish.id) }

  log.filter_map(entry => as_team_fish(entry, squad))
}

pub fn bag_from(log: [Logged], squad: Squad) -> List<TeamFish> {
  claim is_within_limits(result)
  claim every fish in result {
    any entry in log { as_team_fish(entry, squad) == fish }
  }

  claim if log.all_distinct(entry => entry.id) { result.all_distinct(fish => fish.id) }

  best_bag(counted(log, squad))
}

// ## What's proved

pub spec fn counts_for(entry: Logged, squad: Squad) -> Bool {
  bags.counts(entry)
    and (squad.teammates_may_vouch
      or every id in squad.member_ids { entry.saved.report.partner_id != id })
}

pub proof fn the_bag_is_the_best(log: [Logged], squad: Squad, rival: [TeamFish]) {
  require is_within_limits(rival), is_drawn_from(rival, counted(log, squad))
  claim points_in(rival) <= points_in(bag_from(log, squad))

  team_bag_proofs.no_bag_scores_more(counted(log, squad), rival)
}

// That's whatever the new catch is, and wherever it comes in the log.
pub proof fn another_catch_never_lowers_the_total(
  earlier: [Logged],
  new: Logged,
  later: [Logged],
  squad: Squad,
) {
  require earlier.size + later.size < Size.max_items()
  claim points_in(bag_from(earlier + later, squad))
    <= points_in(bag_from(earlier + [new] + later, squad))

  team_bag_proofs.more_catches_never_lower_the_total(
    counted(earlier + later, squad),
    counted(earlier + [new] + later, squad),
  )
}
