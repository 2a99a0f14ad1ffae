// Which of an angler's catches count, and the bag that they make. A bag is never saved, so it can't
// be out of date.
import ../share/bag { best_bag, Fish, is_drawn_from, is_within_limits, Points, points_in }
import ../share/bag_proofs
import ../share/scoring { score }
import ./rows { Catch, SpeciesDetails }
import ./state { State }

// A catch, with all that's needed to score it.
pub data Logged { id: Text, saved: Catch, species: SpeciesDetails }

pub fn logged(db: State, derby_id: Str, id: Str, saved: Catch) -> Logged {
  species = db.species.get((derby_id, saved.report.species_id))
    else panic("a species that has catches stays listed")
  Logged { id, saved, species: species.details }
}

pub fn scored(db: State, rows: [((Text, Text), Catch)]) -> List<Logged> {
  rows.map(((key, saved)) => logged(db, key.0, key.1, saved))
}

// Gives an angler's catches in the order that they were logged.
pub fn log_of(db: State, derby_id: Str, angler_id: Str) -> List<Logged> {
  scored(db, db.catches.all_with_key(it => it.angler, (derby_id, angler_id)).to_list())
}

// It's none for an undersized fish.
pub fn Logged.points(self) -> Points? { score(@species.sizes, @saved.report.length) }

// Gives none if it doesn't count.
pub fn Logged.as_fish(self) -> Fish? {
  claim (result is not none) == counts(self)
  claim if result is some(fish) {
    fish.id == @id
      and fish.species_id == @saved.report.species_id
      and score(@species.sizes, @saved.report.length) == fish.points
  }

  if @saved.answer is not :vouched or @saved.disqualification is not none { return none }
  Fish { id: @id, species_id: @saved.report.species_id, points: try @points() }
}

pub fn bag_from(log: [Logged]) -> List<Fish> {
  claim is_within_limits(result)
  claim every fish in result {
    any entry in log { entry.id == fish.id and counts(entry) }
  }

  best_bag(counted(log))
}

fn counted(log: [Logged]) -> List<Fish> {
  claim every entry in log {
    if entry.as_fish() is some(fish) { result.has(fish) }
  }

  claim result.size == log.count(entry => counts(entry))

  log.filter_map(entry => entry.as_fish())
}

// Where a catch stands. A `spare` counts, but the bag has better.
pub type Status = in_bag | spare | waiting | needs_partner | disputed | undersized | disqualified

pub fn Logged.status(self, bag: [Fish]) -> Status {
  if @saved.disqualification is not none { return :disqualified }
  if @points() is none { return :undersized }
  match @saved.answer {
    :vouched => if bag.any(fish => fish.id == @id) { :in_bag } else { :spare }
    :disputed => :disputed
    :waiting => if @saved.report.partner_id is none { :needs_partner } else { :waiting }
  }
}

// ## What's proved

spec fn counts(entry: Logged) -> Bool {
  entry.saved.answer is :vouched
    and entry.saved.disqualification is none
    and entry.saved.report.length >= entry.species.sizes.minimum
}

pub proof fn the_bag_is_the_best(log: [Logged], rival: [Fish]) {
  require is_within_limits(rival), is_drawn_from(rival, counted(log))
  claim points_in(rival) <= points_in(bag_from(log))

  bag_proofs.no_bag_scores_more(counted(log), rival)
}

// That's whatever the new catch is, and wherever it comes in the log.
pub proof fn another_catch_never_lowers_the_total(earlier: [Logged], new: Logged, later: [Logged]) {
  require earlier.size + later.size < Size.max_items()
  claim points_in(bag_from(earlier + later)) <= points_in(bag_from(earlier + [new] + later))

  bag_proofs.more_catches_never_lower_the_total(
    counted(earlier + later),
    counted(earlier + [new] + later),
  )
}
