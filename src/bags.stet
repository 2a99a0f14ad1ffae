// Which of an angler's catches count, and the bag that they make. A bag is never saved, so it can't
// be out of date.
import ../share/bag { best_bag, Fish, is_drawn_from, is_within_limits, Points, points_in }
import ../share/bag_proofs
import ../share/scoring { gain, score }
import ./rows { Catch, SpeciesDetails }
import ./rules
import ./state { State }

// A catch, with all that's needed to score it.
pub data Logged { id: Text, saved: Catch, species: SpeciesDetails }

pub fn logged(db: State, derby_id: Str, id: Str, saved: Catch) -> Logged {
  claim result.id == id and result.saved == saved
  claim db.species.row((derby_id, saved.report.species_id))?.details == result.species

  // No saved catch can reach the panic.
  prove if rules.is_valid(db) and db.catches.row((derby_id, id)) == saved {
    db.species.has((derby_id, saved.report.species_id))
  }

  species = db.species.get((derby_id, saved.report.species_id))
    else panic("a species that has catches stays listed")
  Logged { id, saved, species: species.details }
}

fn scored(db: State, rows: [((Text, Text), Catch)]) -> List<Logged> {
  claim result.size == rows.size
  claim every at, (key, saved) in rows {
    result[at].id == key.1
      and result[at].saved == saved
      and db.species.row((key.0, saved.report.species_id))?.details == result[at].species
  }

  rows.map(((key, saved)) => logged(db, key.0, key.1, saved))
}

// Gives an angler's catches in the order of their ids.
pub fn log_of(db: State, derby_id: Str, angler_id: Str) -> List<Logged> {
  claim every entry in result {
    is_saved(db, derby_id, entry) and entry.saved.angler_id == angler_id
  }

  claim every id: Text {
    if db.catches.row((derby_id, id))?.angler_id == angler_id {
      any entry in result { entry.id == id }
    }
  }

  // Ids go up as catches are first saved, and this also says that none comes twice.
  claim every later in 0..result.size {
    every earlier in 0..later { result[earlier].id < result[later].id }
  }

  scored(db, db.catches.all_with_key(it => it.angler, (derby_id, angler_id)).to_list())
}

// Gives the catches that name someone as the partner, in the order of their ids.
pub fn witnessed_by(db: State, derby_id: Str, partner_id: Str) -> List<Logged> {
  claim every entry in result {
    is_saved(db, derby_id, entry) and entry.saved.report.partner_id == partner_id
  }

  claim every id: Text {
    if db.catches.row((derby_id, id))?.report.partner_id == partner_id {
      any entry in result { entry.id == id }
    }
  }

  claim result.all_distinct(entry => entry.id)

  rows = db.catches.all_with_key(it => it.partner, (derby_id, partner_id)).to_list()
  prove every (key, _) in rows { key.0 == derby_id }
  prove rows.all_distinct(((key, _)) => key)
  scored(db, rows)
}

// Gives everyone's catches of one species, in the order of their ids.
pub fn log_of_species(db: State, derby_id: Str, species_id: Str) -> List<Logged> {
  claim every entry in result {
    is_saved(db, derby_id, entry) and entry.saved.report.species_id == species_id
  }

  claim every id: Text {
    if db.catches.row((derby_id, id))?.report.species_id == species_id {
      any entry in result { entry.id == id }
    }
  }

  scored(db, db.catches.all_with_key(it => it.species, (derby_id, species_id)).to_list())
}

// Gives all of a derby's catches, in the order of their ids.
pub fn whole_log(db: State, derby_id: Str) -> List<Logged> {
  claim every entry in result { is_saved(db, derby_id, entry) }
  claim every id: Text {
    if db.catches.row((derby_id, id)) is not none {
      any entry in result { entry.id == id }
    }
  }

  claim result.all_distinct(entry => entry.id)

  scored(db, db.catches.all().under(derby_id).to_list())
}

// Settles every tie between fish, for a record or in a bag: the one that comes first here wins.
// That's the one with the earlier "Logged" time, and one that has none comes before any that has.
// The id only decides between equal times, since a correction moves the time and keeps the id.
pub fn in_tie_order(take log: List<Logged>) -> List<Logged> {
  log.sort_by(
    it => (it.saved.logged_at is not none, it.saved.logged_at else Moment.epoch(), it.id[..])
  )
  log
}

// It's none for an undersized fish.
pub fn Logged.points(self) -> Points? { score(@species.sizes, @saved.report.length) }

// Gives none if it doesn't count.
pub fn Logged.as_fish(self) -> Fish? {
  claim (result is not none) == counts(self)
  claim if result is some(fish) {
    fish.id == @id
      and fish.species_id == @saved.report.species_id
      and score(@species.sizes, @saved.report.length) == fish.points
  }

  if @saved.answer is not :vouched or @saved.disqualification is not none { return none }
  Fish { id: @id, species_id: @saved.report.species_id, points: try @points() }
}

pub fn bag_from(log: [Logged]) -> List<Fish> {
  claim is_within_limits(result)
  claim every fish in result {
    any entry in log {
      entry.id == fish.id and counts(entry) and entry.as_fish() == fish
    }
  }

  best_bag(counted(log))
}

pub fn bag_of(db: State, derby_id: Str, angler_id: Str) -> List<Fish> {
  bag_from(log_of(db, derby_id, angler_id))
}

fn counted(log: [Logged]) -> List<Fish> {
  claim every entry in log {
    if entry.as_fish() is some(fish) { result.has(fish) }
  }

  claim result.size == log.count(entry => counts(entry))
  claim every fish: Fish {
    result.count_of(fish) == log.count(entry => entry.as_fish() == fish)
  }

  in_order = in_tie_order(log)
  proof each_entry_gives_its_fish(in_order)
  in_order.filter_map(entry => entry.as_fish())
}

// Where a catch stands. A `spare` counts, but the bag has better.
pub type Status = in_bag | spare | waiting | needs_partner | disputed | undersized | disqualified

pub fn Logged.status(self, bag: [Fish]) -> Status {
  claim (result is :in_bag | :spare) == counts(self)
  claim (result is :in_bag) == (counts(self) and any fish in bag { fish.id == @id })
  claim (result is :disqualified) == (@saved.disqualification is not none)
  claim (result is :disputed) == (lacks_only_a_vouch(self) and @saved.answer is :disputed)
  claim (result is :waiting) == is_waiting(self)
  claim (result is :needs_partner)
    == (lacks_only_a_vouch(self) and @saved.report.partner_id is none)
  claim (result is :undersized)
    == (@saved.disqualification is none and @saved.report.length < @species.sizes.minimum)

  if @saved.disqualification is not none { return :disqualified }
  if @points() is none { return :undersized }
  match @saved.answer {
    :vouched => if bag.any(fish => fish.id == @id) { :in_bag } else { :spare }
    :disputed => :disputed
    :waiting => if @saved.report.partner_id is none { :needs_partner } else { :waiting }
  }
}

// What it would add to the bag's total, if all that it lacks is a partner's word.
pub fn Logged.would_add(self, bag: [Fish]) -> Points? {
  claim (result is not none) == lacks_only_a_vouch(self)

  if @status(bag) is not :waiting | :needs_partner | :disputed { return none }
  gain(bag, @saved.report.species_id, try @points())
}

// ## What's proved

// It's the catch that's saved under its id, with its species' lengths as they are now.
pub spec fn is_saved(db: State, derby_id: Str, entry: Logged) -> Bool {
  db.catches.row((derby_id, entry.id)) == entry.saved
    and db.species.row((derby_id, entry.saved.report.species_id))?.details == entry.species
}

pub spec fn lacks_only_a_vouch(entry: Logged) -> Bool {
  entry.saved.answer is not :vouched
    and entry.saved.disqualification is none
    and entry.saved.report.length >= entry.species.sizes.minimum
}

pub spec fn is_waiting(entry: Logged) -> Bool {
  lacks_only_a_vouch(entry)
    and entry.saved.answer is :waiting
    and entry.saved.report.partner_id is not none
}

pub spec fn counts(entry: Logged) -> Bool {
  entry.saved.answer is :vouched
    and entry.saved.disqualification is none
    and entry.saved.report.length >= entry.species.sizes.minimum
}

proof fn each_entry_gives_its_fish(log: [Logged]) {
  claim every fish: Fish {
    log.filter_map(entry => entry.as_fish()).count_of(fish)
      == log.count(entry => entry.as_fish() == fish)
  }

  if log.size > 0 { each_entry_gives_its_fish(log[..log.size - 1]) }
}

pub proof fn the_bag_is_the_best(log: [Logged], rival: [Fish]) {
  require is_within_limits(rival), is_drawn_from(rival, counted(log))
  claim points_in(rival) <= points_in(bag_from(log))

  bag_proofs.no_bag_scores_more(counted(log), rival)
}

// That's whatever the new catch is, and wherever it comes in the log.
pub proof fn another_catch_never_lowers_the_total(earlier: [Logged], new: Logged, later: [Logged]) {
  require earlier.size + later.size < Size.max_items()
  claim points_in(bag_from(earlier + later)) <= points_in(bag_from(earlier + [new] + later))

  bag_proofs.more_catches_never_lower_the_total(
    counted(earlier + later),
    counted(earlier + [new] + later),
  )
}

// Neither the disputes that a fish keeps nor when it was logged makes any difference.
pub proof fn no_mark_changes_the_total(
  earlier: [Logged],
  entry: Logged,
  marked: Logged,
  later: [Logged],
) {
  require earlier.size + later.size < Size.max_items()
  require marked.id == entry.id, marked.species == entry.species
  require marked.saved
    == Catch { ..entry.saved, disputes: marked.saved.disputes, logged_at: marked.saved.logged_at }
  claim points_in(bag_from(earlier + [marked] + later))
    == points_in(bag_from(earlier + [entry] + later))

  (was, now) = (counted(earlier + [entry] + later), counted(earlier + [marked] + later))
  bag_proofs.more_catches_never_lower_the_total(was, now)
  bag_proofs.more_catches_never_lower_the_total(now, was)
}

// Vouching for a fish raises the total by just what the angler was told that it would add.
pub proof fn a_vouch_adds_what_was_shown(
  earlier: [Logged],
  entry: Logged,
  vouched: Logged,
  later: [Logged],
) {
  require earlier.size + later.size < Size.max_items(), lacks_only_a_vouch(entry)
  require counts(vouched),
    vouched.saved.report == entry.saved.report,
    vouched.species == entry.species

  spec shown_bag = bag_from(earlier + [entry] + later)
  claim entry.would_add(shown_bag)
    == points_in(bag_from(earlier + [vouched] + later)) - points_in(shown_bag)

  if vouched.as_fish() is some(fish) {
    (was, now) = (counted(earlier + [entry] + later), counted(earlier + [vouched] + later))
    bag_proofs.a_catch_adds_its_surplus(was, fish)
    bag_proofs.more_catches_never_lower_the_total(was + [fish], now)
    bag_proofs.more_catches_never_lower_the_total(now, was + [fish])
  }
}

// A fish that doesn't count adds nothing.
pub proof fn a_new_catch_adds_its_gain(log: [Logged], new: Logged) {
  require log.size < Size.max_items()

  spec added = points_in(bag_from(log + [new])) - points_in(bag_from(log))
  claim added
    == if new.as_fish() is some(fish) {
      gain(bag_from(log), fish.species_id, fish.points)
    } else {
      0
    }

  (was, now) = (counted(log), counted(log + [new]))
  if new.as_fish() is some(fish) {
    bag_proofs.a_catch_adds_its_surplus(was, fish)
    bag_proofs.more_catches_never_lower_the_total(was + [fish], now)
    bag_proofs.more_catches_never_lower_the_total(now, was + [fish])
  } else {
    bag_proofs.more_catches_never_lower_the_total(was, now)
    bag_proofs.more_catches_never_lower_the_total(now, was)
  }
}
