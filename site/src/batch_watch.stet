// Keeps track of whether a partner has had the chance to look over the fish that "Vouch for all"
// would take in. calls.deciding_on won't do for that: it takes whatever comes with the reply to a
// save for the person's own change, and it forgets a change after ten minutes.
import ../../src/batches { ShownFish }
import ../../src/logbook { ListedCatch }
import ../../src/rows { Report }

// The time of logging gives away a correction that's been undone.
pub data Sighting { report: Report, logged_at: Moment? }

// By the catch's id, in the inbox's order.
pub type Sightings = Map<Text, Sighting>

// A fish that has a dispute is left for an answer of its own.
pub fn ready_among(waiting: [ListedCatch]) -> Sightings {
  Map.of(
    waiting.filter(it => it.disputes.is_empty()),
    it => (copy it.id, Sighting { report: it.report, logged_at: it.logged_at }),
  )
}

// Its methods take the fish that are `ready` on the screen now.
pub type Watch {
  // The fish as they were when the screen opened, or when the partner was last told to look again.
  looked_over: Sightings,
  has_lost_one: Bool = false,  // whether someone else has taken any of those off the list

  answered: Set<Text> = Set(),      // even if that seemed to fail, since it may have been saved
  on_their_way: Sightings = Map(),  // the fish whose answers the list doesn't show yet
}

pub fn Watch.new(ready: Sightings) -> Watch { Watch { looked_over: ready } }

// For a partner who has come back. They may have answered elsewhere for the fish that have left.
pub fn Watch.resumed(self, ready: Sightings) -> Watch {
  Watch(@looked_over.filter((id, _) => ready.has(id)))
}

// A fish that leaves is forgotten, so that it's news if it comes back.
pub fn Watch.follow(edit self, ready: Sightings) {
  if @looked_over.any((id, _) => not ready.has(id) and not @answered.has(id)) {
    @has_lost_one = true
  }

  @looked_over.retain((id, _) => ready.has(id))
  @answered.retain(id => ready.has(id))
  @on_their_way.retain((id, _) => ready.has(id))
}

pub fn Watch.note_answer(edit self, id: Str, ready: Sightings) {
  @answered.add(id)
  if ready.get(id) is some(fish) { @on_their_way[id] = fish }
}

pub fn Watch.note_failure(edit self, id: Str) { _ = @on_their_way.swap_remove(id) }

pub fn Watch.note_batch(edit self, batch: [ShownFish]) {
  for fish in batch { @answered.add(fish.id) }
}

pub fn Watch.note_warning(edit self, ready: Sightings) {
  (@looked_over, @has_lost_one) = (ready, false)
}

// The fish that a press would ask about.
pub fn Watch.batch(self, ready: Sightings) -> List<ShownFish> {
  ready
    .filter((id, fish) => @on_their_way.get(id) != fish)
    .map((id, fish) => ShownFish { id, report: fish.report })
}

pub fn Watch.needs_warning(self, ready: Sightings) -> Bool {
  @has_lost_one or @batch(ready).any(fish => @looked_over.get(fish.id) != ready.get(fish.id))
}
