// "Vouch for all", which has to know whether the partner has had the chance to look over the fish
// that it would take in. calls.deciding_on won't do for that: it takes whatever comes with the
// reply to a save for the person's own change, and it forgets a change after ten minutes.
import calls { Seen }
import router
import widgets/dialog
import widgets/toasts
import ../../src/batches { ShownFish }
import ../../src/logbook { ListedCatch }
import ../../src/rows { Report }
import ../../src/vouching
import ./catch_parts { Reply }

// The time of logging gives away a correction that's been undone.
pub data Sighting { report: Report, logged_at: Moment? }

// By the catch's id, in the inbox's order.
pub type Sightings = Map<Text, Sighting>

// A fish that has a dispute is left for an answer of its own.
pub fn ready_among(waiting: [ListedCatch]) -> Sightings {
  Map.of(
    waiting.filter(it => it.disputes.is_empty()),
    it => (copy it.id, Sighting { report: it.report, logged_at: it.logged_at }),
  )
}

data Visit {
  derby_id: Text = "",

  // The fish as they were when the screen opened, or when the partner was last told to look again.
  looked_over: Sightings = Map(),
  has_lost_one: Bool = false,   // whether someone else has taken any of those off the list
  answered: Set<Text> = Set(),  // even if that seemed to fail, since it may have been saved
}

// Back shows the list as it was, and starts the screen over if it then turns out to have changed.
// So this has to outlast the screen.
var visit = Visit {}

// Follows the fish that are ready on the Vouch screen. The screen sends all its answers through
// this, so that the partner's own aren't taken for someone else's changes.
//
// `ready_now` is a function because a plain argument lags until the next draw, and a refusal has to
// go by the list that came with it.
pub helper watch(derby_id: Text, ready_now: fn() -> Sightings) {
  var on_their_way: Sightings = Map()  // the fish whose answers the list doesn't show yet
  pub live ready = ready_now()

  // The fish that a press would ask about.
  pub live batch: List<ShownFish> = @ready
    .filter((id, fish) => @on_their_way.get(id) != fish)
    .map((id, fish) => ShownFish { id, report: fish.report })

  // A press is refused, once, if a fish in the batch has arrived or changed since the partner
  // looked the list over, or if someone else has taken one off it. The server refuses it too if a
  // fish has changed on the way. Either refusal tells them to look again.
  pub fn vouch_for_all(asked: List<ShownFish>) -> Size {
    has_news = @batch.any(fish => @visit.looked_over.get(fish.id) != @ready.get(fish.id))
    if has_news or @visit.has_lost_one {
      take_as_looked_over()
      fail calls.invalid(
        "That wasn't saved. This list has changed since you opened it, so none was vouched for. Look again first."
      )
    }

    for fish in asked { @visit.answered.add(fish.id) }

    // allow(unchecked-edit): the test above does the job of calls.deciding_on.
    await Server.batches.vouch(derby_id, Seen.of(asked)) catch refusal {
      if refusal.code == "changed_elsewhere" { take_as_looked_over() }
      fail refusal
    }
  }

  fn take_as_looked_over() {
    @visit.looked_over = @ready
    @visit.has_lost_one = false
  }

  pub fn answer_one(id: Text, reply: Reply) {
    @visit.answered.add(id)
    if @ready.get(id) is some(fish) { @on_their_way[id] = fish }
    await Server.vouching.answer(derby_id, id, reply.seen, reply.answer) catch failure {
      _ = @on_their_way.swap_remove(id)
      fail failure
    }
  }

  // Back carries on with the last visit. The partner may have answered elsewhere for the fish that
  // have left since, so those don't count as lost.
  task begin_the_visit {
    is_back = router.arrival is :back_forward and @visit.derby_id == derby_id
    looked_over = if is_back {
      @visit.looked_over.filter((id, _) => @ready.has(id))
    } else {
      @ready
    }

    @visit = Visit { derby_id, looked_over }
  }

  // A fish that leaves is forgotten, so that it's news if it comes back.
  task follow_the_list {
    restart on @ready

    if @visit.looked_over.any((id, _) => not @ready.has(id) and not @visit.answered.has(id)) {
      @visit.has_lost_one = true
    }

    @visit.looked_over.retain((id, _) => @ready.has(id))
    @visit.answered.retain(id => @ready.has(id))
    @on_their_way.retain((id, _) => @ready.has(id))
  }
}

// The button goes by the list, so that its number is that of the undisputed fish below it. A fish
// whose answer is on its way is still on that list, but isn't in the batch. So the question may be
// about fewer, and the button is disabled for as long as that leaves under two.
pub view VouchForAll(inbox: watch) {
  fn ask_and_vouch() {
    asked = inbox.batch
    if await dialog.confirm(
      "Vouch for all {asked.size} fish?",
      detail: "Your name is shown beside each.",
      accept: "Vouch for them",
    ) {
      count = await inbox.vouch_for_all(asked)
      toasts.show("You vouched for {count} fish.", kind: :success)
    }
  }

  if inbox.ready.size >= 2 {
    <button
      class="primary vouch-for-all"
      disabled={inbox.batch.size < 2}
      on.click={await ask_and_vouch()}
    >
      "Vouch for all {inbox.ready.size}"
    </button>
  }
}
