// The fish that are waiting for the viewer's word as boat partner.
import calls { Seen }
import icons { Icon }
import locale
import router
import widgets/dialog
import widgets/toasts
import ../../src/batches { ShownFish }
import ../../src/derbies { DerbyPage }
import ../../src/logbook { ListedCatch }
import ../../src/vouching
import ./batch_watch { Watch }
import ./board { Board }
import ./catch_parts { AnswerButtons, describe, Disputes, Marks, needs_dispute_mark }
import ./derby_layout { DerbyLayout }

// Back shows the list as it was, and starts the screen over if it then turns out to have changed.
// So these have to outlast the screen.
var watch = Watch(Map())
var watched_derby_id = ""

view VouchScreen(derby_id: Text) at "/derbies/{derby_id}/vouch" in DerbyLayout {
  live derby = await Server.derbies.one(derby_id)
  live waiting = await Server.vouching.inbox(derby_id)
  live ready = batch_watch.ready_among(@waiting)
  live batch = @watch.batch(@ready)

  task begin_watching {
    is_back = router.arrival is :back_forward and @watched_derby_id == derby_id
    @watch = if is_back { @watch.resumed(@ready) } else { Watch(@ready) }
    @watched_derby_id = derby_id
  }

  task follow_the_list {
    restart on @ready

    @watch.follow(@ready)
  }

  fn ask_and_vouch() {
    asked = @batch
    if await dialog.confirm(
      "Vouch for all {asked.size} fish?",
      detail: "Your name is shown beside each.",
      accept: "Vouch for them",
    ) {
      count = await vouch(asked)
      toasts.show("You vouched for {count} fish.", kind: :success)
    }
  }

  fn vouch(asked: List<ShownFish>) -> Size {
    if @watch.needs_warning(@ready) {
      @watch.note_warning(@ready)
      fail calls.invalid(
        "That wasn't saved. This list has changed since you opened it, so none was vouched for. Look again first."
      )
    }

    @watch.note_batch(asked)

    // allow(unchecked-edit): the watch does the job of calls.deciding_on.
    await Server.batches.vouch(derby_id, Seen.of(asked)) catch refusal {
      if refusal.code == "changed_elsewhere" { @watch.note_warning(@ready) }
      fail refusal
    }
  }

  if @waiting.is_empty() {
    <div class="empty">
      <Icon name={icons.check_check}/>
      <h2>"Nothing is waiting for you"</h2>
      <p>"When someone names you as their boat partner, their fish shows up here."</p>
    </div>
  } else {
    <hgroup>
      <h2>"Waiting for your word"</h2>
      <p>"Vouch for a fish only if you saw it measured. Your name is shown beside it."</p>
    </hgroup>
    if @ready.size >= 2 {
      <button
        class="primary vouch-for-all"
        disabled={@batch.size < 2}
        on.click={await ask_and_vouch()}
      >
        "Vouch for all {@ready.size}"
      </button>
    }
    <ul class="requests">
      for listed in @waiting {
        <Request
          derby={@derby}
          listed={listed}
          on.send={@watch.note_answer(listed.id, @ready)}
          on.failure={@watch.note_failure(listed.id)}
        />
      }
    </ul>
  }
}

view Request(derby: DerbyPage, listed: ListedCatch, on.send, on.failure) {
  <li class="card">
    <Board species={listed.species} length={listed.report.length}/>
    <h3>
      <a href="/derbies/{derby.id}/catches/{listed.id}">{describe(listed, derby.details.ruler)}</a>
    </h3>
    <p class="muted">"{listed.angler.name}, {locale.date_time(listed.report.caught_at)}"</p>
    <Marks derby={derby} logged_at={listed.logged_at} was_disputed={needs_dispute_mark(listed)}/>
    <Disputes listed={listed} ruler={derby.details.ruler}/>
    <div class="row">
      <AnswerButtons
        derby_id={derby.id}
        listed={listed}
        ruler={derby.details.ruler}
        on.send={on.send()}
        on.failure={on.failure()}
      />
    </div>
  </li>
}
