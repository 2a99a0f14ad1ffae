// The fish that are waiting for the viewer's word as boat partner.
import calls
import icons { Icon }
import locale
import widgets/dialog
import widgets/toasts
import ../../src/batches { ShownFish }
import ../../src/derbies { DerbyPage }
import ../../src/logbook { ListedCatch }
import ../../src/vouching
import ./board { Board }
import ./catch_parts { AnswerButtons, describe, Disputes, Marks, needs_dispute_mark }
import ./derby_layout { DerbyLayout }

view VouchScreen(derby_id: Text) at "/derbies/{derby_id}/vouch" in DerbyLayout {
  live derby = await Server.derbies.one(derby_id)
  live waiting = await Server.vouching.inbox(derby_id)

  if @waiting.is_empty() {
    <div class="empty">
      <Icon name={icons.check_check}/>
      <h2>"Nothing is waiting for you"</h2>
      <p>"When someone names you as their boat partner, their fish shows up here."</p>
    </div>
  } else {
    <hgroup>
      <h2>"Waiting for your word"</h2>
      <p>"Vouch for a fish only if you saw it measured. Your name is shown beside it."</p>
    </hgroup>
    <VouchForAll derby_id={derby_id} waiting={@waiting}/>
    <ul class="requests">
      for listed in @waiting { <Request derby={@derby} listed={listed}/> }
    </ul>
  }
}

// A fish that has a dispute is left for an answer of its own.
view VouchForAll(derby_id: Str, waiting: List<ListedCatch>) {
  live batch = waiting
    .filter(listed => listed.disputes.is_empty())
    .map(listed => ShownFish { id: listed.id, report: listed.report })
  live decision = calls.deciding_on(@batch)

  fn ask_and_vouch() {
    if await dialog.confirm(
      "Vouch for all {@batch.size} fish?",
      detail: "Your name is shown beside each.",
      accept: "Vouch for them",
    ) {
      count = await Server.batches.vouch(derby_id, @decision.seen)
      toasts.show("You vouched for {count} fish.", kind: :success)
    }
  }

  if @batch.size >= 2 {
    <button class="primary vouch-for-all" on.click={await ask_and_vouch()}>
      "Vouch for all {@batch.size}"
    </button>
  }
}

view Request(derby: DerbyPage, listed: ListedCatch) {
  <li class="card">
    <Board species={listed.species} length={listed.report.length}/>
    <h3>
      <a href="/derbies/{derby.id}/catches/{listed.id}">{describe(listed, derby.details.ruler)}</a>
    </h3>
    <p class="muted">"{listed.angler.name}, {locale.date_time(listed.report.caught_at)}"</p>
    <Marks derby={derby} logged_at={listed.logged_at} was_disputed={needs_dispute_mark(listed)}/>
    <Disputes listed={listed} ruler={derby.details.ruler}/>
    <div class="row">
      <AnswerButtons derby_id={derby.id} listed={listed} ruler={derby.details.ruler}/>
    </div>
  </li>
}
