// The fish that are waiting for the viewer's word as boat partner.
import icons { Icon }
import locale
import ../../src/derbies { DerbyPage }
import ../../src/logbook { ListedCatch }
import ../../src/vouching
import ./batch_watch { VouchForAll, watch }
import ./board { Board }
import ./catch_parts { AnswerButtons, describe, Disputes, Marks, needs_dispute_mark }
import ./derby_layout { DerbyLayout }

view VouchScreen(derby_id: Text) at "/derbies/{derby_id}/vouch" in DerbyLayout {
  live derby = await Server.derbies.one(derby_id)
  live waiting = await Server.vouching.inbox(derby_id)
  live inbox = watch(derby_id, () => batch_watch.ready_among(@waiting))

  if @waiting.is_empty() {
    <div class="empty">
      <Icon name={icons.check_check}/>
      <h2>"Nothing is waiting for you"</h2>
      <p>"When someone names you as their boat partner, their fish shows up here."</p>
    </div>
  } else {
    <hgroup>
      <h2>"Waiting for your word"</h2>
      <p>"Vouch for a fish only if you saw it measured. Your name is shown beside it."</p>
    </hgroup>
    <VouchForAll inbox={@inbox}/>
    <ul class="requests">
      for listed in @waiting {
        <Request derby={@derby} listed={listed} inbox={@inbox}/>
      }
    </ul>
  }
}

view Request(derby: DerbyPage, listed: ListedCatch, inbox: watch) {
  <li class="card">
    <Board species={listed.species} length={listed.report.length}/>
    <h3>
      <a href="/derbies/{derby.id}/catches/{listed.id}">{describe(listed, derby.details.ruler)}</a>
    </h3>
    <p class="muted">"{listed.angler.name}, {locale.date_time(listed.report.caught_at)}"</p>
    <Marks derby={derby} logged_at={listed.logged_at} was_disputed={needs_dispute_mark(listed)}/>
    <Disputes listed={listed} ruler={derby.details.ruler}/>
    <div class="row">
      <AnswerButtons
        listed={listed}
        ruler={derby.details.ruler}
        on.reply={await inbox.answer_one(listed.id, value)}
      />
    </div>
  </li>
}
