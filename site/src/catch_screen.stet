// One catch, with why it does or doesn't count, and whatever the viewer may do about it.
import calls
import locale
import router
import widgets/dialog
import ../../share/scoring { points_text }
import ../../src/catches
import ../../src/derbies
import ../../src/logbook { ListedCatch }
import ../../src/notes
import ../../src/rows { Phase }
import ../../src/rulings
import ../../src/vouching
import ./board { Board }
import ./catch_parts {
  AnswerButtons, describe, Disputes, Marks, needs_dispute_mark, StatusBadge, TeammateNotice,
}
import ./derby_layout { DerbyLayout }
import ./layout { Field }
import ./private_note { PrivateNote }

view CatchScreen(derby_id: Text, id: Text) at "/derbies/{derby_id}/catches/{id}" in DerbyLayout {
  live derby = await Server.derbies.one(derby_id)
  live shown = await Server.logbook.one(derby_id, id)
  live note = await Server.notes.mine(derby_id, id)
  live listed = @shown.listed
  live ruler = @derby.details.ruler

  <article class="card catch">
    <Board species={@listed.species} length={@listed.report.length}/>
    <div class="stack">
      <div class="row">
        <h2>{describe(@listed, @ruler)}</h2><StatusBadge status={@listed.status}/>
      </div>
      <Marks
        derby={@derby}
        logged_at={@listed.logged_at}
        was_disputed={needs_dispute_mark(@listed)}
      />
      <p class="verdict">{verdict(@listed, @derby.phase)}</p>
      <TeammateNotice
        derby={@derby}
        angler_id={@listed.angler.id}
        partner_id={@listed.report.partner_id}
      />
      <Disputes listed={@listed} ruler={@ruler}/>
      <dl class="particulars">
        <div><dt>"Angler"</dt><dd>{@listed.angler.name}</dd></div>
        <div><dt>"Boat partner"</dt><dd>{@listed.partner?.name else "Not named"}</dd></div>
        <div><dt>"Caught"</dt><dd>{locale.date_time(@listed.report.caught_at)}</dd></div>
        if @listed.logged_at is some(logged_at) {
          <div class="logged"><dt>"Logged"</dt><dd>{locale.date_time(logged_at)}</dd></div>
        }
        if @listed.points is some(points) {
          <div><dt>"Points"</dt><dd>{points_text(points)}</dd></div>
        }
      </dl>
      <div class="row">
        if @shown.may_answer {
          <AnswerButtons
            listed={@listed}
            ruler={@ruler}
            on.reply={await Server.vouching.answer(derby_id, id, value.seen, value.answer)}
          />
        }
        if @shown.may_change {
          <a class="button" href="/derbies/{derby_id}/catches/{id}/correct">
            if @listed.status is :needs_partner { "Name a partner" } else { "Edit" }
          </a>
        }
        if @shown.may_delete { <DeleteButton derby_id={derby_id} listed={@listed}/> }
        if @shown.may_rule { <RulingButton derby_id={derby_id} listed={@listed}/> }
      </div>
    </div>
  </article>
  if @note is some(own) { <PrivateNote derby_id={derby_id} id={id} note={own}/> }
}

fn verdict(listed: ListedCatch, phase: Phase) -> Text {
  if phase is :final and listed.status is :waiting | :needs_partner | :disputed {
    return "It wasn't vouched for when the results were made final, so it doesn't count."
  }

  partner = listed.partner?.name else "a partner"
  prospect: Text = match listed.would_add {
    some(0) | none => "It wouldn't raise the total."
    some(points) => "It would add {points_text(points)} to the total."
  }

  match listed.status {
    :in_bag => "{partner} vouched for it, and it's in the bag."
    :spare => "{partner} vouched for it, but the bag has no room for it."
    :waiting => "It counts once {partner} vouches for it. {prospect}"
    :needs_partner => "It needs a boat partner to vouch for it. {prospect}"
    :disputed => "{partner} disputes the measurement. Correcting it asks them again."
    :undersized => "It's under the minimum length, so it doesn't count."
    :disqualified =>
      "{listed.ruling?.organizer else ""} disqualified it: {listed.ruling?.reason else ""}"
  }
}

view DeleteButton(derby_id: Str, listed: ListedCatch) {
  live decision = calls.deciding_on(listed.report)

  <button
    class="ghost"
    on.click={
      if await dialog.confirm("Delete this catch?", accept: "Delete it", is_destructive: true) {
        await Server.catches.delete(derby_id, listed.id, @decision.seen)
        router.replace("/derbies/{derby_id}")
      }
    }
  >
    "Delete"
  </button>
}

view RulingButton(derby_id: Str, listed: ListedCatch) {
  live on_report = calls.deciding_on(listed.report)
  live on_reason = calls.deciding_on(Text(listed.ruling?.reason else ""))
  var is_asking = false

  if listed.ruling is none {
    <button class="ghost" on.click={@is_asking = true}>"Disqualify"</button>
  } else {
    <button on.click={await Server.rulings.reinstate(derby_id, listed.id, @on_reason.seen)}>
      "Reinstate"
    </button>
  }
  if @is_asking {
    <dialog.Dialog aria-label="Disqualify this fish" on.close={@is_asking = false}>
      <form
        on.submit={
          await Server.rulings.disqualify(derby_id, listed.id, @on_report.seen, form)
          @is_asking = false
        }
      >
        <h2>"Disqualify this fish?"</h2>
        <p>"It stops counting at once. Everyone will see your name and your reason."</p>
        <Field label="Reason" name="reason" required autofocus/>
        <footer>
          <button type="button" on.click={@is_asking = false}>"Cancel"</button>
          <button class="danger">"Disqualify it"</button>
        </footer>
      </form>
    </dialog.Dialog>
  }
}
