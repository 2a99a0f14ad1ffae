// The screens where an angler logs a catch, or corrects one.
import drafts
import editing { Draft }
import router
import text_search
import widgets/combobox { Option }
import ../../share/bag { Fish, Points }
import ../../share/scoring { points_text }
import ../../src/anglers
import ../../src/catches
import ../../src/derbies { DerbyPage }
import ../../src/logbook
import ../../src/rows { Report }
import ./board { Board }
import ./catch_parts { TeammateNotice }
import ./derby_layout { DerbyLayout }
import ./fish_art { FishArt }
import ./layout { Field }

view LogScreen(derby_id: Text) at "/derbies/{derby_id}/log" in DerbyLayout {
  live derby = await Server.derbies.one(derby_id)
  live usual_partner = await Server.logbook.last_partner(derby_id)
  live best = await Server.anglers.my_bag(derby_id)
  var opened = Clock.now().round_down(1m)  // A field for a time has no seconds.
  var draft = Draft<Report>.blank().preset((edit new) => {
    if @derby.phase is :fishing { new.caught_at.set(@opened) }
    new.partner_id.set(@usual_partner)
  })

  <form
    class="card catch-form"
    edits={edit @draft}
    key={derby_id}
    on.submit={
      id = await Server.catches.log(derby_id, form)
      router.replace("/derbies/{derby_id}/catches/{id}")
    }
  >
    <h2>"What did you catch?"</h2>
    <drafts.Autosave name="catch"/>
    <ReportFields draft={edit @draft} derby={@derby} best={@best}/>
    <footer>
      <button
        type="button"
        on.click={
          form.reset()
          router.push("/derbies/{derby_id}")
        }
      >
        "Cancel"
      </button>
      <button class="primary">"Log it"</button>
    </footer>
  </form>
}

view CorrectScreen(
  derby_id: Text,
  id: Text,
) at "/derbies/{derby_id}/catches/{id}/correct" in DerbyLayout {
  live derby = await Server.derbies.one(derby_id)
  live shown = await Server.logbook.one(derby_id, id)
  var draft = Draft.of(@shown.listed.report)

  <form
    class="card catch-form"
    edits={edit @draft}
    key={id}
    on.submit={
      await Server.catches.correct(derby_id, id, form)
      router.return_to("/derbies/{derby_id}/catches/{id}")
    }
  >
    <h2>"Edit this catch"</h2>
    <drafts.Autosave name="correction"/>
    if @shown.listed.status is :in_bag | :spare {
      <p class="alert warning">
        "Any change cancels the vouching. The fish won't count until it's vouched for again."
      </p>
    }
    <ReportFields draft={edit @draft} derby={@derby}/>
    <footer>
      <button
        type="button"
        on.click={
          form.reset()
          router.return_to("/derbies/{derby_id}/catches/{id}")
        }
      >
        "Cancel"
      </button>
      <button class="primary">"Save"</button>
    </footer>
  </form>
}

// With the angler's `best` bag, it also says what the fish would add to that.
view ReportFields(edit draft: Draft<Report>, derby: DerbyPage, best: List<Fish>? = none) {
  live ruler = derby.details.ruler

  <fieldset class="fish-picker" name="species">
    <legend>"Species"</legend>
    for listed in derby.species {
      <label>
        <input type="radio" name="species" value={listed.id} checked={edit @draft.species_id}/>
        <FishArt shape={listed.details.shape}/>
        {listed.details.name}
      </label>
    }
  </fieldset>
  <div class="pair">
    <Field
      label="Length ({@ruler.unit})"
      class="length-field"
      inputmode="decimal"
      autocomplete="off"
      value={edit @draft.length}
      required
    />
    <Preview draft={@draft} derby={derby} best={best}/>
  </div>
  <div class="pair">
    <PartnerField partner_id={edit @draft.partner_id} derby={derby}/>
    <Field label="Caught at" type="datetime-local" value={edit @draft.caught_at} required/>
  </div>
  <TeammateNotice derby={derby} angler_id={derby.my_id} partner_id={@draft.partner_id.value()}/>
}

view Preview(draft: Draft<Report>, derby: DerbyPage, best: List<Fish>?) {
  live chosen = derby.species.first_where(it => it.id == draft.species_id.text())

  <div class="preview">
    if @chosen is some(listed) {
      <Board species={listed.details} length={draft.length.value()}/>
      if draft.length.value() is some(length) {
        <output>
          match scoring.score(listed.details.sizes, length) {
            some(points) => "Scores {points_text(points)}{effect(best, listed.id, points)}"
            none => "Under the minimum, so it won't count"
          }
        </output>
      }
    }
  </div>
}

fn effect(best: List<Fish>?, species_id: Str, points: Points) -> Text {
  gain = scoring.gain(best else return "", species_id, points)
  if gain == 0 { ", but won't raise your total" } else { ", and would add {points_text(gain)}" }
}

view PartnerField(edit partner_id: Draft<Text?>, derby: DerbyPage) {
  var search = ""
  live others = derby.anglers
    .filter(it => it.id != derby.my_id)
    .map(it => Option { value: it.id, label: it.name })

  // The list of options stays outside the label, so that its names aren't read as part of that.
  <div class="partner-field">
    <label for="partner">"Boat partner"</label>
    <combobox.SelectField
      id="partner"
      value={edit @partner_id}
      options={@others.filter(it => text_search.contains(it.label, @search))}
      saved={@others.first_where(it => it.value == @partner_id.text())}
      placeholder="Who saw it measured?"
      no_options="Nobody by that name has entered"
      on.search={@search = value}
    />
  </div>
}
