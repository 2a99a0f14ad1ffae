// A derby's species and its rules. Organizers change the list here.
import calls
import editing { Draft }
import icons { Icon }
import widgets/dialog
import ../../share/lengths { Ruler }
import ../../src/derbies { DerbyPage, ListedSpecies }
import ../../src/rows { Shape, SpeciesDetails }
import ../../src/species
import ./derby_layout { DerbyLayout }
import ./fish_art { FishArt }
import ./layout { Field }

view SpeciesScreen(derby_id: Text) at "/derbies/{derby_id}/species" in DerbyLayout {
  live derby = await Server.derbies.one(derby_id)
  live may_change = @derby.may_organize and @derby.phase is not :final
  var is_adding = false

  <header>
    <h2>"What counts here"</h2>
    if @may_change {
      <button on.click={@is_adding = true}><Icon name={icons.plus}/>"Add a species"</button>
    }
  </header>
  if @derby.species.is_empty() {
    <div class="empty">
      <h3>"No species yet"</h3>
      <p>"An organizer lists the local species, with a minimum and a trophy length for each."</p>
    </div>
  }
  <ul class="tiles">
    for listed in @derby.species {
      <SpeciesCard derby={@derby} listed={listed} may_change={@may_change}/>
    }
  </ul>
  if @is_adding {
    <NewSpeciesDialog derby={@derby} on.close={@is_adding = false}/>
  }
  <HowItWorks derby={@derby}/>
}

view SpeciesCard(derby: DerbyPage, listed: ListedSpecies, may_change: Bool) {
  live name = listed.details.name
  live decision = calls.deciding_on(listed)
  var is_editing = false

  <li class="card species-card">
    <FishArt shape={listed.details.shape}/>
    <h3>{@name}</h3>
    <dl>
      <div>
        <dt>"Minimum"</dt><dd>{derby.details.ruler.format(listed.details.sizes.minimum)}</dd>
      </div>
      <div><dt>"Trophy"</dt><dd>{derby.details.ruler.format(listed.details.sizes.trophy)}</dd></div>
    </dl>
    if may_change {
      <div class="row">
        <button class="small" aria-label="Edit {@name}" on.click={@is_editing = true}>
          "Edit"
        </button>
        <button
          class="small ghost"
          aria-label="Remove {@name}"
          on.click={
            if await dialog.confirm("Remove {@name}?", accept: "Remove it", is_destructive: true) {
              await Server.species.remove(derby.id, @decision.seen)
            }
          }
        >
          "Remove"
        </button>
      </div>
    }
    if @is_editing {
      <EditSpeciesDialog derby={derby} listed={listed} on.close={@is_editing = false}/>
    }
  </li>
}

view NewSpeciesDialog(derby: DerbyPage, on.close) {
  var draft = Draft<SpeciesDetails>.blank()

  <dialog.Dialog aria-label="New species" on.close={on.close()}>
    <form
      edits={edit @draft}
      key={derby.id}
      on.submit={
        await Server.species.add(derby.id, form)
        on.close()
      }
    >
      <h2>"New species"</h2>
      <SpeciesFields draft={edit @draft} ruler={derby.details.ruler}/>
      <footer>
        <button type="button" on.click={on.close()}>"Cancel"</button>
        <button class="primary">"Add to the list"</button>
      </footer>
    </form>
  </dialog.Dialog>
}

view EditSpeciesDialog(derby: DerbyPage, listed: ListedSpecies, on.close) {
  var draft = Draft.of(listed.details)

  <dialog.Dialog aria-label="Edit species" on.close={on.close()}>
    <form
      edits={edit @draft}
      key={listed.id}
      on.submit={
        await Server.species.update(derby.id, listed.id, form)
        on.close()
      }
    >
      <h2>"Edit species"</h2>
      <SpeciesFields draft={edit @draft} ruler={derby.details.ruler}/>
      if derby.phase is not :upcoming {
        <p class="alert warning">
          "Fishing has begun. New lengths will score everyone's fish again."
        </p>
      }
      <footer>
        <button type="button" on.click={on.close()}>"Cancel"</button>
        <button class="primary">"Save"</button>
      </footer>
    </form>
  </dialog.Dialog>
}

view SpeciesFields(edit draft: Draft<SpeciesDetails>, ruler: Ruler) {
  <Field label="Name" value={edit @draft.name} placeholder="Smallmouth bass" required autofocus/>
  <div class="pair">
    <Field
      label="Minimum ({ruler.unit})"
      inputmode="decimal"
      value={edit @draft.sizes.minimum}
      required
    />
    <Field
      label="Trophy ({ruler.unit})"
      inputmode="decimal"
      value={edit @draft.sizes.trophy}
      required
    />
  </div>
  <fieldset class="fish-picker">
    <legend>"Looks most like"</legend>
    for shape in Shape.all {
      <label>
        <input type="radio" name="shape" value={shape.name} checked={edit @draft.shape}/>
        <FishArt shape={shape}/>
        {shape.name}
      </label>
    }
  </fieldset>
}

view HowItWorks(derby: DerbyPage) {
  <div class="columns">
    <section>
      <h2>"How it's scored"</h2>
      <ol class="steps">
        <li>
          "Measure in steps of {derby.details.ruler.step_text()}, and let the fish go. One that's under the minimum never counts."
        </li>
        <li>
          "Log it, and have your boat partner vouch for it. If you change it, they have to vouch again."
        </li>
        <li>
          "It scores its share of trophy length. A trophy is 100 points, and a bigger fish is more."
        </li>
        <li>
          "Your best five count, with at most two of one species. Another catch can never lower your total."
        </li>
      </ol>
    </section>
    if not derby.details.about.is_blank() {
      <section><h2>"From the organizers"</h2><p class="prose">{derby.details.about}</p></section>
    }
  </div>
}
