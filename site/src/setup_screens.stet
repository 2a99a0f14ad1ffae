// Where organizers create a derby and manage it.
import avatar { Avatar }
import calls
import editing { Draft }
import router
import widgets/dialog
import widgets/toasts
import ../../share/lengths { Ruler }
import ../../src/derbies { DerbyPage }
import ../../src/entries
import ../../src/rows { DerbyDetails }
import ../../src/setup
import ./derby_layout { DerbyLayout }
import ./layout { Field, Shell }
import ./results_panel { ResultsPanel }
import ./teams_panel { TeamsPanel }

view NewDerbyScreen() at "/new-derby" in Shell {
  var draft = Draft<DerbyDetails>.blank()

  <title>"New derby"</title>
  <h1>"New derby"</h1>
  <form
    class="card form-card"
    edits={edit @draft}
    key={1}
    on.submit={
      id = await Server.setup.create(form)
      router.push("/derbies/{id}/species")
    }
  >
    <DerbyFields details={edit @draft}/>
    <footer>
      <button type="button" on.click={router.push("/")}>"Cancel"</button>
      <button class="primary">"Create derby"</button>
    </footer>
  </form>
}

view ManageScreen(derby_id: Text) at "/derbies/{derby_id}/manage" in DerbyLayout {
  live derby = await Server.derbies.one(derby_id)

  if not @derby.may_organize {
    <p class="empty">"Only organizers can manage a derby."</p>
  } else {
    <ResultsPanel derby={@derby}/>
    if @derby.phase is not :final {
      <TeamsPanel derby={@derby}/>
      <div class="columns">
        <DetailsEditor derby={@derby}/>
        <Entrants derby={@derby}/>
      </div>
    }
  }
}

view DetailsEditor(derby: DerbyPage) {
  var draft = Draft.of(derby.details)
  live decision = calls.deciding_on(derby.details)

  <section>
    <h2>"Details"</h2>
    <form
      edits={edit @draft}
      key={derby.id}
      on.submit={
        await Server.setup.update(derby.id, form)
        toasts.show("The details are saved.", kind: :success)
      }
    >
      <DerbyFields details={edit @draft}/>
      <footer>
        <button
          type="button"
          class="ghost"
          on.click={
            if await dialog.confirm(
              "Delete {derby.details.name}?",
              accept: "Delete it",
              is_destructive: true,
            ) {
              await Server.setup.delete(derby.id, @decision.seen)
              router.push("/")
            }
          }
        >
          "Delete derby"
        </button>
        <button>"Save details"</button>
      </footer>
    </form>
  </section>
}

view Entrants(derby: DerbyPage) {
  <section>
    <h2>"Anglers"</h2>
    if derby.anglers.is_empty() {
      <p class="muted">
        "Nobody has entered. Send your anglers the derby's address, and they can join from there."
      </p>
    }
    <ul class="list entrants">
      for angler in derby.anglers {
        <li>
          <Avatar name={angler.name}/>
          <div>{angler.name}</div>
          <button
            class="small ghost"
            aria-label="Remove {angler.name}"
            on.click={await Server.entries.withdraw(derby.id, angler.id)}
          >
            "Remove"
          </button>
        </li>
      }
    </ul>
  </section>
}

view DerbyFields(edit details: Draft<DerbyDetails>) {
  <div class="pair">
    <Field label="Name" value={edit @details.name} placeholder="Spring Mixed Bag" required/>
    <Field label="Water" value={edit @details.water} placeholder="Loon Lake" required/>
  </div>
  <div class="pair">
    <Field label="Lines in" type="datetime-local" value={edit @details.starts} required/>
    <Field label="Lines out" type="datetime-local" value={edit @details.ends} required/>
  </div>
  <label>
    "Ruler"
    <select value={edit @details.ruler}>
      for ruler in Ruler.all { <option value={ruler.name}>{ruler.label}</option> }
    </select>
  </label>
  <label>
    "Notes for anglers"
    <textarea
      value={edit @details.about}
      placeholder="Boundaries, how to measure, prizes…"
    ></textarea>
  </label>
}
