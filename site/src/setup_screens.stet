// Where organizers create a derby.
import editing { Draft }
import router
import ../../share/lengths { Ruler }
import ../../src/rows { DerbyDetails }
import ../../src/setup
import ./layout { Field, Shell }

view NewDerbyScreen() at "/new-derby" in Shell {
  var draft = Draft<DerbyDetails>.blank()

  <title>"New derby"</title>
  <h1>"New derby"</h1>
  <form
    class="card form-card"
    edits={edit @draft}
    key={1}
    on.submit={
      id = await Server.setup.create(form)
      router.push("/derbies/{id}/species")
    }
  >
    <DerbyFields details={edit @draft}/>
    <footer>
      <button class="primary">"Create derby"</button>
      <button type="button" on.click={router.push("/")}>"Cancel"</button>
    </footer>
  </form>
}

view DerbyFields(edit details: Draft<DerbyDetails>) {
  <div class="pair">
    <Field label="Name" value={edit @details.name} placeholder="Spring Mixed Bag" required/>
    <Field label="Water" value={edit @details.water} placeholder="Loon Lake" required/>
  </div>
  <div class="pair">
    <Field label="Lines in" type="datetime-local" value={edit @details.starts} required/>
    <Field label="Lines out" type="datetime-local" value={edit @details.ends} required/>
  </div>
  <label>
    "Ruler"
    <select value={edit @details.ruler}>
      for ruler in Ruler.all { <option value={ruler.name}>{ruler.label}</option> }
    </select>
  </label>
  <label>
    "Notes for anglers"
    <textarea
      value={edit @details.about}
      placeholder="Boundaries, how to measure, prizes…"
    ></textarea>
  </label>
}
