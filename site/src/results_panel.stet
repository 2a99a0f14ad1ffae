// Where an organizer makes the results final, or reopens the derby.
import calls
import router
import widgets/dialog
import ../../src/derbies { DerbyPage }
import ../../src/results { Tally }

pub view ResultsPanel(derby: DerbyPage) {
  live tally = Server.results.tally(derby.id)

  <div class="card stack">
    <h2>"Results"</h2>
    match derby.phase {
      :upcoming | :fishing => <p class="muted">
        "You can make the results final once fishing has ended."
      </p>
      :weigh_in => if @tally is some(loaded) { <Finalizing derby_id={derby.id} tally={loaded}/> }
      :final => <Reopening derby_id={derby.id}/>
    }
  </div>
}

view Finalizing(derby_id: Str, tally: Tally) {
  live decision = calls.deciding_on(tally)
  live waiting: Text = match tally.waiting {
    0 => "No fish is waiting for a vouch."
    else => "{tally.waiting.with_noun("fish is", "fish are")} still waiting for a vouch, and wouldn't count."
  }

  live warning: Text = match tally.late {
    0 => @waiting
    else => "{@waiting} {tally.late.with_noun("fish in a bag was", "fish in bags were")} logged after fishing ended."
  }

  <p>
    "Fishing has ended, but anglers can log and vouch until you make the results final. {@warning}"
  </p>
  <div class="row">
    <button
      class="primary"
      on.click={
        if await dialog.confirm(
          "Make the results final?",
          detail: @warning,
          accept: "Make them final",
        ) {
          await Server.results.finalize(derby_id, @decision.seen)
          router.push("/derbies/{derby_id}")
        }
      }
    >
      "Make the results final"
    </button>
  </div>
}

view Reopening(derby_id: Str) {
  <p>
    "The results are final. To change anything, you have to reopen the derby, and the standings will say so for good."
  </p>
  <div class="row">
    <button
      on.click={
        if await dialog.confirm("Reopen this derby?", accept: "Reopen it") {
          await Server.results.reopen(derby_id)
        }
      }
    >
      "Reopen the derby"
    </button>
  </div>
}
