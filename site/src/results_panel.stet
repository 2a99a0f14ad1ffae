// Where an organizer makes the results final, or reopens the derby.
import calls { Seen }
import locale
import router
import widgets/dialog
import ../../share/scoring { points_text }
import ../../src/derbies { DerbyPage }
import ../../src/results { Tally, Winner }

pub view ResultsPanel(derby: DerbyPage) {
  live tally = Server.results.tally(derby.id)

  <div class="card stack">
    <h2>"Results"</h2>
    match derby.phase {
      :upcoming | :fishing => <p class="muted">
        "You can make the results final once fishing has ended."
      </p>
      :weigh_in => if @tally is some(loaded) { <Finalizing derby_id={derby.id} tally={loaded}/> }
      :final => <Reopening derby_id={derby.id}/>
    }
  </div>
}

view Finalizing(derby_id: Str, tally: Tally) {
  live decision = calls.deciding_on(tally)

  <p>
    "Fishing has ended, but anglers can log and vouch until you make the results final. {warning(tally)}"
  </p>
  <div class="row">
    <button class="primary" on.click={await ask_and_finalize(derby_id, @decision.seen)}>
      "Make the results final"
    </button>
  </div>
}

// The question is written from the tally that's sent, so the server checks just what it said.
fn ask_and_finalize(derby_id: Str, seen: Seen<Tally>) {
  if await dialog.confirm(
    "Make the results final?",
    detail: question(seen.value),
    accept: "Make them final",
  ) {
    await Server.results.finalize(derby_id, seen)
    router.push("/derbies/{derby_id}")
  }
}

fn question(tally: Tally) -> Text {
  anglers = who_would_win(tally.winners) else return "Nobody has scored. {warning(tally)}"
  if tally.team_totals.is_empty() { return "{anglers} {warning(tally)}" }
  teams = who_would_win(tally.winning_teams).map(it => "Of the teams, {it}")
  "{anglers} {teams else "No team has scored."} {warning(tally)}"
}

fn who_would_win(winners: [Winner]) -> Text? {
  first = try winners.first()
  names = locale.list(winners.map(it => copy it.name))
  verb = if winners.size == 1 { "win" } else { "share the win" }
  "{names} would {verb}, with {points_text(first.total)} points."
}

fn warning(tally: Tally) -> Text {
  waiting: Text = match tally.waiting {
    0 => "No fish is waiting for a vouch."
    else => "{tally.waiting.with_noun("fish is", "fish are")} still waiting for a vouch, and wouldn't count."
  }

  match tally.late {
    0 => waiting
    else => "{waiting} {tally.late.with_noun("fish in a bag was", "fish in bags were")} logged after fishing ended."
  }
}

view Reopening(derby_id: Str) {
  <p>
    "The results are final. To change anything, you have to reopen the derby, and the standings will say so for good."
  </p>
  <div class="row">
    <button
      on.click={
        if await dialog.confirm("Reopen this derby?", accept: "Reopen it") {
          await Server.results.reopen(derby_id)
        }
      }
    >
      "Reopen the derby"
    </button>
  </div>
}
