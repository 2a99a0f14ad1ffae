// An angler's bag, what would raise it, and all their catches.
import router
import widgets/dialog
import ../../share/bag { bag_limit }
import ../../share/lengths { Length }
import ../../share/scoring { points_text, Sizes }
import ../../src/anglers { AnglerPage, Target }
import ../../src/derbies { DerbyPage }
import ../../src/entries
import ../../src/standings { KeptFish }
import ../../src/team_targets { TeamTargets }
import ./board { Board }
import ./catch_parts { CatchRow, Marks }
import ./derby_layout { DerbyLayout }

view BagScreen(
  derby_id: Text,
  angler_id: Text,
) at "/derbies/{derby_id}/anglers/{angler_id}" in DerbyLayout {
  live derby = await Server.derbies.one(derby_id)
  live shown = await Server.anglers.one(derby_id, angler_id)
  live for_team = await Server.team_targets.of(derby_id, angler_id)
  live is_mine = angler_id == @derby.my_id
  live whose: Text = if @is_mine { "Your" } else { "{@shown.standing.angler.name}'s" }

  <header class="bag-header"><h2>"{@whose} bag"</h2><Figures shown={@shown}/></header>
  <ol class="bag">
    for fish in @shown.standing.bag { <KeptCard derby={@derby} fish={fish}/> }
    for slot in @shown.standing.bag.size..bag_limit { <li class="open">"Open"</li> }
  </ol>
  if @derby.phase is not :final and not @shown.targets.is_empty() {
    <hgroup>
      <h2>"What would raise it"</h2>
      <p>
        "The shortest fish of each kind that would add to the total, once it's vouched for."
        if @for_team is not none and not @derby.teammates_may_vouch {
          " To count for the team, it needs a partner who isn't a teammate."
        }
      </p>
    </hgroup>
    <ul class="tiles targets">
      for target in @shown.targets {
        <TargetCard derby={@derby} shown={@shown} target={target} for_team={@for_team}/>
      }
    </ul>
  }
  <h2>"{@whose} catches"</h2>
  if @shown.catches.is_empty() {
    <div class="empty">
      <p>"Nothing has been logged."</p>
      if @is_mine and @derby.phase is not :final { <WithdrawButton derby={@derby}/> }
    </div>
  }
  <ul class="list catches">
    for listed in @shown.catches { <CatchRow derby={@derby} listed={listed}/> }
  </ul>
}

view Figures(shown: AnglerPage) {
  <dl class="figures">
    <div><dt>"Total"</dt><dd>{points_text(shown.standing.total)}</dd></div>
    if shown.standing.place is some(place) {
      <div><dt>"Place"</dt><dd>{ordinal(place)}</dd></div>
    }
    if shown.rival is some(rival) {
      <div><dt>"Behind {rival.angler.name}"</dt><dd>{points_text(rival.lead)}</dd></div>
    }
  </dl>
}

fn ordinal(place: Int) -> Text { "{place}{ordinal_suffix(place % 100, place % 10)}" }

table ordinal_suffix(last_two_digits: Int, last_digit: Int) -> Str {
  11..=13 | _ => "th"
  _       | 1 => "st"
  _       | 2 => "nd"
  _       | 3 => "rd"
  _       | _ => "th"
}

expect [1, 2, 3, 4, 11, 13, 21, 112].map(ordinal).join(" ")
  == "1st 2nd 3rd 4th 11th 13th 21st 112th"

view KeptCard(derby: DerbyPage, fish: KeptFish) {
  <li>
    <a class="card" href="/derbies/{derby.id}/catches/{fish.id}">
      <Board species={fish.species} length={fish.length}/>
      <b>{derby.details.ruler.describe(fish.length, fish.species.name)}</b>
      <span class="points">{points_text(fish.points)}</span>
      <Marks derby={derby} logged_at={fish.logged_at} was_disputed={fish.was_disputed}/>
    </a>
  </li>
}

view TargetCard(derby: DerbyPage, shown: AnglerPage, target: Target, for_team: TeamTargets?) {
  live ruler = derby.details.ruler
  live culled = shown.standing.bag.first_where(fish => fish.id == target.culled_id)

  <li class="card target">
    <h3>{target.species.name}</h3>
    if target.shortest is some(shortest) {
      <p class="shortest">{@ruler.format(shortest)}</p>
      <Board species={target.species} length={shortest} class="wanted"/>
      <p class="effect">
        <b>"+{points_text(target.adds)}"</b>
        if @culled is some(fish) {
          ", in place of the "
          <span class="culled">{@ruler.describe(fish.length, fish.species.name)}</span>
        } else {
          ", in an open spot"
        }
      </p>
    } else {
      <p class="muted">"No fish on this ruler could raise the total."</p>
    }
    if shown.rival is some(rival) {
      <p class="to-pass">
        if target.to_pass_rival is some(length) and is_likely(length, target.species.sizes) {
          <b>{@ruler.format(length)}</b>" passes {rival.angler.name}"
        } else {
          "One fish is unlikely to pass {rival.angler.name}"
        }
      </p>
    }
    if for_team is some(team)
        and team.targets.first_where(it => it.species_id == target.species_id) is some(wanted) {
      <p class="for-team">
        "For {team.team_name}: "
        if wanted.shortest is some(length) {
          <span><b>{@ruler.format(length)}</b>" (+{points_text(wanted.adds)})"</span>
        } else {
          "no fish on this ruler could raise the total"
        }
      </p>
    }
  </li>
}

// Whether it's at most one and a half times the trophy length.
fn is_likely(length: Length, sizes: Sizes) -> Bool { 2 * length.units <= 3 * sizes.trophy.units }

view WithdrawButton(derby: DerbyPage) {
  <button
    class="link"
    on.click={
      if await dialog.confirm("Withdraw from {derby.details.name}?", accept: "Withdraw") {
        await Server.entries.withdraw(derby.id, derby.my_id)
        router.push("/")
      }
    }
  >
    "Withdraw from this derby"
  </button>
}
