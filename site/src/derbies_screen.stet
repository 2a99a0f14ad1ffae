// The first screen, which lists the derbies.
import icons { Icon }
import ../../src/account
import ../../src/derbies { DerbySummary }
import ./derby_facts { DerbyFacts, PhaseBadge }
import ./fish_art { FishArt }
import ./layout { Shell }

view DerbiesScreen() at "/" in Shell {
  live summaries = await Server.derbies.list()
  live is_organizer = await Server.account.is_organizer()

  <header>
    <h1>"Derbies"</h1>
    if @is_organizer {
      <a class="button primary" href="/new-derby"><Icon name={icons.plus}/>"New derby"</a>
    }
  </header>
  if @summaries.is_empty() {
    <div class="empty">
      <Icon name={icons.fish}/>
      <h2>"No derbies yet"</h2>
      <p>
        if @is_organizer {
          "Create one, list the local species, and send your anglers this page's address."
        } else {
          "When an organizer sets one up, you can enter it here."
        }
      </p>
    </div>
  }
  <ul class="derby-cards">
    for summary in @summaries { <DerbyCard summary={summary}/> }
  </ul>
}

view DerbyCard(summary: DerbySummary) {
  <li class="card derby-card">
    <div class="water school">
      for i, shape in summary.shapes key i {
        if i < 6 { <FishArt shape={shape}/> }
      }
    </div>
    <PhaseBadge phase={summary.phase}/>
    <h2><a href="/derbies/{summary.id}">{summary.details.name}</a></h2>
    <DerbyFacts details={summary.details}/>
    <p class="row">
      <span class="angler-count">{summary.angler_count.with_noun("angler", "anglers")}</span>
      if summary.is_entered { <span class="badge primary">"You're in"</span> }
      if summary.to_vouch > 0 {
        <span class="badge warning">"{summary.to_vouch} to vouch for"</span>
      }
    </p>
  </li>
}
