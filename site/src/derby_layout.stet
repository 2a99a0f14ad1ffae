// The banner and the links that go around a derby's screens.
import icons { Icon }
import router
import ../../src/derbies
import ../../src/entries
import ./derby_facts { DerbyFacts, PhaseBadge }
import ./layout { Shell }

pub view DerbyLayout(derby_id: Text, children: view()) at "/derbies/{derby_id}" in Shell {
  live derby = await Server.derbies.one(derby_id)
  live section = router.segments().get(2) else ""

  <title>{@derby.details.name}</title>
  <div class="banner water">
    <div>
      <div class="row"><h1>{@derby.details.name}</h1><PhaseBadge phase={@derby.phase}/></div>
      <DerbyFacts details={@derby.details}/>
    </div>
    if not @derby.is_entered and @derby.phase is not :final {
      <button class="lure" on.click={await Server.entries.enter(derby_id)}>
        "Enter this derby"
      </button>
    }
    if @derby.is_entered and @derby.phase is :fishing | :weigh_in and @section != "log" {
      <a class="button lure" href="/derbies/{derby_id}/log">
        <Icon name={icons.plus}/>"Log a catch"
      </a>
    }
  </div>
  <nav class="sections" aria-label="This derby">
    <a href="/derbies/{derby_id}" aria-current={if @section == "" { "page" }}>
      "Standings"
    </a>
    <a href="/derbies/{derby_id}/species" aria-current={if @section == "species" { "page" }}>
      "Species"
    </a>
    if @derby.may_organize {
      <a href="/derbies/{derby_id}/manage" aria-current={if @section == "manage" { "page" }}>
        "Manage"
      </a>
    }
  </nav>
  children()
}
