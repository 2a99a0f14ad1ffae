// The banner and the links that go around a derby's screens.
import icons { Icon }
import router
import ../../src/derbies
import ../../src/entries
import ./derby_facts { DerbyFacts, PhaseBadge }
import ./layout { Shell }

pub view DerbyLayout(derby_id: Text, children: view()) at "/derbies/{derby_id}" in Shell {
  live derby = await Server.derbies.one(derby_id)
  live section = router.segments().get(2) else ""

  <title>{@derby.details.name}</title>
  <div class="banner water">
    <div>
      <div class="row"><h1>{@derby.details.name}</h1><PhaseBadge phase={@derby.phase}/></div>
      <DerbyFacts details={@derby.details}/>
    </div>
    if not @derby.is_entered and @derby.phase is not :final {
      <button class="lure" on.click={await Server.entries.enter(derby_id)}>
        "Enter this derby"
      </button>
    }
    if @derby.is_entered
        and @derby.phase is :fishing | :weigh_in
        and not @derby.species.is_empty()
        and @section != "log" {
      <a class="button lure" href="/derbies/{derby_id}/log">
        <Icon name={icons.plus}/>"Log a catch"
      </a>
    }
  </div>
  <nav class="sections" aria-label="This derby">
    <SectionLink to="/derbies/{derby_id}" icon={icons.trophy}>"Standings"</SectionLink>
    if @derby.is_entered {
      <SectionLink to="/derbies/{derby_id}/anglers/{@derby.my_id}" icon={icons.fish}>
        "My bag"
      </SectionLink>
      <SectionLink to="/derbies/{derby_id}/vouch" icon={icons.handshake}>
        "Vouch"
        if @derby.to_vouch > 0 { <span class="to-vouch">"{@derby.to_vouch}"</span> }
      </SectionLink>
    }
    <SectionLink to="/derbies/{derby_id}/catches" icon={icons.list}>"Catches"</SectionLink>
    <SectionLink to="/derbies/{derby_id}/species" icon={icons.ruler}>"Species"</SectionLink>
    <SectionLink to="/derbies/{derby_id}/changes" icon={icons.history}>"Changes"</SectionLink>
    if @derby.may_organize {
      <SectionLink to="/derbies/{derby_id}/manage" icon={icons.settings}>"Manage"</SectionLink>
    }
  </nav>
  children()
}

view SectionLink(to: Href, icon: icons.Drawing, children: view()) {
  <a href={to} aria-current={if "/{router.segments().join("/")}" == "{to}" { "page" }}>
    <Icon name={icon}/>
    children()
  </a>
}
