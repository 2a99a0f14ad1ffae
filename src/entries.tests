import test_tabs { css }
import server/scenarios
import ./account { joined, signed_in }
import ./helpers { entrant, stocked_derby }
import ./main { play }

with scenarios

test "an angler enters one derby, and is counted once, and only there" with test_tabs {
  play(() => {
    (admin, ann) = (signed_in("admin"), joined("ann"))
    (first, _) = (stocked_derby(admin), stocked_derby(admin))
    _ = entrant(first, "bo")
    tab = ann.open_tab("/derbies/{first}/species")
    tab.click("Enter this derby")
    expect not tab.is_visible("Enter this derby")
    ann.send(Server.entries.enter(first))

    tab.visit("/")
    expect tab.texts(css(".angler-count")) == ["2 anglers", "0 anglers"]
    expect tab.count(css(".badge", text: "You're in")) == 1
  })
}

test "an organizer can remove an angler, but another angler can't" with test_tabs {
  play(() => {
    admin = signed_in("admin")
    derby_id = stocked_derby(admin)
    (bo, ann) = (entrant(derby_id, "bo"), entrant(derby_id, "ann"))
    expect bo.client.send(Server.entries.withdraw(derby_id, ann.id)) fails e
      and e.kind is :forbidden

    tab = admin.open_tab("/derbies/{derby_id}/manage")
    expect tab.texts(css(".entrants div")) == ["ann", "bo"]
    tab.click("Remove ann")
    expect tab.texts(css(".entrants div")) == ["bo"]
  })
}
