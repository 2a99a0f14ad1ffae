import test_tabs { css, open_tab }
import server/scenarios { anonymous, wait }
import ./account { join_by_form, joined, signed_in }
import ./helpers { march, spring_derby, start_derby }
import ./main { play }
import ./setup

with scenarios

test "a newcomer finds no derbies, and a sign-out clears every tab" with test_tabs {
  play(() => {
    tab = open_tab("/")
    join_by_form(tab, "ann")
    expect tab.is_visible("No derbies yet") and not tab.is_visible("New derby")
    open_tab("/").click("Sign out")
    expect tab.is_visible("Sign in") and not tab.is_visible("No derbies yet")
    expect anonymous().send(Server.derbies.list()) fails e and e.kind is :signed_out
  })
}

test "the derby that's on is listed first, and each has its times and its phase" with test_tabs {
  play(() => {
    admin = signed_in("admin")
    for (name, day) in [("Last Ice", "20"), ("Pike Day", "08")] {
      (starts, ends) = (march("{day}T06:00"), march("21T15:30"))
      _ = admin.send(Server.setup.create(DerbyDetails { ..spring_derby(), name, starts, ends }))
    }

    _ = start_derby(admin)
    tab = joined("ann").open_tab("/")
    expect tab.texts(css(".derby-card h2")) == ["Spring Derby", "Pike Day", "Last Ice"]
    expect tab.texts(css(".derby-card .phase")) == ["Lines in", "Coming up", "Coming up"]
    expect tab.texts(css(".derby-card .times")) == [
      "Mar 1, 2027, 6:00 AM to 6:00 PM",
      "Mar 8, 2027, 6:00 AM to Mar 21, 2027, 3:30 PM",
      "Mar 20, 2027, 6:00 AM to Mar 21, 2027, 3:30 PM",
    ]

    tab.close()
    wait(9h)
    expect admin.send(Server.derbies.list())[0].phase is :weigh_in
  })
}
