import test_tabs { css }
import server/scenarios
import ./account { joined, signed_in }
import ./helpers { march, start_derby }
import ./main { play }
import ./derbies

with scenarios

test "an organizer creates a derby, once its times are in order" with test_tabs {
  play(() => {
    admin = signed_in("admin")
    tab = admin.open_tab("/")
    tab.click("New derby")
    tab.type("Name", "Pike Day")
    tab.type("Water", "Loon Lake")
    tab.type("Lines in", "2027-03-06T06:00")
    tab.type("Lines out", "2027-03-06T05:00")
    tab.type("Ruler", "millimeter")
    tab.click("Create derby")
    expect tab.is_visible("Fishing has to end after it starts.")

    tab.type("Lines out", "2027-03-06T15:00")
    tab.click("Create derby")
    expect tab.has_text(css("main"), "Pike Day")
    expect admin.send(Server.derbies.list()).map(derby => derby.details) == [
      DerbyDetails {
        name: "Pike Day",
        water: "Loon Lake",
        starts: march("06T06:00"),
        ends: march("06T15:00"),
        ruler: :millimeter,
      },
    ]
  })
}

test "an angler can't create a derby" {
  play(() => {
    expect start_derby(joined("ann")) fails e and e.kind is :forbidden
  })
}
