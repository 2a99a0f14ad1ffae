import test_tabs { css }
import server/scenarios
import ./account { joined, signed_in }
import ./helpers { entrant, march, spring_derby, start_derby, stocked_derby }
import ./main { play }
import ./derbies
import ./entries

with scenarios

test "an organizer creates a derby, once its times are in order" with test_tabs {
  play(() => {
    admin = signed_in("admin")
    tab = admin.open_tab("/")
    tab.click("New derby")
    tab.type("Name", "Pike Day")
    tab.type("Water", "Loon Lake")
    tab.type("Lines in", "2027-03-06T06:00")
    tab.type("Lines out", "2027-03-06T05:00")
    tab.type("Ruler", "millimeter")
    tab.click("Create derby")
    expect tab.is_visible("Fishing has to end after it starts.")

    tab.type("Lines out", "2027-03-06T15:00")
    tab.click("Create derby")
    expect tab.has_text(css("main"), "Pike Day")
    expect admin.send(Server.derbies.list()).map(derby => derby.details) == [
      DerbyDetails {
        name: "Pike Day",
        water: "Loon Lake",
        starts: march("06T06:00"),
        ends: march("06T15:00"),
        ruler: :millimeter,
      },
    ]
  })
}

test "an organizer renames a derby, but can't swap the ruler under its species" with test_tabs {
  play(() => {
    admin = signed_in("admin")
    tab = admin.open_tab("/derbies/{stocked_derby(admin)}/manage")
    tab.type("Name", "Ice-Out Derby")
    tab.type("Ruler", "millimeter")
    tab.click("Save details")
    expect tab.is_visible("The ruler can't change while species are listed.")
    tab.type("Ruler", "quarter_inch")
    tab.click("Save details")
    expect tab.texts(css("h1")) == ["Ice-Out Derby"]
  })
}

test "a deleted derby is gone, and another keeps its species and anglers" with test_tabs {
  play(() => {
    admin = signed_in("admin")
    (doomed, kept) = (stocked_derby(admin), stocked_derby(admin))
    (ann, _) = (entrant(doomed, "ann"), entrant(kept, "bo"))
    tab = admin.open_tab("/derbies/{doomed}/manage")
    tab.click("Delete derby")
    tab.click("Delete it")
    expect tab.address() == "/" and tab.texts(css(".angler-count")) == ["1 angler"]
    expect admin.send(Server.derbies.one(kept)).species.size == 4
    expect ann.client.send(Server.entries.enter(doomed)) fails e and e.kind is :not_found
  })
}

test "an angler can't create, change or delete a derby" with test_tabs {
  play(() => {
    (ann, id, details) = (joined("ann"), start_derby(signed_in("admin")), spring_derby())
    expect ann.open_tab("/derbies/{id}/manage").is_visible("Only organizers can manage a derby.")
    expect start_derby(ann) fails e and e.kind is :forbidden
    expect ann.send(Server.setup.update(id, Edit.of(details, details))) fails e
      and e.kind is :forbidden
    expect ann.send(Server.setup.delete(id, Seen.of(details))) fails e and e.kind is :forbidden
  })
}
