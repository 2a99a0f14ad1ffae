import test_tabs { css }
import server/scenarios { becomes_true, wait }
import ./helpers { at_the_dock, busy_morning, enter, entrant, on_the_water, stocked_derby }
import ./main { play }

with scenarios

test "the standings show each angler's best five and their total" with test_tabs {
  play(() => {
    (_, ann, bo) = busy_morning()
    _ = entrant(ann.derby_id, "al")
    tab = bo.client.open_tab("/derbies/{ann.derby_id}")
    expect tab.texts(css(".angler-cell .name")) == ["ann", "bo", "al"]
    expect tab.texts(css(".place")) == ["1", "2", "–"]
    expect tab.texts(css(".total")) == ["400.00", "166.00", "0.00"]
    expect tab.texts(css(".kept b"))
      == ["19 in", "18 in", "10 in", "30 in", "15 in", "22 in", "7 in"]
    expect tab.texts(css(".kept small"))
      == ["Bass", "Bass", "Perch", "Pike", "Trout", "Bass", "Perch"]
    expect tab.count(css(".bag-strip .open")) == 8
    expect tab.texts(css(".angler-cell small")) == ["1 waiting for a vouch"]
    expect tab.texts(css(".mine .name")) == ["bo"]

    // Bo's pike of 38 inches isn't vouched for.
    expect tab.texts(css(".record b"))
      == ["22-inch Bass", "30-inch Pike", "10-inch Perch", "15-inch Trout"]
    expect tab.texts(css(".record small")) == ["bo", "ann", "ann", "ann"]
  })
}

test "equal totals share a place, and the screen follows the fishing" with test_tabs {
  play(() => {
    (_, ann, bo) = on_the_water()
    cy = entrant(ann.derby_id, "cy")
    _ = (bo.land("Bass", 16, ann), ann.land("Pike", 32, bo), cy.land("Trout", 15, bo))
    tab = cy.client.open_tab("/derbies/{ann.derby_id}")
    expect tab.texts(css(".angler-cell .name")) == ["ann", "bo", "cy"]
    expect tab.texts(css(".place")) == ["1", "1", "3"]

    _ = cy.land("Bass", 16, bo)
    expect becomes_true(5s, () => tab.texts(css(".total")) == ["140.00", "80.00", "80.00"])
    expect tab.texts(css(".place")) == ["1", "2", "2"]
    expect tab.texts(css(".record small")) == ["bo", "ann", "cy"]
  })
}

test "a fish counts only in its own derby" with test_tabs {
  play(() => {
    (admin, ann, bo) = on_the_water()
    _ = ann.land("Bass", 16, bo)
    other_id = stocked_derby(admin)
    expect bo.client.open_tab("/derbies/{other_id}").is_visible("Nobody has entered yet")
    _ = enter(ann.client, other_id)
    expect admin.send(Server.standings.all(other_id)).map(it => it.total) == [0]
    expect admin.send(Server.standings.records(other_id)).is_empty()
  })
}

test "the standings of over ten anglers can be searched by name, and keep their places"
    with test_tabs {
  play(() => {
    (_, ann, bo, cy) = at_the_dock()
    _ = (ann.land("Bass", 20, bo), cy.land("Pike", 32, bo))
    for name in ["di", "ed", "flo", "gus", "hal", "ivy"] { _ = entrant(ann.derby_id, name) }
    expect not bo.open("").is_visible("Find an angler")

    _ = entrant(ann.derby_id, "jo")
    tab = bo.open("")
    tab.type("Find an angler", "cy")
    wait(1s)
    expect tab.texts(css(".standings :is(.place, .name, .total)")) == ["2", "cy", "80.00"]
    expect tab.texts(css(".kept b")) == ["32 in"] and tab.count(css(".bag-strip .open")) == 4
    tab.type("Find an angler", "100")
    wait(1s)
    expect tab.count(css(".standings .name")) == 0
  })
}
