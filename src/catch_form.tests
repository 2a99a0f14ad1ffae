// The form that logs a catch, or corrects one.
import test_tabs { BrowserTab, css }
import server/scenarios { becomes_true, wait }
import ./helpers { entrant, march, on_the_water }
import ./logbook
import ./main { play }
import ./rows { Report }

with scenarios

fn fill_in(tab: BrowserTab, species_name: Str, length: Str) {
  tab.click(species_name)
  tab.type("Length (in)", length)
}

test "an angler logs a fish, and their partner vouches for it" with test_tabs {
  play(() => {
    (_, ann, bo) = on_the_water()
    tab = ann.client.open_tab("/derbies/{ann.derby_id}/species")
    tab.click("Log a catch")
    tab.type("Length (in)", "20")
    tab.click("Log it")
    expect tab.texts(css(".field-error")) == ["Choose a species."]
    fill_in(tab, "Pike", "23.75")
    expect tab.is_visible("Under the minimum, so it won't count")
    fill_in(tab, "Pike", "33")
    expect tab.has_text(css("output"), "Scores 82.50")
    tab.type("Boat partner", "bo")
    tab.click("Log it")
    expect tab.texts(css(".catch h2")) == ["33-inch Pike"]
    expect tab.texts(css(".particulars dd"))
      == ["ann", "bo", "Mar 1, 2027, 9:00 AM", "Mar 1, 2027, 9:00 AM", "82.50"]
    expect tab.is_visible("It counts once bo vouches for it. It would add 82.50 to the total.")
    expect not tab.is_visible("Vouch for ann's 33-inch Pike")

    bos_tab = bo.client.open_tab(tab.address())
    expect not bos_tab.is_visible("Edit") and not bos_tab.is_visible("Delete")
    bos_tab.click("Vouch for ann's 33-inch Pike")
    expect becomes_true(5s, () => tab.is_visible("bo vouched for it, and it's in the bag."))
  })
}

test "the form starts with the last partner, and a catch is logged once on a bad line"
    with test_tabs {
  play(() => {
    (_, ann, bo) = on_the_water()
    _ = ann.land("Perch", 9, entrant(ann.derby_id, "cy"))
    _ = ann.land("Pike", 25, bo)
    tab = ann.client.open_tab("/derbies/{ann.derby_id}/log")
    expect tab.value("Boat partner") == "bo"
    fill_in(tab, "Bass", "18")
    tab.set_network(each(:lost_request(1), :lost_reply(1), :repeat(5s)))
    tab.click("Log it")
    wait(45s)
    expect tab.is_visible("18-inch Bass")
    expect ann.client.send(Server.logbook.all(ann.derby_id)).size == 3
  })
}

test "a catch that couldn't be sent is still there after a reload, with its time" with test_tabs {
  play(() => {
    (_, ann, bo) = on_the_water()
    tab = ann.client.open_tab("/derbies/{ann.derby_id}/log")
    fill_in(tab, "Pike", "33")
    tab.type("Boat partner", "bo")
    tab.set_network(:offline)
    tab.click("Log it")
    wait(2h)
    tab.set_network(:ok)
    tab.reload()

    tab.click("Continue here")
    tab.click("Log it")
    expect ann.client.send(Server.logbook.all(ann.derby_id)).map(it => copy it.report)
      == [Report { ..ann.report("Pike", 33, bo), caught_at: march("01T09:00") }]
  })
}

test "a catch that's been logged or canceled doesn't come back in the form" with test_tabs {
  play(() => {
    (_, ann, _) = on_the_water()
    tab = ann.client.open_tab("/derbies/{ann.derby_id}/log")
    fill_in(tab, "Pike", "33")
    tab.click(each("Log it", "Cancel"))
    wait(20m)
    tab.click("Log a catch")
    expect tab.value("Length (in)") == "" and tab.value("Caught at") == "2027-03-01T09:20"
    expect not tab.is_visible("Continue here")
  })
}

test "a correction that isn't saved yet is still there after a reload" with test_tabs {
  play(() => {
    (_, ann, bo) = on_the_water()
    id = ann.log(ann.report("Bass", 15, none))
    tab = ann.client.open_tab("/derbies/{ann.derby_id}/catches/{id}/correct")
    fill_in(tab, "Pike", "26")
    tab.type("Boat partner", "bo")
    wait(20m)
    tab.reload()
    tab.click("Save")
    expect ann.sees(id).report == ann.report("Pike", 26, bo)
  })
}

test "correcting a length warns the angler, and cancels the vouching" with test_tabs {
  play(() => {
    (_, ann, bo) = on_the_water()
    id = ann.land("Bass", 15, bo)
    tab = ann.client.open_tab("/derbies/{ann.derby_id}/catches/{id}")
    tab.click("Edit")
    expect tab.has_text(css(".alert"), "Any change cancels the vouching.")
    tab.type("Length (in)", "15.3")
    tab.click("Save")
    expect tab.is_visible("This derby measures in steps of 0.25 in.")
    tab.type("Length (in)", "15.5")
    tab.click("Save")
    expect tab.is_visible("It counts once bo vouches for it. It would add 77.50 to the total.")
    expect ann.sees(id).report.caught_at == march("01T08:30")

    tab.click("Delete")
    tab.click("Delete it")
    expect ann.sees(id) fails e and e.kind is :not_found
  })
}

test "the time that the form starts with is saved as it's shown, so retyping it changes nothing"
    with test_tabs {
  play(() => {
    (_, ann, bo) = on_the_water()
    tab = ann.client.open_tab("/derbies/{ann.derby_id}/log")
    fill_in(tab, "Bass", "16")
    tab.type("Boat partner", "bo")
    tab.click("Log it")
    logged = copy ann.client.send(Server.logbook.all(ann.derby_id))[0]
    bo.answer(logged.id, logged.report, :vouched)

    wait(2s)
    tab.click("Edit")
    tab.type("Caught at", "2027-03-01T08:00")
    tab.type("Caught at", "2027-03-01T09:00")
    tab.click("Save")
    expect ann.sees(logged.id).status is :in_bag
    expect logged.report.caught_at == march("01T09:00")
  })
}
