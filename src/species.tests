import test_tabs { BrowserTab, css }
import server/scenarios { stored_rows }
import ./account { joined, signed_in }
import ./helpers { kind, spring_derby, start_derby, stocked_derby, with_olga_fishing }
import ./main { play }
import ./rows { Derby }

with scenarios

fn add_by_form(tab: BrowserTab, name: Str, minimum: Str, trophy: Str) {
  tab.type("Name", name)
  tab.type("Minimum (in)", minimum)
  tab.type("Trophy (in)", trophy)
  tab.click("Add to the list")
}

test "an organizer lists a species, corrects it and removes it" with test_tabs {
  play(() => {
    admin = signed_in("admin")
    tab = admin.open_tab("/derbies/{start_derby(admin)}/species")
    expect tab.is_visible("No species yet")
    tab.click("Add a species")
    add_by_form(tab, "Walleye", "15", "28.5")
    expect tab.texts(css(".species-card dd")) == ["15 in", "28.5 in"]

    tab.click("Edit Walleye")
    tab.type("Trophy (in)", "26")
    tab.click("Save")
    expect tab.texts(css(".species-card dd")) == ["15 in", "26 in"]

    tab.click("Remove Walleye")
    tab.click("Remove it")
    expect tab.is_visible("No species yet")
  })
}

test "each mistake in a species is explained" with test_tabs {
  play(() => {
    admin = signed_in("admin")
    tab = admin.open_tab("/derbies/{stocked_derby(admin)}/species")
    tab.click("Add a species")
    add_by_form(tab, "Walleye", "15", "14")
    expect tab.has_text(css("dialog"), "A trophy can't be shorter than the minimum.")
    add_by_form(tab, "Walleye", "0", "14")
    expect tab.is_visible("Enter a length above 0 and under 1,000.")
    add_by_form(tab, "Walleye", "15", "28.1")
    expect tab.is_visible("This derby measures in steps of 0.25 in.")
    add_by_form(tab, " BASS", "15", "28")
    expect tab.is_visible("That species is already on the list.")
    expect tab.count(css(".species-card")) == 4
  })
}

test "a stray space doesn't list a species twice, which would let four of it into a bag" {
  play(() => {
    admin = signed_in("admin")
    derby_id = start_derby(admin)
    admin.send(Server.species.add(derby_id, kind("Rock Bass", 6, 11)))
    expect admin.send(Server.species.add(derby_id, kind("Rock  Bass", 6, 11))) fails e
      and e.message == "That species is already on the list."
  })
}

test "a hidden character can't list a species twice, by adding or by renaming" with test_tabs {
  play(() => {
    (olga, ann, bo, _) = with_olga_fishing()
    _ = (ann.land("Bass", 20, bo), ann.land("Bass", 20, bo))
    pike = copy olga.client.send(Server.derbies.one(olga.derby_id)).species[1]
    name = each("\u{202e}essaB", "Bass\u{2800}", "Bass\u{fffc}")
    tab = olga.open("/species")
    tab.click("Add a species")
    add_by_form(tab, name, "12", "20")
    expect tab.texts(css(".field-error")) == [names.hidden_refusal]

    renaming = Edit.of(pike.details, kind(name, 24, 40))
    expect olga.client.send(Server.species.update(olga.derby_id, pike.id, renaming)) fails e
      and e.message == names.hidden_refusal
    expect ann.open("/species").texts(css(".species-card h3")) == ["Bass", "Pike"]
    expect stored_rows("changes").is_empty() and ann.open("").texts(css(".total"))[0] == "200.00"
  })
}

test "a species' name may have accents, brackets or another script" with test_tabs {
  play(() => {
    admin = signed_in("admin")
    derby_id = stocked_derby(admin)
    added: List<Text> = ["Doré jaune", "Bass (smallmouth)", "鯉"]
    for name in added { admin.send(Server.species.add(derby_id, kind(name, 12, 20))) }
    expect admin.open_tab("/derbies/{derby_id}/species").texts(css(".species-card h3"))[4..]
      == added
  })
}

test "a species that an earlier release saved with a hidden name can still be edited" {
  var db = State {}
  db.derbies.insert("d", Derby { details: spring_derby() })
  db.species.insert(("d", "s"), Species { details: kind("Pike\u{fffc}", 24, 40) })
  expect check_details(db, "d", "s", kind("Pike\u{fffc}", 26, 40)) succeeds
  expect check_details(db, "d", "s", kind("Muskie\u{fffc}", 24, 40)) fails _
}

test "an angler reads the list, but can't change it" with test_tabs {
  play(() => {
    (ann, derby_id) = (joined("ann"), stocked_derby(signed_in("admin")))
    tab = ann.open_tab("/derbies/{derby_id}/species")
    expect tab.texts(css(".species-card h3")) == ["Bass", "Pike", "Perch", "Trout"]
    expect not tab.is_visible("Add a species") and not tab.is_visible("Edit Bass")

    bass = copy ann.send(Server.derbies.one(derby_id)).species[0]
    easier = Edit.of(bass.details, kind("Bass", 1, 2))
    expect ann.send(Server.species.add(derby_id, kind("Boot", 1, 2))) fails e
      and e.kind is :forbidden
    expect ann.send(Server.species.update(derby_id, bass.id, easier)) fails e
      and e.kind is :forbidden
    expect ann.send(Server.species.remove(derby_id, Seen.of(bass))) fails e and e.kind is :forbidden
  })
}
