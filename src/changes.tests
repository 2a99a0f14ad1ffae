import calls { Edit, Seen }
import tasks
import test_tabs { css }
import server/scenarios { kill, start, stored_rows, wait }
import ./helpers {
  change_derby, change_species, enter, kind, lines_shown, make_final, march, remove_species,
  short_derby, with_olga_fishing,
}
import ./main { play }
import ./account { signed_in }
import ./derbies
import ./rows { DerbyDetails, SpeciesDetails }
import ./setup
import ./species
import ./results

with scenarios, test_tabs

test "everyone sees how an organizer made herself the winner, even after a restart" {
  play(() => {
    (olga, ann, bo, _) = with_olga_fishing()
    _ = (ann.land("Bass", 18, bo), olga.land("Pike", 32, bo))
    wait(5h)
    make_final(olga.client, olga.derby_id)
    expect bo.open("").count(css(".reopened")) == 0
    wait(10m)
    olga.client.send(Server.results.reopen(olga.derby_id))
    change_species(olga, 1, kind("Pike", 24, 32))
    make_final(olga.client, olga.derby_id)
    kill()
    start([])

    tab = bo.open("")
    expect tab.texts(css(".winners")) == ["olga wins, with 100.00 points"]
    expect tab.has_text(css("main"), "These results were reopened after being made final.")
    tab.click("See what changed")
    expect tab.texts(css(".changes .what")) == [
      "Made the results final.",
      "Changed Pike's trophy from 40 in to 32 in.",
      "Reopened the results.",
      "Made the results final.",
    ]
    expect tab.texts(css(".changes small"))
      == ["3:10", "3:10", "3:10", "3:00"].map(at => "olga, Mar 1, 2027, {at} PM")
  })
}

test "no change is listed before the first catch, for a refused call, or for a harmless save" {
  play(() => {
    (olga, ann, bo, _) = with_olga_fishing()
    change_species(olga, 0, kind("Bass", 13, 20))
    expect bo.open("/changes").is_visible("No changes")

    id = ann.log(ann.report("Bass", 15, bo))
    change_species(olga, 0, kind("Bass", 13, 20, shape: :carp))
    expect change_species(olga, 0, kind("Bass", 13, 20.1)) fails e and e.kind is :invalid
    expect change_species(ann, 0, kind("Bass", 13, 15)) fails e and e.kind is :forbidden
    expect make_final(olga.client, olga.derby_id) fails e and e.kind is :invalid
    tab = olga.open("/species")
    tab.click("Edit Bass")
    tab.type("Trophy (in)", "10")
    tab.click("Save")
    expect tab.has_text(css("dialog form"), "A trophy can't be shorter than the minimum.")
    change_derby(olga, DerbyDetails { ..short_derby(), name: "Open", about: "Bring lunch" })
    olga.reinstate(id, "")
    olga.client.send(Server.results.reopen(olga.derby_id))
    expect lines_shown(bo).is_empty() and bo.open("").count(css(".reopened")) == 0

    change_species(olga, 0, kind("Muskie", 13, 20))
    expect lines_shown(bo) == ["Renamed Bass to Muskie."]
  })
}

test "each kind of line in the list of changes stays as written, until its derby is deleted" {
  play(() => {
    (olga, ann, bo, _) = with_olga_fishing()
    bass = ann.report("Bass", 19, bo)
    id = ann.log(bass)
    olga.disqualify(id, "Tail pinched")
    olga.reinstate(id, "Tail pinched")
    olga.client.send(Server.species.add(olga.derby_id, kind("Carp", 10, 30.5)))
    remove_species(olga, 1)
    change_species(olga, 0, kind("Muskie", 14, 22))
    change_derby(olga, DerbyDetails { ..short_derby(), starts: march("01T07:00") })
    lines: List<Text> = [
      "Moved the start from Mar 1, 2027, 6:00 AM to Mar 1, 2027, 7:00 AM.",
      "Renamed Bass to Muskie. Changed Muskie's minimum from 12 in to 14 in. Changed Muskie's trophy from 20 in to 22 in.",
      "Removed Pike, which had a minimum of 24 in and a trophy of 40 in.",
      "Added Carp, with a minimum of 10 in and a trophy of 30.5 in.",
      "Reinstated ann's 19-inch Bass.",
      "Disqualified ann's 19-inch Bass: Tail pinched",
    ]
    expect lines_shown(bo) == lines

    ann.delete(id, bass)
    _ = ann.client.send(Server.account.rename(Edit.of("ann", "Annie")))
    _ = olga.client.send(Server.account.rename(Edit.of("olga", "Zed")))
    for at in [1, 0] { remove_species(olga, at) }
    change_derby(olga, DerbyDetails { ..short_derby(), ruler: :millimeter })
    expect lines_shown(bo) == lines
    expect bo.open("/changes").texts(css(".changes small"))[0]
      == "olga (now Zed), Mar 1, 2027, 10:00 AM"

    expect stored_rows("changes").size == 6
    details = copy olga.client.send(Server.derbies.one(olga.derby_id)).details
    olga.client.send(Server.setup.delete(olga.derby_id, Seen.of(details)))
    expect stored_rows("changes").is_empty()
  })
}

test "organizers who act at the same moment each get a line in the list of changes" {
  play(() => {
    (olga, ann, bo, _) = with_olga_fishing()
    (admin, id) = (enter(signed_in("admin"), olga.derby_id), ann.land("Bass", 19, bo))
    _ = simulate(only: [], () => {
      tasks.map_index(2, i => if i == 0 {
        olga.disqualify(id, "Snagged")
      } else {
        change_species(admin, 1, kind("Pike", 24, 32))
      })
    })

    expect lines_shown(bo).sorted()
      == ["Changed Pike's trophy from 40 in to 32 in.", "Disqualified ann's 19-inch Bass: Snagged"]
  })
}

test "a long list of changes comes in pages, which have every line once" {
  play(() => {
    (olga, ann, bo, _) = with_olga_fishing()
    _ = ann.log(ann.report("Bass", 19, bo))
    var lines = List<Text>(), name: Text = "Pike"
    for number in 1..=51 {
      change_species(olga, 1, kind("Pike {number}", 24, 40))
      lines.insert(0, "Renamed {name} to Pike {number}.")
      name = "Pike {number}"
    }

    tab = bo.open("")
    tab.click("Changes")
    expect tab.texts(css(".changes .what")) == lines[..50]
    tab.click("Next page")
    expect tab.texts(css(".changes .what")) == lines[50..]
  })
}
