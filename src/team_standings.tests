import test_tabs { browser_only, BrowserTab, css, role }
import server/scenarios { becomes_true, kill, start, wait }
import ./entries
import ./helpers {
  at_the_dock, entrant, land_anns_five, land_bos_two, lines_shown, rosters, totals,
  with_olga_fishing, with_two_teams,
}
import ./main { play }

with scenarios, test_tabs

fn team_texts(tab: BrowserTab, selector: Str) -> List<Text> {
  tab.texts(css(".team-standings {selector}"))
}

test "a team's bag is the best choice, even if that leaves out its best fish" {
  play(() => {
    (olga, ann, bo, cy, _) = with_two_teams()
    _ = land_anns_five(olga, ann)
    tab = cy.open("")
    expect team_texts(tab, ".total") == ["285.00", "0.00"]
    expect team_texts(tab, ".kept b") == ["20 in", "19 in", "36 in"]

    land_bos_two(olga, bo)
    expect becomes_true(5s, () => team_texts(tab, ".total") == ["412.50", "0.00"])
    expect team_texts(tab, ".name") == ["Loons", "Herons"]
    expect team_texts(tab, ".place") == ["1", "–"]
    expect team_texts(tab, ".members") == ["ann, bo", "cy, di"]
    expect team_texts(tab, ".kept b") == ["18.5 in", "36 in", "18 in", "10 in", "15 in"]
    expect team_texts(tab, ".kept small") == ["Bass", "Pike", "Bass", "Perch", "Trout"]
    expect team_texts(tab, ".caught-by") == ["bo", "ann", "bo", "ann", "ann"]
    expect team_texts(tab, ".mine .name") == ["Herons"]
    expect totals(cy).1 == "ann 42500, bo 18250"
  })
}

test "the setting and a team's present members say whose word counts for it, even after a restart" {
  play(() => {
    (olga, ann, bo, cy, di) = with_two_teams()
    _ = (ann.land("Bass", 20, bo), ann.land("Bass", 19, bo))
    _ = (ann.land("Bass", 16, cy), bo.land("Pike", 30, cy))
    own: Text = "ann 19500, bo 7500"
    expect totals(ann) == ("Loons 27000, Herons 0", own)
    expect not ann.open("").has_text(css(".team-rules"), "teammate")

    olga.let_teammates_vouch(false)
    expect totals(ann) == ("Loons 15500, Herons 0", own)
    tab = ann.open("")
    expect team_texts(tab, ".kept b") == ["16 in", "30 in"]
    expect tab.has_text(css(".team-rules"), "A fish that a teammate vouches for doesn't count")

    olga.set_members("Loons", [ann.id])
    expect totals(ann) == ("Loons 19500, Herons 0", own)
    olga.set_members("Herons", [cy.id, di.id, bo.id])
    di.client.send(Server.entries.withdraw(di.derby_id, di.id))
    for is_restarted in [false, true] {
      if is_restarted {
        kill()
        start([])
      }

      expect totals(ann) == ("Loons 19500, Herons 0", own)
      expect rosters(ann) == ["Herons: bo cy", "Loons: ann"]
      expect lines_shown(ann) == [
        "bo joined Herons. It had cy and di, and now has bo, cy, and di.",
        "bo left Loons. It had ann and bo, and now has ann.",
        "Changed “Teammates may vouch for team fish” from on to off.",
      ]
    }
  })
}

test "tied teams share a place, and of equal fish the first that was logged is shown" {
  play(() => {
    (olga, ann, bo, cy, _) = with_two_teams()
    _ = (ann.land("Bass", 18, olga), cy.land("Pike", 36, olga))
    expect team_texts(bo.open(""), ".place") == ["1", "1"]
    expect team_texts(bo.open(""), ".total") == ["90.00", "90.00"]

    olga.create_team("Auks", [olga.id])
    _ = (bo.land("Bass", 18, olga), ann.land("Bass", 18, olga), cy.land("Pike", 36, olga))
    _ = olga.land("Trout", 10, ann)
    tab = bo.open("")
    expect team_texts(tab, ".name") == ["Herons", "Loons", "Auks"]
    expect team_texts(tab, ".place") == ["1", "1", "3"]
    expect team_texts(tab, ".caught-by") == ["cy", "cy", "ann", "bo", "olga"]
  })
}

test "a team's fish has its marks, and stops counting when it's disqualified" {
  play(() => {
    (olga, ann, bo, _, _) = with_two_teams()
    bass = ann.report("Bass", 18, bo)
    id = ann.log(bass)
    bo.answer(id, bass, :disputed)
    shorter = ann.report("Bass", 17, bo)
    ann.correct(id, bass, shorter)
    bo.answer(id, shorter, :vouched)
    expect team_texts(bo.open(""), ".kept .badge") == ["Was disputed"]
    olga.disqualify(id, "Snagged")
    expect totals(bo).0 == "Herons 0, Loons 0"
  })
}

test "over ten teams can be searched by name, which leaves the anglers' standings alone" {
  play(() => {
    (olga, ann, bo, cy) = at_the_dock()
    _ = (ann.land("Bass", 20, bo), cy.land("Pike", 32, bo))
    olga.create_team("Loons", [ann.id])
    olga.create_team("Herons", [cy.id])
    for number in 1..=8 { olga.create_team("T{number}", []) }
    expect not bo.open("").is_visible("Find a team")

    olga.create_team("T9", [])
    tab = bo.open("")
    tab.type("Find a team", "her")
    wait(1s)
    expect team_texts(tab, ":is(.place, .name, .total)") == ["2", "Herons", "80.00"]
    expect team_texts(tab, ".kept :is(small, .caught-by)") == ["Pike", "cy"]
    expect tab.texts(css(".standings:not(.team-standings) .name")) == ["ann", "cy", "bo", "olga"]
    tab.type("Find a team", "cy")
    wait(1s)
    expect team_texts(tab, ".name").is_empty()
  })
}

test "a derby with no teams has no part for them" {
  play(() => {
    (_, ann, bo, _) = with_olga_fishing()
    _ = ann.land("Bass", 18, bo)
    expect not bo.open("").has_text(css("main"), "Team")
    expect bo.open("").count(role(:link, "Team standings")) == 0
  })
}

test "a link above the anglers leads to the teams" {
  play(() => {
    (_, ann, _, _, _) = with_two_teams()
    tab = ann.open("")
    expect tab.texts(css("a[href='#teams'], .standings .name"))[..2] == ["Team standings", "ann"]
    tab.click(role(:link, "Team standings"))
    expect tab.address() == "/derbies/{ann.derby_id}#teams"
    expect tab.texts(css("#teams h2")) == ["Teams"]
  })
}

// Whether all of it is between the bars at the top and the bottom of a phone.
fn is_in_view(tab: BrowserTab, target: Str) -> Bool {
  (top, bottom) =
    (tab.bounding_box(css(".shell > header")), tab.bounding_box(css(".shell > header nav")))
  box = tab.bounding_box(target)
  box.y >= max(0.0, top.y + top.height) and box.y + box.height <= bottom.y
}

test "on a phone, with 40 anglers, the link is in view and brings the teams into view" {
  browser_only()
  set_time_limit(2m)
  play(() => {
    (olga, ann, _, _, _) = with_two_teams()
    for number in 0..35 { _ = entrant(olga.derby_id, "angler{number}") }
    _ = land_anns_five(olga, ann)
    tab = ann.open("")
    tab.resize(390, 800)
    (link, heading) = (role(:link, "Team standings"), role(:heading, "Teams"))
    expect is_in_view(tab, link)

    // The second time, the address doesn't change.
    for _ in 0..2 {
      expect not is_in_view(tab, heading)
      tab.click(link)
      wait(1s)
      expect is_in_view(tab, heading)
      tab.scroll_by(heading, 0.0, -10_000.0)
      wait(1s)
    }
  })
}

test "a catch's page and the forms say when a teammate's word doesn't count for the team" {
  play(() => {
    (olga, ann, bo, cy, _) = with_two_teams()
    (by_bo, by_cy) = (ann.land("Bass", 20, bo), ann.land("Bass", 16, cy))
    notice = css(".teammate-notice")
    expect cy.open("/catches/{by_bo}").count(notice) == 0

    olga.let_teammates_vouch(false)
    expect cy.open("/catches/{by_bo}").has_text(notice, "This fish doesn't count for Loons")
    expect ann.sees(by_bo).status is :in_bag
    expect bo.open("/catches/{by_cy}").count(notice) == 0
    expect bo.open("/catches/{olga.land("Pike", 30, bo)}").count(notice) == 0
    for screen in ["/log", "/catches/{by_cy}/correct"] {
      tab = ann.open(screen)
      expect tab.count(notice) == 0
      for (partner, count) in [("bo", 1), ("di", 0)] {
        tab.type("Boat partner", partner)
        tab.click(css("[role=option]", text: partner))
        expect tab.count(notice) == count
      }
    }

    // A form that opens with that partner says so too.
    expect ann.open("/catches/{by_bo}/correct").count(notice) == 1
    _ = bo.land("Pike", 30, ann)
    expect bo.open("/log").count(notice) == 1

    olga.set_members("Loons", [ann.id])
    expect cy.open("/catches/{by_bo}").count(notice) == 0
  })
}

test "on a phone, the viewer's shaded rows have room at their sides" {
  browser_only()
  play(() => {
    (olga, ann, _, _, _) = with_two_teams()
    _ = land_anns_five(olga, ann)
    tab = ann.open("")
    tab.resize(390, 800)
    rows = tab.bounding_boxes(css("tr:has(.mine)"))
    strips = tab.bounding_boxes(css("tr:has(.mine) .bag-strip"))
    for at in 0..2 {
      (row, strip) = (rows[at], strips[at])
      expect strip.x >= row.x + 8.0 and strip.x + strip.width <= row.x + row.width - 8.0
      expect row.x + row.width <= 390.0
    }
  })
}
