import calls { Edit }
import test_tabs { BrowserTab, css }
import server/scenarios { becomes_true, wait }
import ./account { signed_in }
import ./helpers {
  at_the_dock, busy_morning, enter, entrant, kind, log_for, march, on_the_water, spring_derby,
  with_olga_fishing,
}
import ./main { play }
import ./rows { DerbyDetails }
import ./setup
import ./species
import ../share/lengths

with scenarios

test "the board draws a fish to scale" with test_tabs {
  play(() => {
    (_, ann, bo) = on_the_water()

    // A bass's board is 26⅔ inches long, and a longer fish gets a longer one.
    for (length, percents) in [(lengths.Length.units(1_500), [56, 45, 75]), (40, [100, 30, 50])] {
      tab = ann.client.open_tab("/derbies/{ann.derby_id}/catches/{ann.land("Bass", length, bo)}")
      for i, part in [".on-board", ".too-short", ".trophy-mark"] {
        expect (tab.attribute(css(part), "style") else "").contains(" {percents[i]}%")
      }
    }
  })
}

test "every catch is listed, newest first, and can be searched and sorted" with test_tabs {
  play(() => {
    (_, ann, bo) = busy_morning()
    _ = ann.log(Report { ..ann.report("Trout", 20, none), caught_at: march("01T06:15") })
    tab = bo.client.open_tab("/derbies/{ann.derby_id}/catches")
    column = css("tbody td:nth-child(2)")
    expect tab.texts(column).join(", ")
      == "23 in, 38 in, 7 in, 22 in, 15 in, 18 in, 30 in, 10 in, 19 in, 12 in, 17 in, 20 in"
    expect tab.texts(css("tbody tr:nth-child(2) td"))
      == ["Pike", "38 in", "95.00", "bo", "ann", "Mar 1, 2027, 8:30 AM", "Waiting"]

    tab.type("Search", "trout")
    wait(1s)
    tab.click("Points")
    expect tab.texts(css("tbody td:nth-child(3)")) == ["48.00", "60.00", "80.00"]
    expect tab.texts(css("tbody .badge")) == ["Spare", "In the bag", "Needs a partner"]
  })
}

test "a correction doesn't move a catch among those that were caught at the same time"
    with test_tabs {
  play(() => {
    (_, ann, bo, _) = at_the_dock()
    bass = ann.report("Bass", 17, bo)
    id = ann.log(bass)
    wait(10m)
    _ = ann.log(ann.report("Pike", 30, bo))
    wait(10m)
    ann.correct(id, bass, ann.report("Bass", 18, bo))

    expect ann.open("/catches").texts(css("tbody .row-link")) == ["Pike", "Bass"]
    expect ann.open("/anglers/{ann.id}").texts(css(".catches a"))
      == ["30-inch Pike", "18-inch Bass"]
    expect ann.spreadsheet_column("Species") == ["Pike", "Bass"]
    expect bo.open("/vouch").texts(css(".requests h3")) == ["18-inch Bass", "30-inch Pike"]
  })
}

// ## Searching

fn lengths_found(tab: BrowserTab, search: Str) -> Text {
  tab.type("Search", search)
  wait(1s)
  tab.texts(css("tbody td:nth-child(2)")).join(", ")
}

test "a search for a length lists just that length, and a time or a mark finds its row"
    with test_tabs {
  play(() => {
    (_, ann, bo, cy) = with_olga_fishing()
    (claimed, corrected) = (ann.report("Bass", 23, bo), ann.report("Bass", 21, bo))
    _ = ann.land("Bass", 22, bo)
    id = ann.log(claimed)
    bo.answer(id, claimed, :disputed)
    ann.correct(id, claimed, corrected)
    bo.answer(id, corrected, :vouched)
    _ = (ann.land("Bass", 20, bo), ann.land("Bass", 18.25, bo), ann.land("Bass", 18, bo))
    _ = cy.log(Report { ..cy.report("Pike", 30, bo), caught_at: march("01T09:39") })

    tab = bo.open("/catches")
    searches: [(Str, Str)] = [
      ("20 in", "20 in"),
      ("20", "20 in"),
      ("18 in", "18 in"),
      ("18.25", "18.25 in"),
      ("19 in", ""),
      ("9:39", "30 in"),
      ("Was disputed", "21 in"),
      ("Ann", "18 in, 18.25 in, 20 in, 21 in, 22 in"),
    ]

    for (search, found) in searches { expect lengths_found(tab, search) == found }
  })
}

test "a search for a length may have its unit or a comma, and follows new catches" with test_tabs {
  play(() => {
    (_, ann, bo, cy) = at_the_dock()
    _ = (
      log_for(ann, "Bass", 20, bo),
      log_for(ann, "Bass", 18.25, bo),
      log_for(ann, "Bass", 18, bo),
    )
    _ = (log_for(cy, "Pike", 30, bo), log_for(cy, "Pike", 20, bo))
    tab = bo.open("/catches")
    expect lengths_found(tab, "20 INCHES") == "20 in, 20 in"
    expect tab.texts(css("tbody .row-link")) == ["Pike", "Bass"]
    expect lengths_found(tab, "18,25") == "18.25 in"
    expect lengths_found(tab, "bass 18") == "18 in, 18.25 in"
    expect lengths_found(tab, "20 cm") == ""
    expect lengths_found(tab, "") == "20 in, 30 in, 18 in, 18.25 in, 20 in"

    _ = lengths_found(tab, "20")
    _ = (log_for(cy, "Bass", 20, bo), log_for(cy, "Bass", 21, bo))
    wait(5s)
    expect tab.texts(css("tbody td:is(:nth-child(1), :nth-child(2), :nth-child(4))")).join(", ")
      == "Bass, 20 in, cy, Pike, 20 in, cy, Bass, 20 in, ann"
    expect tab.value("Search") == "20"
  })
}

// These have each other's digits in them, and those of the date.
const confusable: [lengths.Length] = [1, 2, 2.5, 8, 12, 20, 20.5, 27, 120, 202]

type Fate = waiting | vouched | disputed | corrected

test "whatever a row shows finds it, and its length finds no other length" with test_tabs {
  set_time_limit(2m)
  play(() => {
    admin = signed_in("admin")
    ruler: lengths.Ruler = each(:quarter_inch, :half_centimeter)
    derby_id = admin.send(Server.setup.create(DerbyDetails { ..spring_derby(), ruler }))
    admin.send(Server.species.add(derby_id, kind("Bass", 1, 20)))
    (ann, bo) = (entrant(derby_id, "ann"), enter(admin, derby_id))
    _ = ann.client.send(Server.account.rename(Edit.of("ann", "ann 20 in 2")))
    for at, length in confusable + [20, 2] {
      fate = Fate.all[at % 4]
      if at == 6 { wait(10h) }  // The rest are late.
      report = Report { ..ann.report("Bass", length, bo), caught_at: march("01T08:{10 + at}") }

      id = ann.log(report)
      if fate is :vouched { bo.answer(id, report, :vouched) }
      if fate is :disputed | :corrected { bo.answer(id, report, :disputed) }
      if fate is :corrected {
        ann.correct(id, report, Report { ..report, partner_id: none })
      }
    }

    tab = bo.open("/catches")
    (shown, times) = (tab.texts(css("tbody td:nth-child(2)")), css("tbody td:nth-child(6)"))
    var searches = List<(Text, Text)>()  // with the time of a row that each has to find
    for at, time in tab.texts(times) {
      row = "tbody tr:nth-child({at + 1})"
      parts =
        tab.texts(css("{row} td:is(:nth-child(1), :nth-child(2), :nth-child(6)), {row} .badge"))
      for search in parts + [parts.join(" ")] { searches.push((search, copy time)) }
    }

    for (search, time) in searches {
      _ = lengths_found(tab, search)
      expect tab.texts(times).has(time)
    }

    for length in Set.of(shown) {
      for search in [length, Text(length.cut(' ').0)] {
        expect lengths_found(tab, search) == shown.filter(it => it == length).join(", ")
      }
    }
  })
}
