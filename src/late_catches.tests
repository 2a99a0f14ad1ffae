import calls { Edit }
import test_tabs { css }
import server/scenarios { wait }
import ./helpers {
  change_derby, Entrant, lines_shown, march, short_derby, with_olga_fishing, with_two_teams,
}
import ./main { play }
import ./notes
import ./rows { DerbyDetails, Report }

with scenarios, test_tabs

const mark = "Logged after fishing ended"

// When its page says that the catch was logged, and then any mark that it has there.
fn logging_shown(viewer: Entrant, id: Str) -> List<Text> {
  tab = viewer.open("/catches/{id}")
  tab.texts(css(".logged dd")) + tab.texts(css(".marks .badge"))
}

test "a length that's given after fishing ends is marked, for as long as the hours stand" {
  play(() => {
    (olga, ann, bo, cy) = with_olga_fishing()
    bass = Report { ..ann.report("Bass", 16, bo), caught_at: march("01T09:30") }
    pike = Report { ..ann.report("Pike", 30, bo), caught_at: march("01T09:30") }
    (bass_id, pike_id) = (ann.log(bass), ann.log(pike))
    bo.answer(bass_id, bass, :vouched)
    bo.answer(pike_id, pike, :vouched)

    wait(260m)
    (longer, with_cy) = (Report { ..bass, length: 17 }, Report { ..pike, partner_id: cy.id })
    ann.correct(bass_id, bass, longer)
    ann.correct(pike_id, pike, with_cy)
    expect bo.open("/vouch").is_visible(mark) and not cy.open("/vouch").is_visible(mark)
    bo.answer(bass_id, longer, :vouched)
    cy.answer(pike_id, with_cy, :vouched)

    expect logging_shown(cy, bass_id) == ["Mar 1, 2027, 2:20 PM", mark]
    expect logging_shown(cy, pike_id) == ["Mar 1, 2027, 10:00 AM"]
    (standings, anns_page) = (cy.open(""), cy.open("/anglers/{ann.id}"))
    expect standings.texts(css(".total"))[0] == "160.00"
    expect standings.texts(css(".kept:first-child .badge")) == [mark]
    expect standings.count(css(".kept .badge")) == 1
    expect anns_page.texts(css(".bag .badge")) == [mark]
    expect anns_page.texts(css(".catches .badge")) == ["In the bag", mark, "In the bag"]
    expect cy.open("/catches").texts(css("tbody .badge")) == ["In the bag", "In the bag", mark]
    expect cy.spreadsheet_column("Logged (UTC)") == ["2027-03-01 10:00", "2027-03-01 14:20"]
    warning = "1 fish in a bag was logged after fishing ended."
    manage = olga.open("/manage")
    manage.click("Make the results final")
    expect manage.has_text(css("dialog[open]"), warning)

    change_derby(olga, DerbyDetails { ..short_derby(), ends: march("01T14:30") })
    expect logging_shown(cy, bass_id) == ["Mar 1, 2027, 2:20 PM"]
    expect not cy.open("").is_visible(mark)
    expect not olga.open("/manage").has_text(css("main"), "logged after fishing ended")
    expect lines_shown(cy) == ["Moved the end from Mar 1, 2027, 2:00 PM to Mar 1, 2027, 2:30 PM."]
  })
}

test "only a new species, length or time moves when a catch was logged" {
  play(() => {
    (olga, ann, bo, _) = with_olga_fishing()
    bass = ann.report("Bass", 25, bo)
    ids = [ann.log(bass), ann.log(bass), ann.log(bass)]
    wait(5h)
    bo.answer(ids[0], bass, :disputed)
    bo.answer(ids[0], bass, :vouched)
    olga.disqualify(ids[0], "Snagged")
    olga.reinstate(ids[0], "Snagged")
    _ = ann.client.send(Server.notes.save(ann.derby_id, ids[0], Edit.of("", "The dam")))
    ann.correct(ids[0], bass, bass)
    expect logging_shown(bo, ids[0]) == ["Mar 1, 2027, 10:00 AM"]

    corrections = [
      ann.report("Pike", 25, bo),
      ann.report("Bass", 24, bo),
      Report { ..bass, caught_at: bass.caught_at - 1s },
    ]

    for at, corrected in corrections {
      ann.correct(ids[at], bass, corrected)
      ann.correct(ids[at], corrected, bass)
      expect logging_shown(bo, ids[at]) == ["Mar 1, 2027, 3:00 PM", mark]
    }
  })
}

test "the warning before final results counts only the late fish that are in bags" {
  play(() => {
    (olga, ann, bo, _) = with_olga_fishing()
    _ = ann.land("Bass", 18, bo)
    wait(5h)
    _ = (ann.land("Bass", 17, bo), ann.land("Bass", 16, bo), bo.land("Pike", 30, ann))
    pike = ann.report("Pike", 39, bo)
    bo.answer(ann.log(pike), pike, :disputed)
    expect olga.open("/manage")
      .has_text(css("main"), "2 fish in bags were logged after fishing ended.")
    expect bo.open("/catches").texts(css("tbody tr:first-child .badge")) == ["Disputed", mark]
  })
}

test "the warning before final results counts late fish in teams' bags, and each fish once" {
  play(() => {
    (olga, ann, bo, cy, _) = with_two_teams()
    _ = (ann.land("Bass", 20, bo), ann.land("Bass", 19, bo))
    wait(260m)
    _ = (ann.land("Bass", 16, cy), bo.land("Pike", 30, cy))
    expect olga.open("/manage")
      .has_text(css("main"), "1 fish in a bag was logged after fishing ended.")

    olga.let_teammates_vouch(false)
    expect olga.open("/manage")
      .has_text(css("main"), "2 fish in bags were logged after fishing ended.")
    tab = cy.open("")
    expect tab.texts(css(".team-standings .kept:first-child b")) == ["16 in"]
    expect tab.texts(css(".team-standings .kept:first-child .badge")) == [mark]
  })
}
