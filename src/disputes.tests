import calls { Seen }
import test_tabs { css }
import server/scenarios { kill, start, wait }
import ./helpers { Entrant, remove_species, with_olga_fishing }
import ./main { play }
import ./entries

with scenarios, test_tabs

fn disputes_shown(viewer: Entrant, id: Str) -> List<Text> {
  viewer.open("/catches/{id}").texts(css(".disputes li"))
}

test "a dispute stays on show after another partner vouches, and after a restart" {
  play(() => {
    (_, ann, bo, cy) = with_olga_fishing()
    (bass, shorter) = (ann.report("Bass", 19, bo), ann.report("Bass", 18.5, cy))
    id = ann.log(bass)
    bo.answer(id, bass, :disputed)
    expect bo.open("/catches").texts(css("tbody .badge")) == ["Disputed"]
    ann.correct(id, bass, shorter)
    inbox = cy.open("/vouch")
    expect inbox.texts(css(".disputes li")) == ["bo disputed it as: 19-inch Bass"]
    wait(1s)
    inbox.click("Vouch for ann's 18.5-inch Bass")
    _ = bo.land("Pike", 30, cy)
    if each(false, true) {
      kill()
      start([])
    }

    standings = bo.open("")
    expect standings.texts(css(".total")) == ["92.50", "75.00", "0.00", "0.00"]
    expect standings.texts(css("tbody tr:first-child .kept .badge")) == ["Was disputed"]
    expect standings.count(css(".kept .badge")) == 1
    expect bo.open("/catches").texts(css("tbody .badge"))
      == ["In the bag", "In the bag", "Was disputed"]
    anns_page = bo.open("/anglers/{ann.id}")
    expect anns_page.texts(css(".bag .badge")) == ["Was disputed"]
    expect anns_page.texts(css(".catches .badge")) == ["Was disputed", "In the bag"]
    expect ann.spreadsheet_column("Disputed by") == ["", "bo"]
    expect disputes_shown(cy, id) == ["bo disputed it as: 19-inch Bass"]

    own_page = ann.open("/catches/{id}")
    expect own_page.is_visible("Edit") and not own_page.is_visible("Delete")
    expect ann.delete(id, shorter) fails e and e.kind is :forbidden
  })
}

test "a disputed fish can't be deleted, until that partner vouches for it" {
  play(() => {
    (_, ann, bo, _) = with_olga_fishing()
    bass = ann.report("Bass", 19, bo)
    id = ann.log(bass)
    bo.answer(id, bass, :disputed)
    expect ann.delete(id, bass) fails e
      and e.message == "That fish has a dispute, so it can't be deleted."
    bo.answer(id, bass, :waiting)
    expect ann.delete(id, bass) fails e and e.kind is :forbidden
    bo.answer(id, bass, :vouched)
    expect disputes_shown(ann, id).is_empty()
    ann.delete(id, bass)
  })
}

test "a partner who vouches for another length or species leaves their dispute" {
  play(() => {
    (_, ann, bo, _) = with_olga_fishing()
    corrections = [
      (ann.report("Bass", 19, bo), ann.report("Bass", 18, bo), "19-inch Bass", 9_000),
      (ann.report("Bass", 24, bo), ann.report("Pike", 24, bo), "24-inch Bass", 6_000),
    ]

    for (first, second, shown, points) in corrections {
      id = ann.log(first)
      bo.answer(id, first, :disputed)
      ann.correct(id, first, second)
      bo.answer(id, second, :vouched)
      expect ann.sees(id).status is :in_bag and ann.sees(id).points == points
      expect disputes_shown(ann, id) == ["bo disputed it as: {shown}"]
    }
  })
}

test "each partner's latest dispute is kept, even once its species and its partner have gone" {
  play(() => {
    (olga, ann, bo, cy) = with_olga_fishing()
    id = ann.log(ann.report("Pike", 40, none))
    for (report, partner) in [
      (ann.report("Pike", 39, bo), bo),
      (ann.report("Pike", 38, cy), cy),
      (ann.report("Pike", 37, bo), bo),
    ] {
      ann.correct(id, ann.sees(id).report, report)
      partner.answer(id, report, :disputed)
    }

    ann.correct(id, ann.sees(id).report, ann.report("Bass", 5, none))
    remove_species(olga, 1)
    bo.client.send(Server.entries.withdraw(bo.derby_id, bo.id))
    expect disputes_shown(olga, id)
      == ["cy disputed it as: 38-inch Pike", "bo disputed it as: 37-inch Pike"]
    expect cy.open("/catches").texts(css("tbody .badge")) == ["Undersized", "Was disputed"]
    expect cy.spreadsheet_column("Disputed by") == [`"cy; bo"`]
  })
}
