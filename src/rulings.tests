import test_tabs { css }
import server/scenarios
import ./helpers { enter, march, on_the_water, with_olga_fishing }
import ./main { play }
import ./standings
import ./vouching
import ./logbook

with scenarios

test "a disqualified fish makes way for a spare, until it's reinstated" with test_tabs {
  play(() => {
    (admin, ann, bo) = on_the_water()
    (best, _, spare) =
      (ann.land("Bass", 20, bo), ann.land("Bass", 16, bo), ann.land("Bass", 14, bo))
    standings = Server.standings.all(ann.derby_id)
    tab = admin.open_tab("/derbies/{ann.derby_id}/catches/{best}")
    tab.click("Disqualify")
    tab.type("Reason", "Caught in the marina")
    tab.click("Disqualify it")
    expect tab.texts(css(".verdict")) == ["Admin disqualified it: Caught in the marina"]
    expect admin.send(standings)[0].total == 15_000 and ann.sees(spare).status is :in_bag
    expect admin.send(Server.standings.records(ann.derby_id))[0].length == 16

    tab.click("Reinstate")
    expect admin.send(standings)[0].total == 18_000 and ann.sees(spare).status is :spare
  })
}

test "nobody can get round a disqualification" {
  play(() => {
    (admin, ann, bo) = on_the_water()
    (bass, derby_id) = (ann.report("Bass", 20, bo), copy ann.derby_id)
    id = ann.log(bass)
    admin.send(Server.rulings.disqualify(derby_id, id, Seen.of(bass), "Snagged"))
    refusal = "That fish has been disqualified."
    expect ann.correct(id, bass, ann.report("Bass", 19, bo)) fails e and e.message == refusal
    expect ann.delete(id, bass) fails e and e.message == refusal
    expect bo.answer(id, bass, :vouched) fails e and e.message == refusal
    expect bo.client.send(Server.vouching.inbox(derby_id)).is_empty()
    expect bo.client.send(Server.rulings.reinstate(derby_id, id, Seen.of("Snagged"))) fails e
      and e.kind is :forbidden
    expect admin.send(Server.rulings.reinstate(derby_id, id, Seen.of("An older reason"))) fails e
      and e.code == "changed_elsewhere"
  })
}

test "an angler can't rule on a fish, and nor can the organizer who caught it" {
  play(() => {
    (admin, ann, bo) = on_the_water()
    organizer = enter(admin, ann.derby_id)
    bass = organizer.report("Bass", 20, bo)
    id = organizer.log(bass)
    for client in [admin, ann.client] {
      expect not client.send(Server.logbook.one(ann.derby_id, id)).may_rule
      expect client.send(
        Server.rulings.disqualify(ann.derby_id, id, Seen.of(bass), "Snagged")
      ) fails e and e.kind is :forbidden
    }
  })
}

test "a disqualified fish can't be logged again, until it's reinstated" {
  play(() => {
    (olga, ann, bo, cy) = with_olga_fishing()
    bass = Report { ..ann.report("Bass", 19, bo), caught_at: march("01T09:30") }
    shorter = Report { ..bass, length: 17 }
    (id, shorter_id) = (ann.log(bass), ann.log(shorter))
    olga.disqualify(id, "Tail pinched")

    refusal = "That fish was disqualified. Ask an organizer to reinstate it."
    again = Report { ..bass, caught_at: bass.caught_at + 40s, partner_id: cy.id }
    expect ann.log(again) fails e and e.message == refusal
    expect ann.correct(shorter_id, shorter, bass) fails e and e.message == refusal

    _ = ann.log(Report { ..bass, caught_at: march("01T09:31") })
    _ = ann.log(Report { ..bass, caught_at: bass.caught_at - 1s })
    _ = ann.log(Report { ..ann.report("Pike", 19, bo), caught_at: bass.caught_at })
    _ = bo.log(Report { ..bass, partner_id: ann.id })
    olga.reinstate(id, "Tail pinched")
    _ = ann.log(bass)
  })
}

test "a twin that was saved before the ruling is left to the organizer" {
  play(() => {
    (olga, ann, bo, cy) = with_olga_fishing()
    (id, twin_id) = (ann.land("Bass", 19, bo), ann.land("Bass", 19, bo))
    olga.disqualify(id, "Tail pinched")
    expect ann.sees(twin_id).status is :in_bag

    with_cy = ann.report("Bass", 19, cy)
    ann.correct(twin_id, ann.report("Bass", 19, bo), with_cy)
    cy.answer(twin_id, with_cy, :vouched)
    expect ann.sees(twin_id).status is :in_bag

    olga.disqualify(twin_id, "The same fish")
    olga.reinstate(id, "Tail pinched")
    expect ann.log(with_cy) fails e and e.message.starts_with("That fish was disqualified.")
  })
}
