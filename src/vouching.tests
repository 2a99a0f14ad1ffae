import calls { Edit }
import tasks
import test_tabs { css }
import server/scenarios { becomes_true, kill, start, wait }
import ./helpers { enter, entrant, march, on_the_water }
import ./main { play }
import ./logbook
import ./catches
import ./derbies
import ./species

with scenarios

test "a fish counts while its partner vouches for it, and only then" {
  play(() => {
    (_, ann, bo) = on_the_water()
    bass = ann.report("Bass", 15, bo)
    id = ann.log(bass)
    expect ann.sees(id).status is :waiting and ann.sees(id).would_add == 7_500
    bo.answer(id, bass, :vouched)
    kill()
    start([])
    expect ann.sees(id).status is :in_bag and ann.sees(id).would_add is none
    bo.answer(id, bass, :disputed)
    expect ann.sees(id).status is :disputed
  })
}

test "the angler, a bystander and an organizer can't vouch" {
  play(() => {
    (admin, ann, bo) = on_the_water()
    (bass, alone) = (ann.report("Bass", 15, bo), ann.report("Bass", 15, none))
    id = ann.log(bass)
    expect ann.answer(id, bass, :vouched) fails e
      and e.message == "You can't vouch for your own fish."
    for other in [entrant(ann.derby_id, "cy"), enter(admin, ann.derby_id)] {
      expect other.answer(id, bass, :vouched) fails e and e.kind is :forbidden
      expect not other.client.send(Server.logbook.one(ann.derby_id, id)).may_answer
    }

    expect bo.answer(ann.log(alone), alone, :vouched) fails e and e.kind is :forbidden
    expect ann.sees(id).status is :waiting
  })
}

test "any change to a report cancels the vouching, even if it's changed back" {
  play(() => {
    (_, ann, bo) = on_the_water()
    (bass, cy) = (ann.report("Bass", 15, bo), entrant(ann.derby_id, "cy"))
    changes = [
      ann.report("Bass", 15.25, bo),
      ann.report("Bass", 14, bo),
      ann.report("Perch", 15, bo),
      ann.report("Bass", 15, cy),
      Report { ..bass, caught_at: march("01T07:00") },
    ]

    for changed in changes {
      id = ann.land("Bass", 15, bo)
      ann.correct(id, bass, bass)
      expect ann.sees(id).status is :in_bag
      ann.correct(id, bass, changed)
      expect ann.sees(id).status is :waiting
      ann.correct(id, changed, bass)
      expect ann.sees(id).status is :waiting
    }
  })
}

test "when a vouch races a correction, the new length is never vouched for" {
  play(() => {
    (_, ann, bo) = on_the_water()
    (bass, longer) = (ann.report("Bass", 15, bo), ann.report("Bass", 19, bo))
    id = ann.log(bass)
    vouch = Server.vouching.answer(bo.derby_id, id, Seen.of(bass), :vouched)
    correction = Server.catches.correct(ann.derby_id, id, Edit.of(bass, longer))
    _ = simulate(only: [], () => {
      tasks.map_index(2, i => if i == 0 {
        bo.client.post_call(vouch)
      } else {
        ann.client.post_call(correction)
      })
    })

    expect ann.sees(id).report == longer and ann.sees(id).status is :waiting
    expect bo.answer(id, bass, :vouched) fails e and e.code == "changed_elsewhere"
  })
}

test "a fish of the minimum length counts, and a shorter one can't even be vouched for" {
  play(() => {
    (_, ann, bo) = on_the_water()
    expect ann.sees(ann.land("Bass", 12, bo)).status is :in_bag
    short = ann.report("Bass", 11.75, bo)
    id = ann.log(short)
    expect bo.answer(id, short, :vouched) fails e and e.message.contains("under the minimum")
    expect ann.sees(id).status is :undersized and ann.sees(id).points is none
  })
}

test "a vouched fish stops counting if the minimum is raised past it" {
  play(() => {
    (admin, ann, bo) = on_the_water()
    (id, other_id) = (ann.land("Bass", 13, bo), ann.land("Bass", 14, bo))
    bass = copy admin.send(Server.derbies.one(ann.derby_id)).species[0]
    stricter = Edit.of(bass.details, helpers.kind("Bass", 14, 28))
    _ = admin.send(Server.species.update(ann.derby_id, bass.id, stricter))
    expect ann.sees(id).status is :undersized
    expect ann.sees(other_id).status is :in_bag and ann.sees(other_id).points == 5_000
  })
}

test "a partner is shown just the fish that wait for them, and answers each" with test_tabs {
  play(() => {
    (_, ann, bo) = on_the_water()
    cy = entrant(ann.derby_id, "cy")
    _ = ann.land("Trout", 15, bo)
    _ = (ann.log(ann.report("Bass", 11, bo)), ann.log(ann.report("Perch", 9, cy)))
    _ = bo.log(bo.report("Bass", 14, ann))
    bass = ann.log(ann.report("Bass", 15, bo))
    tab = bo.client.open_tab("/")
    expect tab.is_visible("1 to vouch for")

    tab.visit("/derbies/{ann.derby_id}/vouch")
    pike = cy.log(cy.report("Pike", 30, bo))
    expect becomes_true(
      5s,
      () => tab.texts(css(".requests h3")) == ["15-inch Bass", "30-inch Pike"],
    )
    expect tab.texts(css(".to-vouch")) == ["2"]
    wait(1s)
    tab.click("Vouch for ann's 15-inch Bass")
    wait(1s)
    tab.click("Dispute cy's 30-inch Pike")
    expect tab.is_visible("Nothing is waiting for you") and tab.count(css(".to-vouch")) == 0
    expect bo.sees(bass).status is :in_bag and bo.sees(pike).status is :disputed
  })
}

test "a partner whose screen has changed under them has to look again" with test_tabs {
  play(() => {
    (_, ann, bo) = on_the_water()
    bass = ann.report("Bass", 15, bo)
    id = ann.log(bass)
    tab = bo.client.open_tab("/derbies/{ann.derby_id}/catches/{id}")
    tab.hide()
    ann.correct(id, bass, ann.report("Bass", 19, bo))
    tab.show()
    wait(2s)
    tab.click("Vouch for ann's 19-inch Bass")
    expect tab.has_text(css("body"), "changed since") and ann.sees(id).status is :waiting
    tab.click("Dispute ann's 19-inch Bass")
    expect tab.is_visible("bo disputes the measurement. Correcting it asks them again.")
  })
}
