// "Vouch for all" on the server. vouch_screen.tests has the button.
import calls { Edit }
import tasks
import server/scenarios { becomes_true, kill, start, stored_rows, wait }
import ./anglers
import ./catches
import ./helpers {
  all_vouched, all_waiting, at_the_dock, change_species, Entrant, kind, log_for, log_the_five,
  make_final, statuses, totals, with_two_teams,
}
import ./main { play }
import ./team_standings
import ./team_targets

with scenarios

// Everything that a bag, a total or a target is shown by.
fn figures(boat: [Entrant]) -> Text {
  (client, derby_id) = (copy boat[0].client, copy boat[0].derby_id)
  pages = boat.map(it => client.post_call(Server.anglers.one(derby_id, it.id)))
    + boat.map(it => client.post_call(Server.team_targets.of(derby_id, it.id)))
    + [client.post_call(Server.team_standings.all(derby_id))]
  expect pages.all(reply => reply.status() == 200)
  pages.map(reply => copy reply.body).join("\n")
}

test "a batch leaves anglers and teams as vouching for its fish one at a time does" {
  play(() => {
    (olga, ann, bo, cy, di) = with_two_teams()
    teammates_may_vouch = each(true, false)
    olga.let_teammates_vouch(teammates_may_vouch)
    five = log_the_five(ann, cy, bo)
    for fish in five.reversed() { bo.answer(fish.id, fish.report, :vouched) }
    (one_at_a_time, rows) = (figures([ann, bo, cy, di]), stored_rows("catches"))
    for fish in five { bo.answer(fish.id, fish.report, :waiting) }
    expect totals(di) == ("Herons 0, Loons 0", "")

    expect bo.vouch_for(five) == 5
    expect figures([ann, bo, cy, di]) == one_at_a_time and stored_rows("catches") == rows
    expect totals(di).1 == "ann 26000, cy 8000"
    expect totals(di).0
      == if teammates_may_vouch { "Loons 26000, Herons 8000" } else { "Herons 8000, Loons 0" }
  })
}

test "an organizer's batch adds no line to the list of changes" {
  play(() => {
    (olga, ann, _, cy) = at_the_dock()
    expect olga.vouch_for(log_the_five(ann, cy, olga)) == 5
    expect statuses(ann) == all_vouched and stored_rows("changes").is_empty()
  })
}

test "a batch leaves out a fish that was logged after the partner looked" {
  play(() => {
    (_, ann, bo, cy) = at_the_dock()
    five = log_the_five(ann, cy, bo)
    _ = log_for(ann, "Pike", 50, bo)
    expect bo.vouch_for(five) == 5
    expect statuses(ann) == "{all_vouched} waiting"
  })
}

type Mishap = corrected | given_to_another | deleted | disputed | disqualified | undersized

test "if a batch's last fish isn't as the partner saw it, none is vouched for" {
  play(() => {
    (olga, ann, bo, cy) = at_the_dock()
    five = log_the_five(ann, cy, bo)
    ShownFish { id, report } = five[4]
    match each(Mishap.all) {
      :corrected => cy.correct(id, report, Report { ..report, length: 12 })
      :given_to_another => cy.correct(id, report, Report { ..report, partner_id: ann.id })
      :deleted => cy.delete(id, report)
      :disputed => bo.answer(id, report, :disputed)
      :disqualified => olga.disqualify(id, "Snagged")
      :undersized => change_species(olga, 2, kind("Perch", 11, 12.5))
    }

    before = statuses(ann)
    expect bo.vouch_for(five) fails e and e.code == "changed_elsewhere"
    expect statuses(ann) == before and totals(ann).1 == ""
  })
}

test "a batch is refused if it has another's fish, a disputed one, or one twice" {
  play(() => {
    (olga, ann, bo, cy) = at_the_dock()
    five = log_the_five(ann, cy, bo)
    for other in [olga, ann, cy] { expect other.vouch_for(five) fails _ }

    // Cy disputed it, so Bo has to answer for it by itself.
    ShownFish { id, report } = log_for(ann, "Bass", 21, cy)
    cy.answer(id, report, :disputed)
    passed_on = ShownFish { id, report: ann.report("Bass", 21, bo) }
    ann.correct(id, report, passed_on.report)
    strays = [passed_on, log_for(bo, "Pike", 30, ann), log_for(ann, "Pike", 30, none), five[4]]
    for stray in strays { expect bo.vouch_for(five + [stray]) fails _ }
    expect statuses(ann) == "{all_waiting} waiting waiting needs_partner"

    wait(5h)
    make_final(olga.client, olga.derby_id)
    expect bo.vouch_for(five) fails e and e.message.contains("final")
  })
}

test "when a batch races a correction and a new catch, neither is vouched for" {
  play(() => {
    (_, ann, bo, cy) = at_the_dock()
    five = log_the_five(ann, cy, bo)
    (perch, pike) = (copy five[4], ann.report("Pike", 50, bo))
    replies = simulate(only: [], () => {
      tasks.map_index(3, i => match i {
        0 => bo.client.post_call(Server.batches.vouch(bo.derby_id, Seen.of(five)))
        1 => ann.client.post_call(Server.catches.log(ann.derby_id, pike))
        else => {
          longer = Edit.of(perch.report, Report { ..perch.report, length: 12 })
          cy.client.post_call(Server.catches.correct(cy.derby_id, perch.id, longer))
        }
      })
    })

    expect statuses(ann)
      == if replies[0].status() == 200 {
        "in_bag in_bag spare in_bag waiting waiting"
      } else {
        "{all_waiting} waiting"
      }
  })
}

test "a batch is saved whole or not at all, even if the server crashes or its disk fails" {
  play(() => {
    (_, ann, bo, cy) = at_the_dock()
    vouching = Server.batches.vouch(bo.derby_id, Seen.of(log_the_five(ann, cy, bo)))
    same_call = bo.client.with_header("idempotency-key", "the-five")
    _ = simulate(() => same_call.post_call(vouching))
    after = statuses(ann)
    expect after == all_waiting or after == all_vouched
    expect same_call.send(vouching) == 5 and statuses(ann) == all_vouched
  })
}
