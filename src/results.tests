import calls { Edit }
import test_tabs { BrowserTab, css }
import server/scenarios { TestClient, kill, start, wait }
import ../share/scoring { points_text }
import ./account { joined, signed_in }
import ./helpers {
  busy_morning, enter, Entrant, is_refused, kind, land_anns_five, land_bos_two, make_final,
  on_the_water, spring_derby, totals, with_olga_fishing, with_two_teams,
}
import ./main { play }
import ./derbies
import ./entries
import ./rulings
import ./species
import ./setup
import ./logbook
import ./vouching
import ./rows { TeamDetails }
import ./standings
import ./team_standings

with scenarios

test "an organizer makes the results final after fishing ends, and can reopen them" with test_tabs {
  play(() => {
    (admin, ann, bo) = busy_morning()
    _ = bo.log(bo.report("Trout", 20, ann))
    expect make_final(admin, ann.derby_id) fails e and e.message.contains("until fishing has ended")
    wait(9h)
    tab = admin.open_tab("/derbies/{ann.derby_id}/manage")
    expect tab.has_text(css("main"), "2 fish are still waiting for a vouch, and wouldn't count.")
    tab.click("Make the results final")
    tab.click("Make them final")
    expect tab.texts(css(".winners")) == ["ann wins, with 400.00 points"]

    anns_tab = ann.client.open_tab("/derbies/{ann.derby_id}/anglers/{ann.id}")
    expect not anns_tab.is_visible("Log a catch") and anns_tab.count(css(".target")) == 0

    tab.click("Manage")
    tab.click("Reopen the derby")
    tab.click("Reopen it")
    expect ann.client.send(Server.derbies.one(ann.derby_id)).phase is :weigh_in
  })
}

test "anglers who are tied share the win" with test_tabs {
  play(() => {
    (admin, ann, bo) = on_the_water()
    _ = (ann.land("Bass", 16, bo), bo.land("Pike", 32, ann))
    wait(9h)
    make_final(admin, ann.derby_id)
    tab = bo.client.open_tab("/derbies/{ann.derby_id}")
    expect tab.texts(css(".winners")) == ["ann and bo share the win, with 80.00 points"]
  })
}

test "a late vouch that the organizer hasn't seen stops the final results" {
  play(() => {
    (admin, ann, bo) = on_the_water()
    wait(9h)
    seen = Seen.of(admin.send(Server.results.tally(ann.derby_id)))
    _ = ann.land("Bass", 16, bo)
    expect admin.send(Server.results.finalize(ann.derby_id, seen)) fails e
      and e.message.contains("standings have just changed")
    expect ann.client.send(Server.results.finalize(ann.derby_id, seen)) fails e
      and e.kind is :forbidden
    expect ann.client.send(Server.results.reopen(ann.derby_id)) fails e and e.kind is :forbidden
  })
}

test "an organizer is warned of a fish that has no partner yet" with test_tabs {
  play(() => {
    (admin, ann, bo) = on_the_water()
    (disputed, short) = (bo.report("Bass", 19, ann), bo.report("Bass", 11, none))
    ann.answer(bo.log(disputed), disputed, :disputed)
    _ = (bo.log(short), ann.log(ann.report("Bass", 20, none)))
    wait(9h)
    tab = admin.open_tab("/derbies/{ann.derby_id}/manage")
    expect tab.has_text(css("main"), "1 fish is still waiting for a vouch, and wouldn't count.")
  })
}

const are_final = "results are final"

test "nothing changes once the results are final, even after a restart" {
  play(() => {
    (admin, ann, bo) = on_the_water()
    (bass, derby_id, details) = (ann.report("Bass", 16, bo), copy ann.derby_id, spring_derby())
    (id, trout) = (ann.log(bass), copy admin.send(Server.derbies.one(derby_id)).species[3])
    wait(9h)
    make_final(admin, derby_id)
    kill()
    start([])

    expect is_refused(are_final, () => { _ = ann.log(bass) })
    expect is_refused(are_final, () => ann.correct(id, bass, ann.report("Bass", 17, bo)))
    expect is_refused(are_final, () => ann.delete(id, bass))
    expect is_refused(are_final, () => bo.answer(id, bass, :vouched))
    expect is_refused(are_final, () => { _ = enter(joined("cy"), derby_id) })
    expect is_refused(are_final, () => admin.send(Server.entries.withdraw(derby_id, bo.id)))
    expect is_refused(
      are_final,
      () => admin.send(Server.rulings.disqualify(derby_id, id, Seen.of(bass), "Late")),
    )
    expect is_refused(
      are_final,
      () => admin.send(Server.species.add(derby_id, kind("Carp", 10, 30))),
    )
    expect is_refused(are_final, () => admin.send(Server.species.remove(derby_id, Seen.of(trout))))
    expect is_refused(are_final, () => {
      _ = admin.send(Server.setup.update(derby_id, Edit.of(details, details)))
    })

    shown = bo.client.send(Server.logbook.one(derby_id, id))
    expect not shown.may_answer and bo.client.send(Server.vouching.inbox(derby_id)).is_empty()
  })
}

test "a team's unseen new total stops the final results, and final results freeze teams"
    with test_tabs {
  play(() => {
    (olga, ann, bo, _, _) = with_two_teams()
    admin = enter(signed_in("admin"), olga.derby_id)
    _ = land_anns_five(olga, ann)
    land_bos_two(olga, bo)
    wait(270m)
    seen = Seen.of(olga.client.send(Server.results.tally(olga.derby_id)))
    tab = olga.open("/manage")
    tab.click("Make the results final")
    admin.set_members("Loons", [ann.id])
    wait(5s)
    tab.click("Make them final")
    expect tab.has_text(css("[role=alert]"), "this has changed since you opened it")
    expect olga.client.send(Server.results.finalize(olga.derby_id, seen)) fails e
      and e.message.contains("standings have just changed")
    expect ann.client.send(Server.derbies.one(ann.derby_id)).phase is :weigh_in

    wait(5s)
    tab.click("Make the results final")
    tab.click("Make them final")
    expect tab.texts(css(".winners")) == ["ann wins, with 425.00 points"]
    expect tab.texts(css(".team-standings .total")) == ["285.00", "0.00"]
    expect is_refused(are_final, () => olga.create_team("Terns", []))
    expect is_refused(are_final, () => olga.change_team("Herons", TeamDetails { name: "Egrets" }))
    expect is_refused(are_final, () => olga.set_members("Loons", [ann.id, bo.id]))
    expect is_refused(are_final, () => olga.delete_team("Herons"))
    expect is_refused(are_final, () => olga.let_teammates_vouch(false))

    olga.client.send(Server.results.reopen(olga.derby_id))
    olga.set_members("Loons", [ann.id, bo.id])
    expect totals(ann).0 == "Loons 41250, Herons 0"
  })
}

// ## The question

// Fishing has ended, and Cy's bass of 100 leads Ann's of 90. Returns Olga, Bo and the id of Cy's.
fn with_cy_ahead() -> (Entrant, Entrant, Text) {
  (olga, ann, bo, cy) = with_olga_fishing()
  _ = ann.land("Bass", 18, bo)
  id = cy.land("Bass", 20, bo)
  wait(5h)
  (olga, bo, id)
}

// Presses the button, and returns what the question says.
fn ask(tab: BrowserTab) -> Text {
  wait(1s)
  tab.click("Make the results final")
  tab.texts(css("dialog[open] p")).join(" ")
}

const none_waiting = "No fish is waiting for a vouch."

test "the question before final results names the winner, even one who has just taken the lead"
    with test_tabs {
  play(() => {
    (olga, bo, id) = with_cy_ahead()
    tab = olga.open("")
    expect tab.texts(css(".angler-cell .name"))[0] == "cy"
    is_saving = each(false, true)
    if is_saving {
      tab.click("Manage")
      tab.type("Water", "Loon Pond")
      tab.set_network(:late_request(4s), only: "setup/update")
      tab.click("Save details")
    } else {
      tab.click("Species")
    }

    bo.answer(id, bo.sees(id).report, :disputed)
    wait(5s)
    if not is_saving { tab.click("Manage") }
    expect ask(tab) == "ann would win, with 90.00 points. {none_waiting}"
    tab.click("Make them final")
    expect tab.texts(css(".winners")) == ["ann wins, with 90.00 points"]
  })
}

test "a total that changes while the organizer is asked stops the final results, even during a save"
    with test_tabs {
  play(() => {
    (olga, bo, id) = with_cy_ahead()
    tab = olga.open("/manage")
    if each(false, true) {
      tab.type("Water", "Loon Pond")
      tab.set_network(:late_request(4s), only: "setup/update")
      tab.click("Save details")
    }

    expect ask(tab) == "cy would win, with 100.00 points. {none_waiting}"
    bo.answer(id, bo.sees(id).report, :disputed)
    wait(5s)
    tab.click("Make them final")
    expect tab.has_text(css("[role=alert]"), "changed")
    expect bo.client.send(Server.derbies.one(bo.derby_id)).phase is :weigh_in

    expect ask(tab) == "ann would win, with 90.00 points. {none_waiting}"
    tab.click("Make them final")
    expect tab.texts(css(".winners")) == ["ann wins, with 90.00 points"]
  })
}

test "a total that changed on Manage before the question, or changed back, stops the final results"
    with test_tabs {
  play(() => {
    (olga, bo, id) = with_cy_ahead()
    (tab, is_undone) = (olga.open("/manage"), each(false, true))
    if is_undone { _ = ask(tab) }
    bo.answer(id, bo.sees(id).report, :disputed)
    wait(5s)
    if is_undone { bo.answer(id, bo.sees(id).report, :vouched) } else { _ = ask(tab) }
    wait(5s)
    tab.click("Make them final")
    expect tab.has_text(css("[role=alert]"), "changed")
    expect bo.client.send(Server.derbies.one(bo.derby_id)).phase is :weigh_in
  })
}

test "the question before final results names all who tie, and the winning team" with test_tabs {
  play(() => {
    (olga, ann, bo, cy, di) = with_two_teams()
    olga.set_members("Loons", [ann.id])
    _ = (ann.land("Bass", 16, bo), cy.land("Pike", 32, bo), di.land("Perch", 7, bo))
    wait(5h)
    tied = "ann and cy would share the win, with 80.00 points."
    expect ask(olga.open("/manage"))
      == "{tied} Of the teams, Herons would win, with 136.00 points. {none_waiting}"

    olga.set_members("Herons", [cy.id])
    expect ask(olga.open("/manage"))
      == "{tied} Of the teams, Herons and Loons would share the win, with 80.00 points. {none_waiting}"

    olga.set_members("Herons", [])
    olga.set_members("Loons", [bo.id])
    expect ask(olga.open("/manage")) == "{tied} No team has scored. {none_waiting}"
  })
}

test "if no fish counts, the organizer is told so, and can still make the results final"
    with test_tabs {
  play(() => {
    (olga, ann, bo, _) = with_olga_fishing()
    if each(false, true) { olga.create_team("Loons", [ann.id]) }
    _ = ann.log(ann.report("Bass", 20, bo))
    wait(5h)
    tab = olga.open("/manage")
    expect ask(tab) == "Nobody has scored. 1 fish is still waiting for a vouch, and wouldn't count."
    tab.click("Make them final")
    expect bo.client.send(Server.derbies.one(bo.derby_id)).phase is :final
  })
}

test "a winner's unseen new name stops the final results, and a loser's doesn't" {
  play(() => {
    (olga, ann, bo, cy, _) = with_two_teams()
    _ = (ann.land("Bass", 18, bo), cy.land("Bass", 20, bo))
    wait(5h)
    seen = Seen.of(olga.client.send(Server.results.tally(olga.derby_id)))
    (is_winner, is_team) = (each(false, true), each(false, true))
    if is_team {
      team = olga.team(if is_winner { "Herons" } else { "Loons" }).details
      olga.change_team(team.name, TeamDetails { ..team, name: "Terns" })
    } else {
      (angler, name) = if is_winner { (cy, "cy") } else { (ann, "ann") }
      _ = angler.client.send(Server.account.rename(Edit.of(Text(name), "zed")))
    }

    reply = olga.client.post_call(Server.results.finalize(olga.derby_id, seen))
    expect reply.status() == if is_winner { 400 } else { 200 }
  })
}

type Swing = bass(angler: Rival, is_long: Bool) | dispute_latest | switch_teams
type Rival = ann | cy | di
type Swings = List<Swing> where it.size <= 3

// Who has first place, and with what: the anglers, and then the teams.
fn leaders(viewer: Entrant) -> List<Text> {
  anglers = viewer.client.send(Server.standings.all(viewer.derby_id)).filter(it => it.place == 1)
  teams = viewer.client.send(Server.team_standings.all(viewer.derby_id)).filter(it => it.place == 1)
  anglers.map(it => copy it.angler.name)
    + anglers[..min(1, anglers.size)].map(it => points_text(it.total))
    + teams.map(it => copy it.name)
    + teams[..min(1, teams.size)].map(it => points_text(it.total))
}

fn names_and_totals_in(question: Str) -> List<Text> {
  names: [Str] = ["olga", "ann", "bo", "cy", "di", "Herons", "Loons"]
  words = question.replace(",", "").words().list().map(word => Text(word))
  words.filter(word => names.has(word) or word.ends_with(".00"))
}

test "whenever the lead changes, results become final only with the winners that the question named" (
  before_manage: Swings,
  on_manage: Swings,
  once_asked: Swings,
  is_saving: Bool,
) with test_tabs {
  set_time_limit(2m)
  play(() => {
    (olga, ann, bo, cy, di) = with_two_teams()
    wait(5h)
    var latest = ann.land("Bass", 16, bo), is_on_a_team = true
    tab = olga.open("")
    var question = "", totals_when_asked = totals(bo)
    for stage, swings in [before_manage, on_manage, once_asked] {
      if stage == 1 { tab.click("Manage") }
      if stage == 1 and is_saving {
        tab.type("Water", "Loon Pond")
        tab.set_network(:late_request(4s), only: "setup/update")
        tab.click("Save details")
      }

      if stage == 2 { (question, totals_when_asked) = (ask(tab), totals(bo)) }
      for swing in swings {
        match swing {
          :bass(angler, is_long) =>
            latest = [ann, cy, di][Int(angler)].land("Bass", if is_long { 20 } else { 16 }, bo)
          :dispute_latest => bo.answer(latest, bo.sees(latest).report, :disputed)
          :switch_teams => {
            is_on_a_team = not is_on_a_team
            olga.set_members("Herons", if is_on_a_team { [cy.id, di.id] } else { [di.id] })
          }
        }
      }

      wait(5s)
    }

    tab.click("Make them final")
    if bo.client.send(Server.derbies.one(bo.derby_id)).phase is not :final {
      question = ask(tab)
      tab.click("Make them final")
    } else {
      expect totals(bo) == totals_when_asked
    }

    expect bo.client.send(Server.derbies.one(bo.derby_id)).phase is :final
    expect names_and_totals_in(question) == leaders(bo)
  })
}
