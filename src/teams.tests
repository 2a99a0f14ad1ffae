import tasks
import test_tabs { BrowserTab, css }
import server/scenarios { stored_rows, wait }
import ./account { signed_in }
import ./entries
import ./helpers {
  enter, entrant, Entrant, is_refused, lines_shown, rosters, short_derby, stocked_derby,
  with_two_teams,
}
import ./main { play }
import ./setup

with scenarios, test_tabs

// For a name that doesn't fit its type, which only a hand-made request can send.
fn refusal_of(organizer: Entrant, name: Str) -> Text {
  body = "\{\"derby_id\":\"{organizer.derby_id}\",\"team\":\{\"name\":\"{name}\"}}"
  reply = organizer.client.post("/_calls/teams/create", body)
  expect reply.status() == 400
  reply.body
}

test "a team that an earlier release saved with a hidden name can keep it" {
  var db = State {}
  db.teams.insert(("d", "t"), Team { details: TeamDetails { name: "Loons\u{fffc}" } })
  expect check_name(db, "d", "t", "Loons\u{fffc}") succeeds
  expect check_name(db, "d", "t", "Terns\u{fffc}") fails _
}

test "a team that breaks a rule is refused, with the reason, and adds no line" {
  play(() => {
    (olga, ann, bo, cy, di) = with_two_teams()
    _ = ann.land("Bass", 18, olga)
    outsider = entrant(stocked_derby(olga.client), "ed")
    for name in [" loons", "\u{ff2c}OONS"] {
      expect is_refused("has that name", () => olga.create_team(name, []))
      expect is_refused("has that name", () => olga.change_team("Herons", TeamDetails { name }))
    }

    expect is_refused("hidden character", () => olga.create_team("\u{202e}snooL", []))
    expect is_refused("cy is already on Herons", () => olga.create_team("Terns", [olga.id, cy.id]))
    expect is_refused("cy is already on Herons", () => olga.set_members("Loons", [
      ann.id,
      bo.id,
      cy.id,
    ]))
    expect is_refused("enter the derby first", () => olga.set_members("Loons", [outsider.id]))
    expect is_refused("up to four", () => olga.set_members("Loons", [
      olga.id,
      ann.id,
      bo.id,
      cy.id,
      di.id,
    ]))
    expect is_refused("on a team twice", () => olga.create_team("Terns", [olga.id, olga.id]))
    for name in ["", "é".repeat(61)] {
      expect refusal_of(olga, name).contains("up to 60 characters")
    }

    expect ann.create_team("Terns", []) fails e and e.kind is :forbidden
    expect ann.set_members("Loons", [ann.id]) fails e and e.kind is :forbidden
    expect ann.let_teammates_vouch(false) fails e and e.kind is :forbidden
    expect ann.delete_team("Herons") fails e and e.kind is :forbidden
    expect rosters(bo) == ["Herons: cy di", "Loons: ann bo"] and lines_shown(bo).is_empty()

    // A name and an angler are only taken in their own derby.
    _ = enter(ann.client, outsider.derby_id)
    enter(olga.client, outsider.derby_id).create_team("Loons", [ann.id, outsider.id])
    olga.create_team("é".repeat(60), [])
  })
}

test "each save of a team adds one line, which keeps the names of its time" {
  play(() => {
    (olga, ann, bo, cy, di) = with_two_teams()
    _ = ann.log(ann.report("Bass", 18, none))
    olga.set_members("Loons", [bo.id, ann.id])
    expect lines_shown(bo).is_empty()

    olga.create_team("Terns", [])
    olga.delete_team("Herons")
    olga.change_team("Loons", TeamDetails { name: "LOONS", member_ids: [ann.id, bo.id] })
    olga.change_team("LOONS", TeamDetails {
      name: "Divers",
      member_ids: [olga.id, di.id, cy.id, bo.id],
    })

    _ = ann.client.send(Server.account.rename(Edit.of("ann", "Annie")))
    expect rosters(ann) == ["Divers: bo cy di olga", "Terns: "]
    expect lines_shown(bo) == [
      "Renamed the team LOONS to Divers. ann left Divers. cy, di, and olga joined Divers. It had ann and bo, and now has bo, cy, di, and olga.",
      "Renamed the team Loons to LOONS.",
      "Deleted the team Herons, which had cy and di.",
      "Created the team Terns, with no members.",
    ]
  })
}

test "leaving the derby is leaving the team, with no line, and a stale save can't undo it" {
  play(() => {
    (olga, ann, bo, cy, di) = with_two_teams()
    _ = ann.land("Bass", 18, olga)
    herons = olga.team("Herons")
    di.client.send(Server.entries.withdraw(di.derby_id, di.id))
    olga.client.send(Server.entries.withdraw(bo.derby_id, bo.id))
    di.client.send(Server.entries.enter(di.derby_id))
    expect is_refused(
      "Nobody can leave",
      () => olga.client.send(Server.entries.withdraw(ann.derby_id, ann.id)),
    )

    renaming = Edit.of(herons.details, TeamDetails { ..herons.details, name: "Egrets" })
    expect olga.client.send(Server.teams.update(olga.derby_id, herons.id, renaming)) fails e
      and e.code == "changed_elsewhere"
    expect olga.client.send(Server.teams.delete(olga.derby_id, Seen.of(herons))) fails e
      and e.code == "changed_elsewhere"
    expect rosters(cy) == ["Herons: cy", "Loons: ann"] and lines_shown(cy).is_empty()
  })
}

test "teams go with their derby" {
  play(() => {
    (olga, _, _, _, _) = with_two_teams()
    elsewhere = enter(olga.client, stocked_derby(olga.client))
    elsewhere.create_team("Terns", [olga.id])
    olga.client.send(Server.setup.delete(olga.derby_id, Seen.of(short_derby())))
    expect stored_rows("teams").size == 1 and rosters(elsewhere) == ["Terns: olga"]
  })
}

test "of two organizers who put someone on different teams at the same moment, one succeeds" {
  play(() => {
    (olga, ann, _, _, _) = with_two_teams()
    _ = ann.land("Bass", 18, olga)
    (organizers, teams) =
      ([copy olga.client, signed_in("admin")], [olga.team("Loons"), olga.team("Herons")])
    replies = simulate(only: [], () => {
      tasks.map_index(2, i => {
        was = teams[i].details
        change = Edit.of(was, TeamDetails { ..was, member_ids: was.member_ids + [olga.id] })
        organizers[i].post_call(Server.teams.update(olga.derby_id, teams[i].id, change)).status()
      })
    })

    expect replies.sorted() == [200, 400]
    expect rosters(ann).count(it => it.ends_with("olga")) == 1 and lines_shown(ann).size == 1
  })
}

fn pick_member(tab: BrowserTab, name: Str) {
  tab.type("Members", name)
  tab.click(css("[role=option]", text: name))
}

test "an organizer keeps the teams and the setting on the Manage screen" {
  play(() => {
    (olga, ann, bo, _, _) = with_two_teams()
    _ = ann.land("Bass", 18, olga)
    tab = olga.open("/manage")
    expect tab.texts(css(".teams b")) == ["Herons", "Loons"]
    expect tab.texts(css(".teams small")) == ["cy and di", "ann and bo"]

    tab.click("Add a team")
    tab.type("Team name", " loons")
    for name in ["olga", "ann", "bo", "cy", "di"] { pick_member(tab, name) }
    tab.click("Create team")
    expect tab.has_text(css("dialog form"), "Another team in this derby has that name.")
    tab.type("Team name", "Terns")
    tab.click("Create team")
    expect tab.has_text(css("dialog form"), "A team can have up to four anglers.")
    tab.click("Remove: di")
    tab.click("Create team")
    expect tab.has_text(
      css("dialog form"),
      "ann is already on Loons. Take them off that team first.",
    )
    for name in ["ann", "bo", "cy"] {
      wait(1s)
      tab.click("Remove: {name}")
    }

    tab.click("Create team")
    expect rosters(bo) == ["Herons: cy di", "Loons: ann bo", "Terns: olga"]

    tab.click("Delete the team Herons")
    tab.click("Delete it")
    tab.click("Edit Loons")
    tab.type("Team name", "Divers")
    pick_member(tab, "cy")
    tab.click("Save team")
    expect tab.texts(css(".teams small")) == ["ann, bo, and cy", "olga"]

    expect tab.is_checked("Teammates may vouch for team fish")
    for _ in 0..2 {
      tab.click("Save setting")
      wait(1s)
      tab.click("Teammates may vouch for team fish")
      tab.click("Save setting")
      wait(1s)
    }

    lines = lines_shown(bo)
    expect lines.size == 5
      and lines[..2] == [
        "Changed “Teammates may vouch for team fish” from off to on.",
        "Changed “Teammates may vouch for team fish” from on to off.",
      ]
  })
}
