import calls { Edit }
import tasks
import test_tabs { BrowserTab, css, role }
import server/scenarios { becomes_true, kill, start, stored_rows, wait }
import ../share/lengths { Length, number_text }
import ./anglers
import ./catches
import ./helpers {
  at_the_dock, change_species, enter, Entrant, is_refused, kind, lines_shown, make_final,
  stocked_derby, totals, with_two_teams,
}
import ./logbook
import ./main { play }
import ./team_standings
import ./team_targets

with scenarios, test_tabs

fn log_for(angler: Entrant, species_name: Str, length: Length, partner: Entrant?) -> ShownFish {
  report = angler.report(species_name, length, partner)
  ShownFish { id: angler.log(report), report }
}

// Ann's are 95, 90, 85 and 75, of which the 85 is a third bass. Cy's is 80.
fn log_the_five(ann: Entrant, cy: Entrant, partner: Entrant) -> List<ShownFish> {
  anns: [(Str, Length)] = [("Bass", 19), ("Bass", 18), ("Bass", 17), ("Pike", 30)]
  anns.map(((name, length)) => log_for(ann, name, length, partner))
    + [log_for(cy, "Perch", 10, partner)]
}

// In the order that they were logged.
fn statuses(viewer: Entrant) -> Text {
  listed = viewer.client.send(Server.logbook.all(viewer.derby_id))
  listed.reversed().map(it => it.status.name).join(" ")
}

const all_waiting = "waiting waiting waiting waiting waiting"
const all_vouched = "in_bag in_bag spare in_bag in_bag"

// Everything that a bag, a total or a target is shown by.
fn figures(boat: [Entrant]) -> Text {
  (client, derby_id) = (copy boat[0].client, copy boat[0].derby_id)
  pages = boat.map(it => client.post_call(Server.anglers.one(derby_id, it.id)))
    + boat.map(it => client.post_call(Server.team_targets.of(derby_id, it.id)))
    + [client.post_call(Server.team_standings.all(derby_id))]
  expect pages.all(reply => reply.status() == 200)
  pages.map(reply => copy reply.body).join("\n")
}

test "anglers and teams come out as they do when the fish are vouched for one at a time" {
  play(() => {
    (olga, ann, bo, cy, di) = with_two_teams()
    teammates_may_vouch = each(true, false)
    olga.let_teammates_vouch(teammates_may_vouch)
    five = log_the_five(ann, cy, bo)
    for fish in five.reversed() { bo.answer(fish.id, fish.report, :vouched) }
    (one_at_a_time, rows) = (figures([ann, bo, cy, di]), stored_rows("catches"))
    for fish in five { bo.answer(fish.id, fish.report, :waiting) }
    expect totals(di) == ("Herons 0, Loons 0", "")

    expect bo.vouch_for(five) == 5
    expect figures([ann, bo, cy, di]) == one_at_a_time and stored_rows("catches") == rows
    expect totals(di).1 == "ann 26000, cy 8000"
    expect totals(di).0
      == if teammates_may_vouch { "Loons 26000, Herons 8000" } else { "Herons 8000, Loons 0" }
  })
}

test "an organizer's batch adds no line to the list of changes" {
  play(() => {
    (olga, ann, _, cy) = at_the_dock()
    expect olga.vouch_for(log_the_five(ann, cy, olga)) == 5
    expect statuses(ann) == all_vouched and stored_rows("changes").is_empty()
  })
}

test "a fish that was logged after the partner looked is left waiting" {
  play(() => {
    (_, ann, bo, cy) = at_the_dock()
    five = log_the_five(ann, cy, bo)
    _ = log_for(ann, "Pike", 50, bo)
    expect bo.vouch_for(five) == 5
    expect statuses(ann) == "{all_vouched} waiting"
  })
}

type Mishap = corrected | given_to_another | deleted | disputed | disqualified | undersized

test "if the last fish isn't as the partner saw it, none is vouched for" {
  play(() => {
    (olga, ann, bo, cy) = at_the_dock()
    five = log_the_five(ann, cy, bo)
    ShownFish { id, report } = five[4]
    match each(Mishap.all) {
      :corrected => cy.correct(id, report, Report { ..report, length: 12 })
      :given_to_another => cy.correct(id, report, Report { ..report, partner_id: ann.id })
      :deleted => cy.delete(id, report)
      :disputed => bo.answer(id, report, :disputed)
      :disqualified => olga.disqualify(id, "Snagged")
      :undersized => change_species(olga, 2, kind("Perch", 11, 12.5))
    }

    before = statuses(ann)
    expect bo.vouch_for(five) fails e and e.code == "changed_elsewhere"
    expect statuses(ann) == before and totals(ann).1 == ""
  })
}

test "a batch is refused if it has another's fish, a disputed one, or one twice" {
  play(() => {
    (olga, ann, bo, cy) = at_the_dock()
    five = log_the_five(ann, cy, bo)
    for other in [olga, ann, cy] { expect other.vouch_for(five) fails _ }

    // Cy disputed it, so Bo has to answer for it by itself.
    ShownFish { id, report } = log_for(ann, "Bass", 21, cy)
    cy.answer(id, report, :disputed)
    passed_on = ShownFish { id, report: ann.report("Bass", 21, bo) }
    ann.correct(id, report, passed_on.report)
    strays = [passed_on, log_for(bo, "Pike", 30, ann), log_for(ann, "Pike", 30, none), five[4]]
    for stray in strays { expect bo.vouch_for(five + [stray]) fails _ }
    expect statuses(ann) == "{all_waiting} waiting waiting needs_partner"

    wait(5h)
    make_final(olga.client, olga.derby_id)
    expect bo.vouch_for(five) fails e and e.message.contains("final")
  })
}

test "when a batch races a correction and a new catch, neither is vouched for" {
  play(() => {
    (_, ann, bo, cy) = at_the_dock()
    five = log_the_five(ann, cy, bo)
    (perch, pike) = (copy five[4], ann.report("Pike", 50, bo))
    replies = simulate(only: [], () => {
      tasks.map_index(3, i => match i {
        0 => bo.client.post_call(Server.batches.vouch(bo.derby_id, Seen.of(five)))
        1 => ann.client.post_call(Server.catches.log(ann.derby_id, pike))
        else => {
          longer = Edit.of(perch.report, Report { ..perch.report, length: 12 })
          cy.client.post_call(Server.catches.correct(cy.derby_id, perch.id, longer))
        }
      })
    })

    expect statuses(ann)
      == if replies[0].status() == 200 {
        "in_bag in_bag spare in_bag waiting waiting"
      } else {
        "{all_waiting} waiting"
      }
  })
}

test "a batch is saved whole or not at all, even if the server crashes or its disk fails" {
  play(() => {
    (_, ann, bo, cy) = at_the_dock()
    vouching = Server.batches.vouch(bo.derby_id, Seen.of(log_the_five(ann, cy, bo)))
    same_call = bo.client.with_header("idempotency-key", "the-five")
    _ = simulate(() => same_call.post_call(vouching))
    after = statuses(ann)
    expect after == all_waiting or after == all_vouched
    expect same_call.send(vouching) == 5 and statuses(ann) == all_vouched
  })
}

// ## The Vouch screen

fn button_text(tab: BrowserTab) -> List<Text> { tab.texts(css(".vouch-for-all")) }

fn fish_shown(tab: BrowserTab) -> List<Text> { tab.texts(css(".requests h3")) }

fn press_and_confirm(tab: BrowserTab, count: Int) {
  wait(1s)
  tab.click("Vouch for all {count}")
  tab.click("Vouch for them")
}

test "the button asks once, and then vouches for all five, each of which can still be disputed" {
  play(() => {
    (_, ann, bo, cy) = at_the_dock()
    five = log_the_five(ann, cy, bo)
    tab = bo.open("/vouch")
    expect tab.count(css(".requests button")) == 10
    tab.click("Vouch for all 5")
    expect tab.has_text(role(:dialog), "Vouch for all 5 fish?")
    expect tab.has_text(role(:dialog), "Your name is shown beside each.")
    tab.click("Cancel")
    expect statuses(ann) == all_waiting and fish_shown(tab).size == 5

    press_and_confirm(tab, 5)
    expect tab.is_visible("You vouched for 5 fish.")
    expect tab.is_visible("Nothing is waiting for you")
    if each(false, true) {
      kill()
      start([])
    }

    expect ann.open("").texts(css(".total")) == ["260.00", "80.00", "0.00", "0.00"]
    expect statuses(ann) == all_vouched and lines_shown(ann).is_empty()

    bo.open("/catches/{five[0].id}").click("Dispute ann's 19-inch Bass")
    expect totals(ann).1 == "ann 25000, cy 8000"
    expect statuses(ann) == "disputed in_bag in_bag in_bag in_bag"
  })
}

test "fish that wait for someone else, for nobody or in another derby are left as they were" {
  play(() => {
    (olga, ann, bo, cy) = at_the_dock()
    _ = log_the_five(ann, cy, bo)
    _ = (log_for(ann, "Pike", 36, cy), log_for(ann, "Perch", 9, none))
    other_id = stocked_derby(olga.client)
    (other_ann, other_bo) = (enter(ann.client, other_id), enter(bo.client, other_id))
    _ = log_for(other_ann, "Bass", 20, other_bo)
    press_and_confirm(bo.open("/vouch"), 5)
    expect totals(ann).1 == "ann 26000, cy 8000"
    expect statuses(ann) == "{all_vouched} waiting needs_partner"
    expect statuses(other_ann) == "waiting"
  })
}

test "a fish that anyone has disputed stays on the screen, for an answer of its own" {
  play(() => {
    (_, ann, bo, cy) = at_the_dock()
    (name, disputer) = each(("bo", copy bo), ("cy", copy cy))
    ShownFish { id, report } = log_for(ann, "Bass", 21, disputer)
    disputer.answer(id, report, :disputed)
    ann.correct(id, report, ann.report("Bass", 20, bo))
    _ = log_the_five(ann, cy, bo)
    tab = bo.open("/vouch")
    expect fish_shown(tab).size == 6
    press_and_confirm(tab, 5)
    expect tab.is_visible("You vouched for 5 fish.") and totals(ann).1 == "ann 26000, cy 8000"
    expect fish_shown(tab) == ["20-inch Bass"] and button_text(tab).is_empty()
    expect tab.texts(css(".disputes li")) == ["{name} disputed it as: 21-inch Bass"]
    wait(1s)
    tab.click("Vouch for ann's 20-inch Bass")
    expect totals(ann).1 == "ann 27000, cy 8000"
  })
}

test "the button shows only when it would vouch for two fish or more" {
  play(() => {
    (_, ann, bo, cy) = at_the_dock()
    expect button_text(bo.open("/vouch")).is_empty()
    _ = log_for(cy, "Perch", 10, bo)
    expect button_text(bo.open("/vouch")).is_empty()

    ShownFish { id, report } = log_for(ann, "Bass", 21, bo)
    bo.answer(id, report, :disputed)
    ann.correct(id, report, ann.report("Bass", 20, bo))
    expect button_text(bo.open("/vouch")).is_empty()
    _ = log_for(ann, "Pike", 30, bo)
    expect button_text(bo.open("/vouch")) == ["Vouch for all 2"]
  })
}

test "one confirmation vouches for 200 fish" {
  set_time_limit(2m)
  play(() => {
    (_, ann, bo, _) = at_the_dock()
    bass = ann.report("Bass", 12, bo)
    for _ in 0..200 { _ = ann.log(bass) }
    tab = bo.open("/vouch")
    press_and_confirm(tab, 200)
    expect tab.is_visible("You vouched for 200 fish.")
    expect tab.is_visible("Nothing is waiting for you") and totals(ann).1 == "ann 12000"
  })
}

test "the partner can dispute one fish, and then vouch for the rest" {
  play(() => {
    (_, ann, bo, cy) = at_the_dock()
    _ = log_the_five(ann, cy, bo)
    tab = bo.open("/vouch")
    tab.click("Dispute ann's 19-inch Bass")
    press_and_confirm(tab, 4)
    expect statuses(ann) == "disputed in_bag in_bag in_bag in_bag"
  })
}

test "if a fish changes or arrives on the screen, the partner has to look again" {
  play(() => {
    (_, ann, bo, cy) = at_the_dock()
    ShownFish { id, report } = log_the_five(ann, cy, bo)[4]
    tab = bo.open("/vouch")
    (is_new_fish, is_asked_first) = (each(false, true), each(false, true))
    if is_asked_first { tab.click("Vouch for all 5") }
    longer = Report { ..report, length: 12 }
    if is_new_fish { _ = cy.log(longer) } else { cy.correct(id, report, longer) }
    expect becomes_true(5s, () => fish_shown(tab).has("12-inch Perch"))
    count = if is_new_fish { 6 } else { 5 }
    wait(1s)
    if not is_asked_first { tab.click("Vouch for all {count}") }
    tab.click("Vouch for them")
    expect tab.screen().contains("That wasn't saved") and totals(ann).1 == ""

    press_and_confirm(tab, count)
    expect totals(ann).1 == if is_new_fish { "ann 26000, cy 17600" } else { "ann 26000, cy 9600" }
  })
}

// The first try has to be refused, with nothing saved, and the second to go through.
fn needs_two_tries(tab: BrowserTab, viewer: Entrant, count: Int) {
  before = statuses(viewer)
  press_and_confirm(tab, count)
  expect statuses(viewer) == before and tab.has_text(role(:alert), "That wasn't saved")
  press_and_confirm(tab, count)
  expect tab.is_visible("You vouched for {count} fish.")
}

type Correction = no_change | during_the_vouch | long_before

test "the partner's answer for one fish doesn't hide a change to another" {
  play(() => {
    (_, ann, bo, cy) = at_the_dock()
    ShownFish { id, report } = log_the_five(ann, cy, bo)[3]
    (tab, correction) = (bo.open("/vouch"), each(Correction.all))
    if correction is :long_before {
      ann.correct(id, report, Report { ..report, length: 50 })
      wait(11m)
    }

    tab.set_network(:late_reply(4s), only: "vouching/answer")
    tab.click("Vouch for cy's 10-inch Perch")
    if correction is :during_the_vouch { ann.correct(id, report, Report { ..report, length: 50 }) }
    wait(5s)
    if correction is :no_change { press_and_confirm(tab, 4) } else { needs_two_tries(tab, ann, 4) }
    expect totals(ann).1
      == if correction is :no_change { "ann 26000, cy 8000" } else { "ann 31000, cy 8000" }
  })
}

test "nor does a dispute that's slow to arrive" {
  play(() => {
    (_, ann, bo, cy) = at_the_dock()
    ShownFish { id, report } = log_the_five(ann, cy, bo)[4]
    tab = bo.open("/vouch")
    tab.set_network(:late_request(1s), only: "vouching/answer")
    tab.click("Dispute ann's 19-inch Bass")
    cy.correct(id, report, Report { ..report, length: 14 })
    wait(2s)
    needs_two_tries(tab, ann, 4)
    expect totals(ann).1 == "ann 25000, cy 11200"
  })
}

test "fish that arrive after the screen has emptied have to be looked at too" {
  play(() => {
    (_, ann, bo, _) = at_the_dock()
    small = [log_for(ann, "Bass", 13, bo), log_for(ann, "Bass", 14, bo)]
    tab = bo.open("/vouch")
    for fish in small { ann.delete(fish.id, fish.report) }

    expect becomes_true(5s, () => tab.is_visible("Nothing is waiting for you"))
    _ = (log_for(ann, "Bass", 30, bo), log_for(ann, "Bass", 31, bo))
    wait(5s)
    needs_two_tries(tab, ann, 2)
    expect totals(ann).1 == "ann 30500"
  })
}

test "an answer that's still on its way keeps its fish out of the question, and stops nothing" {
  play(() => {
    (_, ann, bo, cy) = at_the_dock()
    _ = log_the_five(ann, cy, bo)
    tab = bo.open("/vouch")
    tab.set_network(each(:late_request(4s), :late_reply(4s)), only: "vouching/answer")
    tab.click("Dispute cy's 10-inch Perch")
    tab.click("Vouch for all 5")
    expect tab.has_text(role(:dialog), "Vouch for all 4 fish?")
    wait(each(0s, 5s))
    tab.click("Vouch for them")
    expect becomes_true(10s, () => tab.is_visible("You vouched for 4 fish."))
    wait(5s)
    expect statuses(ann) == "in_bag in_bag spare in_bag disputed"
  })
}

test "an answer that fails leaves its fish in the batch, and one that's uncertain stops nothing" {
  play(() => {
    (_, ann, bo, cy) = at_the_dock()
    _ = log_the_five(ann, cy, bo)
    (tab, is_saved) = (bo.open("/vouch"), each(false, true))
    tab.set_network(if is_saved { :lost_reply(1_000) } else { :offline })
    tab.click("Dispute cy's 10-inch Perch")
    wait(1m)
    tab.set_network(:ok)
    wait(1m)
    press_and_confirm(tab, if is_saved { 4 } else { 5 })
    expect totals(ann).1 == if is_saved { "ann 26000" } else { "ann 26000, cy 8000" }
  })
}

test "opening the screen again needs no warning, unless Back first shows the list as it was" {
  play(() => {
    (_, ann, bo, cy) = at_the_dock()
    ShownFish { id, report } = log_the_five(ann, cy, bo)[3]
    tab = bo.open("/vouch")
    tab.click("Species")
    ann.correct(id, report, Report { ..report, length: 50 })
    wait(5s)
    if each(false, true) {
      tab.set_network(:late_reply(1s), only: "vouching/inbox")
      tab.back()
      expect fish_shown(tab).has("30-inch Pike")
      expect becomes_true(5s, () => fish_shown(tab).has("50-inch Pike"))
      needs_two_tries(tab, ann, 5)
    } else {
      tab.click(css(".sections a[href$=vouch]"))
      press_and_confirm(tab, 5)
    }

    expect totals(ann).1 == "ann 31000, cy 8000"
  })
}

test "the partner can answer for a fish on its own page, go back, and vouch for the rest" {
  play(() => {
    (_, ann, bo, cy) = at_the_dock()
    _ = log_the_five(ann, cy, bo)
    tab = bo.open("/vouch")
    tab.click("10-inch Perch")
    tab.click("Dispute cy's 10-inch Perch")
    tab.back()
    press_and_confirm(tab, 4)
    expect statuses(ann) == "in_bag in_bag spare in_bag disputed"
  })
}

test "a change that only the server has seen is refused once too" {
  play(() => {
    (_, ann, bo, cy) = at_the_dock()
    ShownFish { id, report } = log_the_five(ann, cy, bo)[3]
    tab = bo.open("/vouch")
    tab.set_network(:late_request(1s), only: "batches")
    press_and_confirm(tab, 5)
    ann.correct(id, report, Report { ..report, length: 50 })
    expect becomes_true(5s, () => tab.screen().contains("so none was vouched for"))
    expect statuses(ann) == all_waiting
    press_and_confirm(tab, 5)
    expect totals(ann).1 == "ann 31000, cy 8000"
  })
}

test "a fish that comes with a slow answer, while the question is open, isn't vouched for" {
  play(() => {
    (_, ann, bo, cy) = at_the_dock()
    _ = log_the_five(ann, cy, bo)
    tab = bo.open("/vouch")
    tab.set_network(:late_reply(5s), only: "vouching/answer")
    tab.click("Dispute cy's 10-inch Perch")
    tab.click("Vouch for all 5")
    _ = log_for(ann, "Pike", 50, bo)
    wait(10s)
    tab.click("Vouch for them")
    expect tab.screen().contains("so none was vouched for")
    expect statuses(ann) == "waiting waiting waiting waiting disputed waiting"
  })
}

test "if the request or its reply is lost, all five are vouched for, and the page says so" {
  play(() => {
    (_, ann, bo, cy) = at_the_dock()
    _ = log_the_five(ann, cy, bo)
    tab = bo.open("/vouch")
    tab.set_network(each(:lost_request(1), :lost_reply(1), :late_reply(5s)), only: "batches")
    press_and_confirm(tab, 5)
    expect becomes_true(30s, () => tab.is_visible("You vouched for 5 fish."))
    expect statuses(ann) == all_vouched
  })
}

test "with no signal, nothing is vouched for, and the partner can press again later" {
  play(() => {
    (_, ann, bo, cy) = at_the_dock()
    _ = log_the_five(ann, cy, bo)
    tab = bo.open("/vouch")
    tab.set_network(:offline)
    press_and_confirm(tab, 5)
    wait(1m)
    expect tab.screen().contains("The server can't be reached")
    expect statuses(ann) == all_waiting and fish_shown(tab).size == 5
    tab.set_network(:ok)
    press_and_confirm(tab, 5)
    expect statuses(ann) == all_vouched
  })
}

// Ann does the first four, and Bo the next two. `which` picks among the fish that wait.
type Event =
  | log
  | correct(which: u8, is_undone: Bool)
  | delete(which: u8)
  | pass_on_and_back(which: u8)
  | answer(which: u8, is_dispute: Bool, signal: Signal)
  | vouch_for_all
  | idle

type Signal = good | slow_request | slow_reply | lost_reply
type Events = List<Event> where it.size <= 8

// `is_news` says that it has arrived or changed since Bo opened the screen or was last refused.
data Watched { id: Text, report: Report, is_news: Bool = false, was_looked_over: Bool = true }

test "a batch is refused once if someone else has changed the list, and never otherwise" (
  events: Events,
) {
  set_time_limit(3m)
  play(() => {
    (_, ann, bo, cy) = at_the_dock()
    var report = ann.report("Bass", 12, bo), listed = List<Watched>(), is_one_missing = false
    for _ in 0..4 {
      report.length += 1
      listed.push(Watched { id: ann.log(report), report })
    }

    tab = bo.open("/vouch")
    for event in events + [:vouch_for_all, :vouch_for_all] {
      report.length += 1  // so that each fish's buttons have their own labels
      match event {
        :log => listed.push(Watched {
          id: ann.log(report),
          report,
          is_news: true,
          was_looked_over: false,
        })
        :correct(which, is_undone) if not listed.is_empty() => {
          edit fish = listed[Int(which) % listed.size]
          ann.correct(fish.id, fish.report, report)
          if is_undone { ann.correct(fish.id, report, fish.report) } else { fish.report = report }
          fish.is_news = true
        }
        :delete(which) if not listed.is_empty() => {
          fish = listed.remove(Int(which) % listed.size)
          ann.delete(fish.id, fish.report)
          if fish.was_looked_over { is_one_missing = true }
        }
        :pass_on_and_back(which) if not listed.is_empty() => {
          edit fish = listed[Int(which) % listed.size]
          with_cy = Report { ..fish.report, partner_id: cy.id }
          ann.correct(fish.id, fish.report, with_cy)
          wait(10s)
          ann.correct(fish.id, with_cy, fish.report)
          fish.is_news = true
          if fish.was_looked_over { is_one_missing = true }
        }
        :answer(which, is_dispute, signal) if not listed.is_empty() => {
          wait(10s)
          answer_on(tab, listed.remove(Int(which) % listed.size).report, is_dispute, signal)
        }
        :vouch_for_all if listed.size >= 2 => {
          wait(10s)
          press_and_confirm(tab, listed.size)
          is_refused = is_one_missing or listed.any(fish => fish.is_news)
          expect listed.all(fish => (bo.sees(fish.id).status is :waiting) == is_refused)
          expect tab.screen().contains("That wasn't saved") == is_refused
          listed =
            listed.filter(_ => is_refused).map(it => Watched { id: it.id, report: it.report })
          is_one_missing = false
        }
        :idle => wait(11m)
        else => {}
      }
    }

    wait(5s)  // for a slow answer to arrive
  })
}

// Doesn't wait for a slow answer, so that whatever comes next happens while it's on its way.
fn answer_on(tab: BrowserTab, report: Report, is_dispute: Bool, signal: Signal) {
  match signal {
    :good => {}
    :slow_request => tab.set_network(:late_request(4s), only: "vouching/answer")
    :slow_reply => tab.set_network(:late_reply(4s), only: "vouching/answer")
    :lost_reply => tab.set_network(:lost_reply(1), only: "vouching/answer")
  }

  verb = if is_dispute { "Dispute" } else { "Vouch for" }
  label = "{verb} ann's {number_text(report.length)}-inch Bass"
  tab.click(label)

  // A fish's own button is refused once if that fish has changed.
  if tab.screen().contains("That wasn't saved") {
    wait(1s)
    tab.click(label)
  }
}
