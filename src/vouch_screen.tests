// "Vouch for all" on the Vouch screen. batches.tests has the server's part.
import test_tabs { BrowserTab, css, role }
import server/scenarios { becomes_true, kill, start, wait }
import ../share/lengths { number_text }
import ./batches { ShownFish }
import ./helpers {
  all_vouched, all_waiting, at_the_dock, enter, Entrant, lines_shown, log_for, log_the_five,
  statuses, stocked_derby, totals,
}
import ./main { play }
import ./rows { Report }

with scenarios, test_tabs

fn button_text(tab: BrowserTab) -> List<Text> { tab.texts(css(".vouch-for-all")) }

fn fish_shown(tab: BrowserTab) -> List<Text> { tab.texts(css(".requests h3")) }

fn press_and_confirm(tab: BrowserTab, count: Int) {
  wait(1s)
  tab.click("Vouch for all {count}")
  tab.click("Vouch for them")
}

// ## What it vouches for

test "“Vouch for all” asks once and vouches for five fish, which can still be disputed" {
  play(() => {
    (_, ann, bo, cy) = at_the_dock()
    five = log_the_five(ann, cy, bo)
    tab = bo.open("/vouch")
    expect tab.count(css(".requests button")) == 10
    tab.click("Vouch for all 5")
    expect tab.has_text(role(:dialog), "Vouch for all 5 fish?")
    expect tab.has_text(role(:dialog), "Your name is shown beside each.")
    tab.click("Cancel")
    expect statuses(ann) == all_waiting and fish_shown(tab).size == 5

    press_and_confirm(tab, 5)
    expect tab.is_visible("You vouched for 5 fish.")
    expect tab.is_visible("Nothing is waiting for you")
    if each(false, true) {
      kill()
      start([])
    }

    expect ann.open("").texts(css(".total")) == ["260.00", "80.00", "0.00", "0.00"]
    expect statuses(ann) == all_vouched and lines_shown(ann).is_empty()

    bo.open("/catches/{five[0].id}").click("Dispute ann's 19-inch Bass")
    expect totals(ann).1 == "ann 25000, cy 8000"
    expect statuses(ann) == "disputed in_bag in_bag in_bag in_bag"
  })
}

test "“Vouch for all” leaves fish that wait for someone else, for nobody or in another derby" {
  play(() => {
    (olga, ann, bo, cy) = at_the_dock()
    _ = log_the_five(ann, cy, bo)
    _ = (log_for(ann, "Pike", 36, cy), log_for(ann, "Perch", 9, none))
    other_id = stocked_derby(olga.client)
    (other_ann, other_bo) = (enter(ann.client, other_id), enter(bo.client, other_id))
    _ = log_for(other_ann, "Bass", 20, other_bo)
    press_and_confirm(bo.open("/vouch"), 5)
    expect totals(ann).1 == "ann 26000, cy 8000"
    expect statuses(ann) == "{all_vouched} waiting needs_partner"
    expect statuses(other_ann) == "waiting"
  })
}

test "“Vouch for all” leaves a fish that anyone has disputed, for an answer of its own" {
  play(() => {
    (_, ann, bo, cy) = at_the_dock()
    (name, disputer) = each(("bo", copy bo), ("cy", copy cy))
    ShownFish { id, report } = log_for(ann, "Bass", 21, disputer)
    disputer.answer(id, report, :disputed)
    ann.correct(id, report, ann.report("Bass", 20, bo))
    _ = log_the_five(ann, cy, bo)
    tab = bo.open("/vouch")
    expect fish_shown(tab).size == 6
    press_and_confirm(tab, 5)
    expect tab.is_visible("You vouched for 5 fish.") and totals(ann).1 == "ann 26000, cy 8000"
    expect fish_shown(tab) == ["20-inch Bass"] and button_text(tab).is_empty()
    expect tab.texts(css(".disputes li")) == ["{name} disputed it as: 21-inch Bass"]
    wait(1s)
    tab.click("Vouch for ann's 20-inch Bass")
    expect totals(ann).1 == "ann 27000, cy 8000"
  })
}

test "“Vouch for all” shows only when it would vouch for two fish or more" {
  play(() => {
    (_, ann, bo, cy) = at_the_dock()
    expect button_text(bo.open("/vouch")).is_empty()
    _ = log_for(cy, "Perch", 10, bo)
    expect button_text(bo.open("/vouch")).is_empty()

    ShownFish { id, report } = log_for(ann, "Bass", 21, bo)
    bo.answer(id, report, :disputed)
    ann.correct(id, report, ann.report("Bass", 20, bo))
    expect button_text(bo.open("/vouch")).is_empty()
    _ = log_for(ann, "Pike", 30, bo)
    expect button_text(bo.open("/vouch")) == ["Vouch for all 2"]
  })
}

test "“Vouch for all” is disabled while answers that are on their way leave it just one fish" {
  play(() => {
    (_, ann, bo, cy) = at_the_dock()
    _ = (log_for(ann, "Pike", 30, bo), log_for(cy, "Perch", 10, bo))
    tab = bo.open("/vouch")
    expect not tab.is_disabled("Vouch for all 2")
    tab.set_network(:late_request(4s), only: "vouching/answer")
    tab.click("Dispute cy's 10-inch Perch")
    expect tab.is_disabled("Vouch for all 2")
    wait(10s)
    expect button_text(tab).is_empty() and statuses(ann) == "waiting disputed"
  })
}

test "one confirmation vouches for 200 fish" {
  set_time_limit(2m)
  play(() => {
    (_, ann, bo, _) = at_the_dock()
    bass = ann.report("Bass", 12, bo)
    for _ in 0..200 { _ = ann.log(bass) }
    tab = bo.open("/vouch")
    press_and_confirm(tab, 200)
    expect tab.is_visible("You vouched for 200 fish.")
    expect tab.is_visible("Nothing is waiting for you") and totals(ann).1 == "ann 12000"
  })
}

test "the partner can dispute one fish, and then vouch for the rest" {
  play(() => {
    (_, ann, bo, cy) = at_the_dock()
    _ = log_the_five(ann, cy, bo)
    tab = bo.open("/vouch")
    tab.click("Dispute ann's 19-inch Bass")
    press_and_confirm(tab, 4)
    expect statuses(ann) == "disputed in_bag in_bag in_bag in_bag"
  })
}

// ## When the partner has to look again

test "if a fish changes or arrives on the screen, the partner has to look again" {
  play(() => {
    (_, ann, bo, cy) = at_the_dock()
    ShownFish { id, report } = log_the_five(ann, cy, bo)[4]
    tab = bo.open("/vouch")
    (is_new_fish, is_asked_first) = (each(false, true), each(false, true))
    if is_asked_first { tab.click("Vouch for all 5") }
    longer = Report { ..report, length: 12 }
    if is_new_fish { _ = cy.log(longer) } else { cy.correct(id, report, longer) }
    expect becomes_true(5s, () => fish_shown(tab).has("12-inch Perch"))
    count = if is_new_fish { 6 } else { 5 }
    wait(1s)
    if not is_asked_first { tab.click("Vouch for all {count}") }
    tab.click("Vouch for them")
    expect tab.screen().contains("That wasn't saved") and totals(ann).1 == ""

    press_and_confirm(tab, count)
    expect totals(ann).1 == if is_new_fish { "ann 26000, cy 17600" } else { "ann 26000, cy 9600" }
  })
}

// The first try has to be refused, with nothing saved, and the second to go through.
fn needs_two_tries(tab: BrowserTab, viewer: Entrant, count: Int) {
  before = statuses(viewer)
  press_and_confirm(tab, count)
  expect statuses(viewer) == before and tab.has_text(role(:alert), "That wasn't saved")
  press_and_confirm(tab, count)
  expect tab.is_visible("You vouched for {count} fish.")
}

type Correction = no_change | during_the_vouch | long_before

test "the partner's answer for one fish doesn't hide a change to another" {
  play(() => {
    (_, ann, bo, cy) = at_the_dock()
    ShownFish { id, report } = log_the_five(ann, cy, bo)[3]
    (tab, correction) = (bo.open("/vouch"), each(Correction.all))
    if correction is :long_before {
      ann.correct(id, report, Report { ..report, length: 50 })
      wait(11m)
    }

    tab.set_network(:late_reply(4s), only: "vouching/answer")
    tab.click("Vouch for cy's 10-inch Perch")
    if correction is :during_the_vouch { ann.correct(id, report, Report { ..report, length: 50 }) }
    wait(5s)
    if correction is :no_change { press_and_confirm(tab, 4) } else { needs_two_tries(tab, ann, 4) }
    expect totals(ann).1
      == if correction is :no_change { "ann 26000, cy 8000" } else { "ann 31000, cy 8000" }
  })
}

test "a dispute that's slow to arrive doesn't hide a change to another fish" {
  play(() => {
    (_, ann, bo, cy) = at_the_dock()
    ShownFish { id, report } = log_the_five(ann, cy, bo)[4]
    tab = bo.open("/vouch")
    tab.set_network(:late_request(1s), only: "vouching/answer")
    tab.click("Dispute ann's 19-inch Bass")
    cy.correct(id, report, Report { ..report, length: 14 })
    wait(2s)
    needs_two_tries(tab, ann, 4)
    expect totals(ann).1 == "ann 25000, cy 11200"
  })
}

test "“Vouch for all” is refused once for fish that arrive after the screen has emptied" {
  play(() => {
    (_, ann, bo, _) = at_the_dock()
    small = [log_for(ann, "Bass", 13, bo), log_for(ann, "Bass", 14, bo)]
    tab = bo.open("/vouch")
    for fish in small { ann.delete(fish.id, fish.report) }

    expect becomes_true(5s, () => tab.is_visible("Nothing is waiting for you"))
    _ = (log_for(ann, "Bass", 30, bo), log_for(ann, "Bass", 31, bo))
    wait(5s)
    needs_two_tries(tab, ann, 2)
    expect totals(ann).1 == "ann 30500"
  })
}

test "“Vouch for all” leaves out a fish whose answer is on its way, and isn't refused for it" {
  play(() => {
    (_, ann, bo, cy) = at_the_dock()
    _ = log_the_five(ann, cy, bo)
    tab = bo.open("/vouch")
    tab.set_network(each(:late_request(4s), :late_reply(4s)), only: "vouching/answer")
    tab.click("Dispute cy's 10-inch Perch")
    tab.click("Vouch for all 5")
    expect tab.has_text(role(:dialog), "Vouch for all 4 fish?")
    wait(each(0s, 5s))
    tab.click("Vouch for them")
    expect becomes_true(10s, () => tab.is_visible("You vouched for 4 fish."))
    wait(5s)
    expect statuses(ann) == "in_bag in_bag spare in_bag disputed"
  })
}

test "a failed answer leaves its fish in the batch, and an uncertain one causes no refusal" {
  play(() => {
    (_, ann, bo, cy) = at_the_dock()
    _ = log_the_five(ann, cy, bo)
    (tab, is_saved) = (bo.open("/vouch"), each(false, true))
    tab.set_network(if is_saved { :lost_reply(1_000) } else { :offline })
    tab.click("Dispute cy's 10-inch Perch")
    wait(1m)
    tab.set_network(:ok)
    wait(1m)
    press_and_confirm(tab, if is_saved { 4 } else { 5 })
    expect totals(ann).1 == if is_saved { "ann 26000" } else { "ann 26000, cy 8000" }
  })
}

test "reopening the Vouch screen needs no warning, unless Back first shows the list as it was" {
  play(() => {
    (_, ann, bo, cy) = at_the_dock()
    ShownFish { id, report } = log_the_five(ann, cy, bo)[3]
    tab = bo.open("/vouch")
    tab.click("Species")
    ann.correct(id, report, Report { ..report, length: 50 })
    wait(5s)
    if each(false, true) {
      tab.set_network(:late_reply(1s), only: "vouching/inbox")
      tab.back()
      expect fish_shown(tab).has("30-inch Pike")
      expect becomes_true(5s, () => fish_shown(tab).has("50-inch Pike"))
      needs_two_tries(tab, ann, 5)
    } else {
      tab.click(css(".sections a[href$=vouch]"))
      press_and_confirm(tab, 5)
    }

    expect totals(ann).1 == "ann 31000, cy 8000"
  })
}

test "the partner can answer for a fish on its own page, go back, and vouch for the rest" {
  play(() => {
    (_, ann, bo, cy) = at_the_dock()
    _ = log_the_five(ann, cy, bo)
    tab = bo.open("/vouch")
    tab.click("10-inch Perch")
    tab.click("Dispute cy's 10-inch Perch")
    tab.back()
    press_and_confirm(tab, 4)
    expect statuses(ann) == "in_bag in_bag spare in_bag disputed"
  })
}

test "“Vouch for all” is refused once for a change that only the server has seen" {
  play(() => {
    (_, ann, bo, cy) = at_the_dock()
    ShownFish { id, report } = log_the_five(ann, cy, bo)[3]
    tab = bo.open("/vouch")
    tab.set_network(:late_request(1s), only: "batches")
    press_and_confirm(tab, 5)
    ann.correct(id, report, Report { ..report, length: 50 })
    expect becomes_true(5s, () => tab.screen().contains("so none was vouched for"))
    expect statuses(ann) == all_waiting
    press_and_confirm(tab, 5)
    expect totals(ann).1 == "ann 31000, cy 8000"
  })
}

test "a fish that arrives with a slow answer, after “Vouch for all” is pressed, isn't vouched for" {
  play(() => {
    (_, ann, bo, cy) = at_the_dock()
    _ = log_the_five(ann, cy, bo)
    tab = bo.open("/vouch")
    tab.set_network(:late_reply(5s), only: "vouching/answer")
    tab.click("Dispute cy's 10-inch Perch")
    tab.click("Vouch for all 5")
    _ = log_for(ann, "Pike", 50, bo)
    wait(10s)
    tab.click("Vouch for them")
    expect tab.screen().contains("so none was vouched for")
    expect statuses(ann) == "waiting waiting waiting waiting disputed waiting"
  })
}

test "canceling “Vouch for all” uses up no warning, and each later change gets its own" {
  play(() => {
    (_, ann, bo, cy) = at_the_dock()
    ShownFish { id, report } = log_the_five(ann, cy, bo)[3]
    tab = bo.open("/vouch")
    _ = log_for(cy, "Pike", 50, bo)
    wait(5s)
    tab.click("Vouch for all 6")
    tab.click("Cancel")
    press_and_confirm(tab, 6)
    expect tab.has_text(role(:alert), "That wasn't saved") and totals(ann).1 == ""

    ann.correct(id, report, Report { ..report, length: 36 })
    wait(5s)
    needs_two_tries(tab, ann, 6)
    expect totals(ann).1 == "ann 27500, cy 20500"
  })
}

test "a change on one derby's Vouch screen causes no refusal on another's" {
  play(() => {
    (olga, ann, bo, cy) = at_the_dock()
    ShownFish { id, report } = log_the_five(ann, cy, bo)[3]
    other_id = stocked_derby(olga.client)
    (other_ann, other_bo) = (enter(ann.client, other_id), enter(bo.client, other_id))
    _ = (log_for(other_ann, "Bass", 13, other_bo), log_for(other_ann, "Bass", 14, other_bo))
    tab = bo.open("/vouch")
    ann.correct(id, report, Report { ..report, length: 50 })
    expect becomes_true(5s, () => fish_shown(tab).has("50-inch Pike"))

    tab.click(css("header nav a[href='/']"))
    tab.click(css("a[href='/derbies/{other_id}']"))
    tab.click(css(".sections a[href$=vouch]"))
    press_and_confirm(tab, 2)
    expect totals(other_ann).1 == "ann 13500" and totals(ann).1 == ""
  })
}

// ## On a bad signal

test "if a batch or its reply is lost, its fish are still vouched for, and the page says so" {
  play(() => {
    (_, ann, bo, cy) = at_the_dock()
    _ = log_the_five(ann, cy, bo)
    tab = bo.open("/vouch")
    tab.set_network(each(:lost_request(1), :lost_reply(1), :late_reply(5s)), only: "batches")
    press_and_confirm(tab, 5)
    expect becomes_true(30s, () => tab.is_visible("You vouched for 5 fish."))
    expect statuses(ann) == all_vouched
  })
}

test "with no signal, nothing is vouched for, and the partner can press again later" {
  play(() => {
    (_, ann, bo, cy) = at_the_dock()
    _ = log_the_five(ann, cy, bo)
    tab = bo.open("/vouch")
    tab.set_network(:offline)
    press_and_confirm(tab, 5)
    wait(1m)
    expect tab.screen().contains("The server can't be reached")
    expect statuses(ann) == all_waiting and fish_shown(tab).size == 5
    tab.set_network(:ok)
    press_and_confirm(tab, 5)
    expect statuses(ann) == all_vouched
  })
}

// ## Drawn events, against a plain list

// Ann does the first four, and Bo the next two. `which` picks among the fish that wait.
type Event =
  | log
  | correct(which: u8, is_undone: Bool)
  | delete(which: u8)
  | pass_on_and_back(which: u8)
  | answer(which: u8, is_dispute: Bool, signal: Signal)
  | vouch_for_all
  | idle

type Signal = good | slow_request | slow_reply | lost_reply
type Events = List<Event> where it.size <= 8

// `is_news` says that it has arrived or changed since Bo opened the screen or was last refused.
data Watched { id: Text, report: Report, is_news: Bool = false, was_looked_over: Bool = true }

test "a batch is refused once if someone else has changed the list, and never otherwise" (
  events: Events,
) {
  set_time_limit(3m)
  play(() => {
    (_, ann, bo, cy) = at_the_dock()
    var report = ann.report("Bass", 12, bo), listed = List<Watched>(), is_one_missing = false
    for _ in 0..4 {
      report.length += 1
      listed.push(Watched { id: ann.log(report), report })
    }

    tab = bo.open("/vouch")
    for event in events + [:vouch_for_all, :vouch_for_all] {
      report.length += 1  // so that each fish's buttons have their own labels
      match event {
        :log => listed.push(Watched {
          id: ann.log(report),
          report,
          is_news: true,
          was_looked_over: false,
        })
        :correct(which, is_undone) if not listed.is_empty() => {
          edit fish = listed[Int(which) % listed.size]
          ann.correct(fish.id, fish.report, report)
          if is_undone { ann.correct(fish.id, report, fish.report) } else { fish.report = report }
          fish.is_news = true
        }
        :delete(which) if not listed.is_empty() => {
          fish = listed.remove(Int(which) % listed.size)
          ann.delete(fish.id, fish.report)
          if fish.was_looked_over { is_one_missing = true }
        }
        :pass_on_and_back(which) if not listed.is_empty() => {
          edit fish = listed[Int(which) % listed.size]
          with_cy = Report { ..fish.report, partner_id: cy.id }
          ann.correct(fish.id, fish.report, with_cy)
          wait(10s)
          ann.correct(fish.id, with_cy, fish.report)
          fish.is_news = true
          if fish.was_looked_over { is_one_missing = true }
        }
        :answer(which, is_dispute, signal) if not listed.is_empty() => {
          wait(10s)
          answer_on(tab, listed.remove(Int(which) % listed.size).report, is_dispute, signal)
        }
        :vouch_for_all if listed.size >= 2 => {
          wait(10s)
          press_and_confirm(tab, listed.size)
          is_refused = is_one_missing or listed.any(fish => fish.is_news)
          expect listed.all(fish => (bo.sees(fish.id).status is :waiting) == is_refused)
          expect tab.screen().contains("That wasn't saved") == is_refused
          listed =
            listed.filter(_ => is_refused).map(it => Watched { id: it.id, report: it.report })
          is_one_missing = false
        }
        :idle => wait(11m)
        else => {}
      }
    }

    wait(5s)  // for a slow answer to arrive
  })
}

// Doesn't wait for a slow answer, so that whatever comes next happens while it's on its way.
fn answer_on(tab: BrowserTab, report: Report, is_dispute: Bool, signal: Signal) {
  match signal {
    :good => {}
    :slow_request => tab.set_network(:late_request(4s), only: "vouching/answer")
    :slow_reply => tab.set_network(:late_reply(4s), only: "vouching/answer")
    :lost_reply => tab.set_network(:lost_reply(1), only: "vouching/answer")
  }

  verb = if is_dispute { "Dispute" } else { "Vouch for" }
  label = "{verb} ann's {number_text(report.length)}-inch Bass"
  tab.click(label)

  // A fish's own button is refused once if that fish has changed.
  if tab.screen().contains("That wasn't saved") {
    wait(1s)
    tab.click(label)
  }
}
