import tasks
import server/scenarios { anonymous, wait }
import ../share/lengths { Length }
import ./account { joined }
import ./helpers { enter, entrant, Entrant, march, on_the_water, spring_derby, stocked_derby }
import ./main { play }
import ./rows { DerbyDetails }
import ./setup
import ./derbies
import ./entries
import ./logbook
import ./standings
import ./anglers

with scenarios

fn refusal(angler: Entrant, report: Report) -> Text {
  _ = angler.log(report) catch e { return e.message }
  "none"
}

test "each mistake in a catch is explained" {
  play(() => {
    (admin, ann, bo) = on_the_water()
    bass = ann.report("Bass", 15, bo)
    elsewhere = enter(joined("cy"), stocked_derby(admin))
    expect refusal(ann, ann.report("Bass", 15.1, bo)) == "This derby measures in steps of 0.25 in."
    expect refusal(ann, ann.report("Bass", 15, ann))
      == "You can't vouch for your own fish. Name someone else."
    expect refusal(ann, ann.report("Bass", 15, elsewhere))
      == "Your partner has to enter the derby first."
    expect refusal(ann, elsewhere.report("Bass", 15, bo))
      == "That species is no longer on the list."
    expect refusal(ann, Report { ..bass, caught_at: march("01T05:59") })
      == "That's outside the derby's hours."
    expect refusal(ann, Report { ..bass, caught_at: march("01T09:10") })
      == "That time hasn't come yet."
    expect refusal(Entrant { ..elsewhere, derby_id: ann.derby_id }, bass)
      == "Enter the derby before you log a catch."
    expect refusal(ann, Report { ..bass, caught_at: march(each("01T06:00", "01T09:04")) }) == "none"
  })
}

test "a fish can be logged after fishing ends, if it was caught in time" {
  play(() => {
    (_, ann, bo) = on_the_water()
    bass = ann.report("Bass", 15, bo)
    wait(10h)
    expect refusal(ann, Report { ..bass, caught_at: march("01T18:00") }) == "none"
    expect refusal(ann, Report { ..bass, caught_at: march("01T18:01") })
      == "That's outside the derby's hours."
  })
}

test "nothing is logged before fishing starts, even with a fast clock" {
  play(() => {
    (admin, ann, bo) = on_the_water()
    later = DerbyDetails { ..spring_derby(), starts: march("01T09:03") }
    _ = admin.send(Server.setup.update(ann.derby_id, Edit.of(spring_derby(), later)))
    expect refusal(ann, Report { ..ann.report("Bass", 15, bo), caught_at: later.starts })
      == "Fishing hasn't started yet."
  })
}

test "only its angler can correct or delete a catch, and a correction is checked too" {
  play(() => {
    (admin, ann, bo) = on_the_water()
    (bass, longer) = (ann.report("Bass", 15, bo), ann.report("Bass", 16, bo))
    id = ann.log(bass)
    for other in [bo, enter(admin, ann.derby_id)] {
      expect other.correct(id, bass, longer) fails e and e.message == "That isn't your fish."
      expect other.delete(id, bass) fails e and e.kind is :forbidden
    }

    expect ann.correct(id, bass, ann.report("Bass", 15, ann)) fails e and e.kind is :invalid
    ann.correct(id, bass, longer)
    expect ann.delete(id, bass) fails e and e.code == "changed_elsewhere"
    ann.delete(id, longer)
  })
}

test "a catch holds on to its species, its people, its hours and its derby" {
  play(() => {
    (admin, ann, bo) = on_the_water()
    _ = ann.log(ann.report("Bass", 15, bo))
    (derby_id, details) = (copy ann.derby_id, spring_derby())
    bass = Seen.of(admin.send(Server.derbies.one(derby_id)).species[0])
    shorter = Edit.of(details, DerbyDetails { ..details, ends: march("01T08:00") })
    expect admin.send(Server.species.remove(derby_id, bass)) fails e
      and e.message.contains("has catches")
    expect admin.send(
      Server.entries.withdraw(derby_id, if each(true, false) { ann.id } else { bo.id })
    ) fails e and e.message.contains("Nobody can leave")
    expect admin.send(Server.setup.update(derby_id, shorter)) fails e
      and e.message.contains("would leave out a catch")
    expect admin.send(Server.setup.delete(derby_id, Seen.of(details))) fails e
      and e.message.contains("has catches")
  })
}

test "a catch is saved once, even if the server crashes or its disk fails" {
  play(() => {
    (_, ann, bo) = on_the_water()
    logging = Server.catches.log(ann.derby_id, ann.report("Bass", 15, bo))
    same_call = ann.client.with_header("idempotency-key", "first-fish")
    _ = simulate(() => same_call.post_call(logging))
    id = same_call.send(logging)
    expect bo.client.send(Server.logbook.all(ann.derby_id)).map(it => copy it.id) == [id]
  })
}

test "four anglers land fish at the same moment, and each gets their own" {
  play(() => {
    (admin, ann, bo) = on_the_water()
    boat = [ann, bo, entrant(ann.derby_id, "cy"), entrant(ann.derby_id, "di")]
    lengths: [Length] = [13, 14, 15, 16]
    _ = simulate(only: [], () => {
      tasks.map_index(4, i => boat[i].land("Bass", lengths[i], boat[(i + 1) % 4]))
    })

    totals = admin.send(Server.standings.all(ann.derby_id)).map(it => "{it.angler.name} {it.total}")
    expect totals == ["di 8000", "cy 7500", "bo 7000", "ann 6500"]
  })
}

test "when a catch races the removal of its species, just one of them goes through" {
  play(() => {
    (admin, ann, bo) = on_the_water()
    logging = Server.catches.log(ann.derby_id, ann.report("Bass", 15, bo))
    bass = Seen.of(admin.send(Server.derbies.one(ann.derby_id)).species[0])
    removal = Server.species.remove(ann.derby_id, bass)
    simulate(only: [], () => {
      replies = tasks.map_index(2, i => if i == 0 {
        ann.client.post_call(logging)
      } else {
        admin.post_call(removal)
      })

      expect replies.map(reply => reply.status()).sorted() == [200, 400]
    })
  })
}

test "a stranger who isn't signed in can't read or log anything" {
  play(() => {
    (_, ann, bo) = on_the_water()
    (stranger, derby_id, id) = (anonymous(), copy ann.derby_id, ann.land("Bass", 15, bo))
    replies = [
      stranger.post_call(Server.derbies.one(derby_id)),
      stranger.post_call(Server.standings.all(derby_id)),
      stranger.post_call(Server.standings.records(derby_id)),
      stranger.post_call(Server.logbook.all(derby_id)),
      stranger.post_call(Server.logbook.one(derby_id, id)),
      stranger.post_call(Server.anglers.one(derby_id, ann.id)),
      stranger.post_call(Server.entries.enter(derby_id)),
      stranger.post_call(Server.catches.log(derby_id, ann.report("Bass", 15, bo))),
    ]

    expect replies.all(reply => reply.status() == 401)
  })
}
