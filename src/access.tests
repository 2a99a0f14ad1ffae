import calls { Edit, Seen }
import server/access_test { Customer }
import server/request_search
import server/scenarios { anonymous, TestClient }
import server/two_worlds
import ./account { joined, signed_in }
import ./batches { ShownFish }
import ./helpers { enter, Entrant, kind, march, spring_derby, stocked_derby, pry }
import ./main { play }
import ./people { id_of, invited }
import ./rows { DerbyDetails, Remark }
import ./entries
import ./rulings
import ./notes
import ./setup
import ./results
import ./derbies
import ./species

// This fails if a user can see or change what's another's, or use what's only for staff. It finds
// each export by itself, and the list has what every angler is meant to see.
test "each route keeps users apart" with scenarios {
  set_time_limit(5m)
  access_test.run(play, set_up_users, [
    :shared("/_calls/account/join"),
    :shared("/_calls/reset/*"),
    :shared("/_calls/derbies/*"),
    :shared("/_calls/changes/list"),
    :shared("/_calls/logbook/*"),
    :shared("/_calls/standings/*"),
    :shared("/_calls/team_standings/all"),
    :shared("/_calls/team_targets/of"),
    :shared("/_calls/anglers/one"),
    :shared("/downloads/*"),
    :shared_input("/*", "derby_id"),  // Any angler may take part in any derby.
  ])
}

// The test above lets a `:shared` route send anything. This one plays a scene twice, changing only
// a secret, and fails if any route then sends an outsider something different.
test "only staff can tell what a member's email address is" with scenarios {
  set_time_limit(5m)
  two_worlds.run(play, worlds => {
    (admin, (bo, _)) = (signed_in("admin"), invited("bo"))
    derby_id = stocked_derby(admin)
    (organizer, angler) = (enter(admin, derby_id), enter(bo, derby_id))
    (id, own_id) = (organizer.land("Bass", 15, angler), angler.land("Pike", 30, organizer))
    _ = worlds.secretly_either(
      owner: admin,
      outsiders: [bo, anonymous()],
      () => admin.post_call(Server.people.invite("Ann", "ann@example.com", :angler)),
      () => admin.post_call(Server.people.invite("Ann", "amy@example.com", :angler)),
    )

    pry([bo, anonymous()], admin, organizer, id)
    _ = bo.send(Server.notes.save(derby_id, own_id, Edit.of("", "The dam")))
    everyone = admin.send(Server.people.list())
    for outsider in [bo, anonymous()] {
      for person in everyone { _ = outsider.post_call(Server.people.withdraw(person.id)) }
    }
  })
}

// This sends generated requests, moves the clock and restarts the server. It fails if a request
// breaks one of `State.rules` or panics, which would mean that a mutation lacks a refusal.
test "no request breaks a rule" (seed: request_search.Seed) with scenarios {
  set_time_limit(10m)
  request_search.run(play, seed, set_up_users)
}

// List what a lower role may use after `except`, so that a route that's added later is refused too.
const only_for_admins = """
  /_calls/people/* except /_calls/people/list /_calls/people/invite /_calls/people/withdraw
  /_calls/people/set_disabled
  """

// A `:shared` route may send anything to anyone, so this keeps one from being opened to visitors.
const not_for_visitors = """
  /_calls/* /downloads/* except /_calls/account/join /_calls/account/sign_in /_calls/reset/*
  """

// This is called for each of two users, on one server. If the test can't make an export work, it
// prints a line to add here, and a release waits for that.
fn set_up_users(name: Str) -> Customer {
  (user, signed_out, admin) = (joined(name), joined("old-{name}"), signed_in("admin"))
  expect signed_out.post("/_calls/sign_out", "").status() == 204
  ((clerk, _), (leaver, leaver_id)) =
    (invited("clerk-{name}", :organizer), invited("left-{name}", :organizer))
  derby_id = stocked_derby(admin)
  (angler, partner) = (enter(user, derby_id), enter(joined("mate-{name}"), derby_id))
  _ = user.send(Server.account.rename(Edit.of(name, "{name} junior")))
  finish_a_derby(admin, user)
  fish_together(admin, angler, partner, name)
  snagged = partner.report("Pike", 31, angler)
  snagged_id = partner.log(snagged)
  undo_mistakes(admin, derby_id, name)
  form_teams(Entrant { ..angler, client: admin }, [angler.id, partner.id])

  // This comes last, since the test can't log that fish again to repeat it.
  admin.send(Server.rulings.disqualify(derby_id, snagged_id, Seen.of(snagged), "Snagged"))
  Customer {
    people: [user, partner.client],
    staff: [copy admin, copy clerk],  // They may see every user's data.
    staff_only: [
      "/_calls/people/*", "/_calls/setup/*", "/_calls/species/*", "/_calls/rulings/*",
      "/_calls/results/*", "/_calls/teams/*",
    ],
    refused: [
      (signed_out, "/_calls/account/my_name"),
      (clerk, only_for_admins),
      (anonymous(), not_for_visitors),
    ],
    leavers: [(leaver, admin.new_call(Server.people.set_disabled(leaver_id, true)))],
  }
}

// Takes back a species and an invitation, and leaves one of each that could be taken back too.
fn undo_mistakes(organizer: TestClient, derby_id: Str, name: Str) {
  for fish in ["Carp", "Shark"] {
    organizer.send(Server.species.add(derby_id, kind(fish, 20, 40)))
  }

  for guest in ["guest-{name}", "stranger-{name}"] {
    organizer.send(Server.people.invite(guest, "{guest}@example.com", :angler))
  }

  listed = organizer.send(Server.derbies.one(derby_id)).species
  stranger_id = id_of(organizer, "stranger-{name}")
  organizer.send(Server.species.remove(derby_id, Seen.of(listed[listed.size - 1])))
  organizer.send(Server.people.withdraw(stranger_id))
}

// Leaves a team that has fished, and one that could be deleted.
fn form_teams(organizer: Entrant, member_ids: [Text]) {
  organizer.create_team("Terns", member_ids)
  organizer.delete_team("Terns")
  for name in ["Loons", "Herons"] { organizer.create_team(name, []) }
  organizer.set_members("Loons", member_ids)
  organizer.let_teammates_vouch(false)
}

fn finish_a_derby(organizer: TestClient, angler: TestClient) {
  details = DerbyDetails { ..spring_derby(), ends: march("01T07:00") }
  derby_id = organizer.send(Server.setup.create(details))
  angler.send(Server.entries.withdraw(derby_id, enter(angler, derby_id).id))
  tally = organizer.send(Server.results.tally(derby_id))
  organizer.send(Server.results.finalize(derby_id, Seen.of(tally)))
  organizer.send(Server.results.reopen(derby_id))
}

// Does everything that can be done to a catch, and leaves one with each answer.
fn fish_together(organizer: TestClient, angler: Entrant, partner: Entrant, name: Str) {
  derby_id = angler.derby_id
  note: Edit<Remark> = Edit.of("", "{name}'s secret spot")
  _ = angler.client.send(Server.notes.save(derby_id, angler.land("Bass", 15, partner), note))

  (slip, perch) = (angler.report("Perch", 19, partner), angler.report("Perch", 9, partner))
  angler.correct(angler.log(slip), slip, perch)
  angler.delete(angler.log(perch), perch)

  pike = partner.report("Pike", 30, angler)
  angler.answer(partner.log(pike), pike, :disputed)
  _ = angler.vouch_for([ShownFish { id: partner.log(pike), report: pike }])
  _ = partner.log(pike)
  cleared = partner.log(pike)
  organizer.send(Server.rulings.disqualify(derby_id, cleared, Seen.of(pike), "Unclear"))
  organizer.send(Server.rulings.reinstate(derby_id, cleared, Seen.of("Unclear")))
}
