// What the scenes share. A scene starts on Monday 2027-03-01, just after 09:00 UTC.
import calls { Edit, Seen }
import test_tabs { BrowserTab, css }
import time
import server/scenarios { TestClient, wait }
import ../share/lengths { Length }
import ../share/scoring { Sizes }
import ./account { joined, signed_in }
import ./batches { ShownFish }
import ./derbies { ListedTeam }
import ./logbook { ListedCatch }
import ./people { invited }
import ./rows { Answer, DerbyDetails, Reason, Report, Shape, SpeciesDetails, TeamDetails }
import ./setup
import ./species
import ./entries
import ./catches
import ./anglers
import ./notes
import ./results
import ./rulings
import ./vouching
import ./changes
import ./teams
import ./standings
import ./team_standings
import ./team_targets

// ## Derbies and anglers to start from

// A time in March 2027, such as "01T09:00".
pub fn march(day_and_time: Str) -> Moment {
  time.parse("2027-03-{day_and_time}:00Z") else panic("that isn't a time")
}

// Fishing is already on when a scene starts, and ends nine hours later.
pub fn spring_derby() -> DerbyDetails {
  DerbyDetails {
    name: "Spring Derby",
    water: "Loon Lake",
    starts: march("01T06:00"),
    ends: march("01T18:00"),
  }
}

pub fn start_derby(organizer: TestClient) -> Text {
  organizer.send(Server.setup.create(spring_derby()))
}

pub fn kind(name: Str, minimum: Length, trophy: Length, shape: Shape = :bass) -> SpeciesDetails {
  SpeciesDetails { name, shape, sizes: Sizes { minimum, trophy } }
}

// Starts a derby in which an inch of bass is 5 points, of pike 2.5, of perch 8 and of trout 4.
pub fn stocked_derby(organizer: TestClient) -> Text {
  derby_id = start_derby(organizer)
  local_species = [
    kind("Bass", 12, 20),
    kind("Pike", 24, 40, shape: :pike),
    kind("Perch", 7, 12.5, shape: :perch),
    kind("Trout", 10, 25, shape: :trout),
  ]

  for listed in local_species { organizer.send(Server.species.add(derby_id, listed)) }
  derby_id
}

// Someone who has entered a derby.
pub data Entrant { client: TestClient, id: Text, derby_id: Text }

pub fn entrant(derby_id: Str, name: Str) -> Entrant { enter(joined(name), derby_id) }

pub fn enter(take client: TestClient, derby_id: Str) -> Entrant {
  client.send(Server.entries.enter(derby_id))
  id = copy client.send(Server.derbies.one(derby_id)).my_id
  Entrant { client, id, derby_id }
}

// Returns the organizer, and two anglers who have entered a stocked derby.
pub fn on_the_water() -> (TestClient, Entrant, Entrant) {
  organizer = signed_in("admin")
  derby_id = stocked_derby(organizer)
  (organizer, entrant(derby_id, "ann"), entrant(derby_id, "bo"))
}

pub fn short_derby() -> DerbyDetails { DerbyDetails { ..spring_derby(), ends: march("01T14:00") } }

// Returns Olga, who is an organizer, and Ann, Bo and Cy. It's 10:00, and all four have entered a
// derby for bass and pike that ends at 14:00.
pub fn with_olga_fishing() -> (Entrant, Entrant, Entrant, Entrant) {
  (olga, _) = invited("olga", :organizer)
  derby_id = olga.send(Server.setup.create(short_derby()))
  for listed in [kind("Bass", 12, 20), kind("Pike", 24, 40)] {
    olga.send(Server.species.add(derby_id, listed))
  }

  wait(1h)
  (
    enter(olga, derby_id),
    entrant(derby_id, "ann"),
    entrant(derby_id, "bo"),
    entrant(derby_id, "cy"),
  )
}

// Returns Olga, Ann, Bo and Cy, in that derby with perch too, and no teams.
pub fn at_the_dock() -> (Entrant, Entrant, Entrant, Entrant) {
  (olga, ann, bo, cy) = with_olga_fishing()
  olga.client.send(Server.species.add(olga.derby_id, kind("Perch", 7, 12.5)))
  (olga, ann, bo, cy)
}

// Returns Olga, Ann, Bo, Cy and Di, in that derby with perch and trout too. Olga has put Ann and Bo
// on the Loons, and Cy and Di on the Herons.
pub fn with_two_teams() -> (Entrant, Entrant, Entrant, Entrant, Entrant) {
  (olga, ann, bo, cy) = with_olga_fishing()
  di = entrant(olga.derby_id, "di")
  for listed in [kind("Perch", 7, 12.5, shape: :perch), kind("Trout", 10, 25, shape: :trout)] {
    olga.client.send(Server.species.add(olga.derby_id, listed))
  }

  olga.create_team("Loons", [ann.id, bo.id])
  olga.create_team("Herons", [cy.id, di.id])
  (olga, ann, bo, cy, di)
}

// ## What organizers do

pub fn change_derby(organizer: Entrant, details: DerbyDetails) {
  was = copy organizer.client.send(Server.derbies.one(organizer.derby_id)).details
  _ = organizer.client.send(Server.setup.update(organizer.derby_id, Edit.of(was, details)))
}

pub fn change_species(organizer: Entrant, at: Int, details: SpeciesDetails) {
  listed = copy organizer.client.send(Server.derbies.one(organizer.derby_id)).species[at]
  change = Edit.of(listed.details, details)
  _ = organizer.client.send(Server.species.update(organizer.derby_id, listed.id, change))
}

pub fn remove_species(organizer: Entrant, at: Int) {
  listed = copy organizer.client.send(Server.derbies.one(organizer.derby_id)).species[at]
  organizer.client.send(Server.species.remove(organizer.derby_id, Seen.of(listed)))
}

pub fn make_final(organizer: TestClient, derby_id: Str) {
  organizer.send(
    Server.results.finalize(derby_id, Seen.of(organizer.send(Server.results.tally(derby_id))))
  )
}

pub fn Entrant.create_team(self, name: Str, member_ids: [Text]) {
  _ = @client.send(Server.teams.create(@derby_id, TeamDetails { name, member_ids }))
}

pub fn Entrant.team(self, name: Str) -> ListedTeam {
  listed = @client.send(Server.derbies.one(@derby_id)).teams
  listed.first_where(it => it.details.name == name) else panic("there's no such team")
}

pub fn Entrant.change_team(self, name: Str, now: TeamDetails) {
  was = @team(name)
  _ = @client.send(Server.teams.update(@derby_id, was.id, Edit.of(was.details, now)))
}

pub fn Entrant.set_members(self, name: Str, member_ids: [Text]) {
  @change_team(name, TeamDetails { name, member_ids })
}

pub fn Entrant.delete_team(self, name: Str) {
  @client.send(Server.teams.delete(@derby_id, Seen.of(@team(name))))
}

pub fn Entrant.let_teammates_vouch(self, may_vouch: Bool) {
  was = @client.send(Server.derbies.one(@derby_id)).teammates_may_vouch
  _ = @client.send(Server.teams.set_vouching(@derby_id, Edit.of(was, may_vouch)))
}

pub fn Entrant.disqualify(self, id: Str, reason: Reason) {
  @client.send(Server.rulings.disqualify(@derby_id, id, Seen.of(@sees(id).report), reason))
}

pub fn Entrant.reinstate(self, id: Str, reason: Text) {
  @client.send(Server.rulings.reinstate(@derby_id, id, Seen.of(reason)))
}

// ## What anglers do

// A report of a fish that was caught at 08:30.
pub fn Entrant.report(self, species_name: Str, length: Length, partner: Entrant?) -> Report {
  listed = @client.send(Server.derbies.one(@derby_id)).species
  found = listed.first_where(it => it.details.name == species_name) else panic("it isn't listed")
  Report { species_id: found.id, length, caught_at: march("01T08:30"), partner_id: partner?.id }
}

// Returns the catch's id.
pub fn Entrant.log(self, report: Report) -> Text {
  @client.send(Server.catches.log(@derby_id, report))
}

pub fn Entrant.correct(self, id: Str, was: Report, now: Report) {
  _ = @client.send(Server.catches.correct(@derby_id, id, Edit.of(was, now)))
}

pub fn Entrant.delete(self, id: Str, seen: Report) {
  @client.send(Server.catches.delete(@derby_id, id, Seen.of(seen)))
}

pub fn Entrant.answer(self, id: Str, seen: Report, answer: Answer) {
  @client.send(Server.vouching.answer(@derby_id, id, Seen.of(seen), answer))
}

pub fn Entrant.vouch_for(self, take fish: List<ShownFish>) -> Size {
  @client.send(Server.batches.vouch(@derby_id, Seen.of(fish)))
}

pub fn log_for(angler: Entrant, species_name: Str, length: Length, partner: Entrant?) -> ShownFish {
  report = angler.report(species_name, length, partner)
  ShownFish { id: angler.log(report), report }
}

// Ann's are 95, 90, 85 and 75, of which the 85 is a third bass. Cy's is 80.
pub fn log_the_five(ann: Entrant, cy: Entrant, partner: Entrant) -> List<ShownFish> {
  anns: [(Str, Length)] = [("Bass", 19), ("Bass", 18), ("Bass", 17), ("Pike", 30)]
  anns.map(((name, length)) => log_for(ann, name, length, partner))
    + [log_for(cy, "Perch", 10, partner)]
}

// Logs a fish, has the partner vouch for it, and returns its id.
pub fn Entrant.land(self, species_name: Str, length: Length, partner: Entrant) -> Text {
  report = @report(species_name, length, partner)
  id = @log(report)
  partner.answer(id, report, :vouched)
  id
}

// Ann's bag is 95 + 90 + 80 + 75 + 60, since her bass of 85 is a third one, and her trout of 48 is
// a sixth fish. Bo's is 110 + 56, with a pike that's still waiting and one that's undersized.
pub fn busy_morning() -> (TestClient, Entrant, Entrant) {
  (organizer, ann, bo) = on_the_water()
  anns_fish: [(Str, Length)] = [
    ("Bass", 17), ("Trout", 12), ("Bass", 19), ("Perch", 10), ("Pike", 30), ("Bass", 18),
    ("Trout", 15),
  ]

  for (name, length) in anns_fish { _ = ann.land(name, length, bo) }
  _ = (bo.land("Bass", 22, ann), bo.land("Perch", 7, ann))
  _ = (bo.log(bo.report("Pike", 38, ann)), bo.log(bo.report("Pike", 23, ann)))
  (organizer, ann, bo)
}

// Ann's five fish are 100, 95, 90, 80 and 60, of which the Loons can use three.
pub fn land_anns_five(olga: Entrant, ann: Entrant) -> List<Text> {
  fish: [(Str, Length)] = [("Bass", 20), ("Bass", 19), ("Pike", 36), ("Perch", 10), ("Trout", 15)]
  fish.map(((name, length)) => ann.land(name, length, olga))
}

// With these, at 92.5 and 90, the Loons do best to leave out both of Ann's bass.
pub fn land_bos_two(olga: Entrant, bo: Entrant) {
  _ = (bo.land("Bass", 18.5, olga), bo.land("Bass", 18, olga))
}

// Has each of the `outsiders` make the calls whose arguments two_worlds can't find, whether or not
// they're refused. `angler` has logged the catch `id`, and nobody has caught a trout.
pub fn pry(outsiders: [TestClient], organizer: TestClient, angler: Entrant, id: Str) {
  (derby_id, report) = (copy angler.derby_id, copy angler.sees(id).report)
  trout = copy organizer.send(Server.derbies.one(derby_id)).species[3]
  resizing = Edit.of(trout.details, trout.details)
  correction = Edit.of(report, Report { ..report, length: 19 })
  team = TeamDetails { name: "Loons", member_ids: [angler.id] }
  team_id = organizer.send(Server.teams.create(derby_id, team))
  wait(9h)
  for i, outsider in outsiders {
    _ = outsider.post_call(Server.notes.mine(derby_id, id))
    _ = outsider.post_call(Server.notes.save(derby_id, id, Edit.of("", "A guess")))
    _ = outsider.post_call(Server.logbook.one(derby_id, id))
    _ = outsider.post_call(Server.anglers.one(derby_id, angler.id))
    _ = outsider.post_call(Server.catches.correct(derby_id, id, correction))
    _ = outsider.post_call(Server.catches.log(derby_id, Report { ..report, partner_id: angler.id }))
    _ = outsider.post_call(Server.vouching.answer(derby_id, id, Seen.of(report), :waiting))
    _ = outsider.post_call(Server.batches.vouch(derby_id, Seen.of([ShownFish { id, report }])))
    _ = outsider.post_call(Server.rulings.disqualify(derby_id, id, Seen.of(report), "Snagged"))
    _ = outsider.post_call(Server.rulings.reinstate(derby_id, id, Seen.of("Snagged")))
    _ = outsider.post_call(Server.species.update(derby_id, trout.id, resizing))
    _ = outsider.post_call(Server.species.remove(derby_id, Seen.of(trout)))
    _ = outsider.post_call(Server.changes.list(derby_id, 1))
    _ = outsider.post_call(Server.team_targets.of(derby_id, angler.id))
    _ = outsider.post_call(Server.teams.update(derby_id, team_id, Edit.of(team, team)))
    _ = outsider.post_call(Server.teams.delete(derby_id, Seen.of(ListedTeam {
      id: team_id,
      details: team,
    })))

    name = outsider.send(Server.account.my_name()) catch _ { "visitor" }
    _ = outsider.post_call(Server.account.rename(Edit.of(name, "outsider {i}")))

    tally = organizer.send(Server.results.tally(derby_id))
    _ = outsider.post_call(Server.results.finalize(derby_id, Seen.of(tally)))
    organizer.send(Server.results.reopen(derby_id))
  }
}

// ## Reading back

pub fn is_refused<E: Shown>(reason: Str, call: fn() fails E) -> Bool {
  call() fails e and "{e}".contains(reason)
}

pub fn Entrant.sees(self, id: Str) -> ListedCatch {
  copy @client.send(Server.logbook.one(@derby_id, id)).listed
}

// Opens one of the derby's screens, such as "/catches".
pub fn Entrant.open(self, screen: Str) -> BrowserTab {
  @client.open_tab("/derbies/{@derby_id}{screen}")
}

// Gives the cells as they are written, with any quotes. None may have a comma in it.
pub fn Entrant.spreadsheet_column(self, heading: Str) -> List<Text> {
  sheet = @client.get("/downloads/{@derby_id}/catches.csv").body
  lines = sheet.lines().map(line => line.split(',').list().map(cell => Text(cell)))
  at = lines[0].find(heading) else panic("there's no such column")
  lines[1..].map(cells => copy cells[at])
}

// The teams' totals, and then the anglers', each with its name and the leader first.
pub fn totals(viewer: Entrant) -> (Text, Text) {
  teams = viewer.client.send(Server.team_standings.all(viewer.derby_id))
  anglers = viewer.client.send(Server.standings.all(viewer.derby_id)).filter(it => it.total > 0)
  (
    teams.map(it => "{it.name} {it.total}").join(", "),
    anglers.map(it => "{it.angler.name} {it.total}").join(", "),
  )
}

// Each team's name, and then its members'.
pub fn rosters(viewer: Entrant) -> List<Text> {
  derby = viewer.client.send(Server.derbies.one(viewer.derby_id))
  derby.teams.map(team => {
    members = derby.anglers.filter(it => team.details.member_ids.has(it.id))
    expect members.size == team.details.member_ids.size
    "{team.details.name}: {members.map(it => copy it.name).join(" ")}"
  })
}

// The list of changes, with the newest first.
pub fn lines_shown(viewer: Entrant) -> List<Text> {
  viewer.open("/changes").texts(css(".changes .what"))
}

// Each catch's status. If all were caught at one time, they're in the order that they were saved.
pub fn statuses(viewer: Entrant) -> Text {
  listed = viewer.client.send(Server.logbook.all(viewer.derby_id))
  listed.reversed().map(it => it.status.name).join(" ")
}

// The `statuses` of the fish from `log_the_five`.
pub const all_waiting = "waiting waiting waiting waiting waiting"
pub const all_vouched = "in_bag in_bag spare in_bag in_bag"
