// Which of two equal fish holds a record, or keeps a place in a bag.
import test_tabs { css }
import server/backend
import server/scenarios { kill, start, wait }
import ./helpers { at_the_dock, kind, march, spring_derby, totals, with_olga_fishing }
import ./main { play }
import ./results
import ./rows { Catch, Derby, Report, Species, Team, TeamDetails }
import ./standings
import ./state { State }
import ./team_standings

with scenarios

test "a fish that's corrected into a tie doesn't take the record, but a new partner costs nothing"
    with test_tabs {
  play(() => {
    (_, ann, bo, cy) = at_the_dock()
    is_same_fish = each(false, true)
    first = if is_same_fish { ann.report("Bass", 22, none) } else { ann.report("Perch", 7, bo) }
    (id, bass) = (ann.log(first), ann.report("Bass", 22, bo))
    wait(10m)
    _ = cy.land("Bass", 22, bo)
    wait(10m)
    ann.correct(id, first, bass)
    bo.answer(id, bass, :vouched)
    if each(false, true) {
      kill()
      start([])
    }

    expect bo.open("").texts(css(".record small")) == if is_same_fish { ["ann"] } else { ["cy"] }
    expect totals(bo).1 == "ann 11000, cy 11000"
  })
}

test "a fish that's corrected into a tie is the spare, for its angler and their team" {
  play(() => {
    (olga, ann, bo, _) = with_olga_fishing()
    (client, derby_id) = (copy olga.client, copy olga.derby_id)
    olga.create_team("Loons", [ann.id])
    (short, longer) = (ann.report("Bass", 17, bo), ann.report("Bass", 18, bo))
    id = ann.log(short)
    in_time = [ann.land("Bass", 20, bo), ann.land("Bass", 18, bo)]
    wait(5h)
    ann.correct(id, short, longer)
    bo.answer(id, longer, :vouched)

    expect totals(bo) == ("Loons 19000", "ann 19000")
    expect client.send(Server.standings.all(derby_id))[0].bag.map(it => copy it.id) == in_time
    expect client.send(Server.team_standings.all(derby_id))[0].bag.map(it => copy it.fish.id)
      == in_time
    expect ann.sees(id).status is :spare and client.send(Server.results.tally(derby_id)).late == 0
  })
}

test "a fish that's corrected into a tie doesn't take a teammate's place in their bag" {
  play(() => {
    (olga, ann, bo, cy) = at_the_dock()
    olga.create_team("Loons", [ann.id, cy.id])
    (short, longer) = (ann.report("Bass", 17, bo), ann.report("Bass", 18, bo))
    id = ann.log(short)
    wait(10m)
    _ = (cy.land("Bass", 20, bo), cy.land("Bass", 18, bo))
    wait(10m)
    ann.correct(id, short, longer)
    bo.answer(id, longer, :vouched)

    expect totals(bo) == ("Loons 19000", "cy 19000, ann 9000")
    loons = copy bo.client.send(Server.team_standings.all(bo.derby_id))[0]
    expect loons.bag.map(it => copy it.angler.name) == ["cy", "cy"]
  })
}

type Member = ann | bo
type Kind = bass | pike | perch
type Minute = Int where 0 <= it <= 2

// A long fish scores 100 and a short one 80, whatever its kind.
data Drawn { angler: Member, kind: Kind, is_long: Bool, logged: Minute? }
type School = List<Drawn> where it.size <= 12

// Ann and Bo are on one team. Each fish is vouched for, and its id is its position.
fn derby_with(school: [Drawn]) -> State {
  var db = State {}
  db.derbies.insert("d", Derby { details: spring_derby() })
  db.teams.insert(("d", "t"), Team {
    details: TeamDetails { name: "Loons", member_ids: ["ann", "bo"] },
  })

  for it in Member.all { db.entries.insert(("d", it.name), march("01T06:00")) }
  for it in Kind.all {
    db.species.insert(("d", it.name), Species { details: kind(it.name, 12, 20) })
  }

  for at, fish in school {
    db.catches.insert(("d", at.zero_pad(2)), Catch {
      angler_id: fish.angler.name,
      report: Report {
        species_id: fish.kind.name,
        length: if fish.is_long { 20 } else { 16 },
        caught_at: march("01T08:30"),
        partner_id: "cy",
      },
      answer: :vouched,
      logged_at: fish.logged.map(minute => march("01T10:00") + 1m * minute),
    })
  }

  db
}

// The fish that's worth more, then the one with no time or the earlier one, and then the older id.
fn rank(school: [Drawn], at: Int) -> (Bool, Int, Int) {
  (not school[at].is_long, school[at].logged else -1, at)
}

// The bag has to be in order, and no fish that `may_count` could replace one that ranks below it.
fn check_bag(school: [Drawn], ids: [Text], may_count: fn(Drawn) -> Bool, angler_limit: Int) {
  bag = ids.map(id => id.to_int() else panic("an id is a position"))
  expect bag == bag.sorted_by(at => rank(school, at))
  for spare, fish in school {
    if bag.has(spare) or not may_count(fish) { continue }
    for kept in bag {
      others = bag.filter(at => at != kept)
      has_room = others.count(at => school[at].kind == fish.kind) < 2
        and others.count(at => school[at].angler == fish.angler) < angler_limit
      expect not has_room or rank(school, kept) < rank(school, spare)
    }
  }
}

test "every tie, for a record or in any bag, goes to the fish that was logged first" (
  school: School,
) {
  db = derby_with(school)
  for standing in standings.standings_of(db, "d") {
    ids = standing.bag.map(fish => copy fish.id)
    check_bag(school, ids, fish => fish.angler.name == standing.angler.id, 5)
  }

  [team] = team_standings.standings_of(db, "d", Derby { details: spring_derby() })
    else panic("there's one team")
  check_bag(school, team.bag.map(it => copy it.fish.id), _ => true, 3)

  ranked = List.filled_by(school.size, at => at).sorted_by(at => rank(school, at))
  best = Kind.all.filter_map(
    it => ranked.first_where(at => school[at].kind == it).map(at => at.zero_pad(2))
  )
  expect standings.records(backend.fake_user("cy"), db, "d").map(it => copy it.id).sorted()
    == best.sorted()
}
