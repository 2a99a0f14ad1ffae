// Which of two equal fish holds a record, or keeps a place in a bag.
import test_tabs { css }
import server/scenarios { kill, start, wait }
import ./helpers { kind, with_olga_fishing }
import ./main { play }
import ./results
import ./species
import ./standings
import ./team_standings { totals }

with scenarios

test "a fish that's corrected into a tie doesn't take the record, but a new partner costs nothing"
    with test_tabs {
  play(() => {
    (olga, ann, bo, cy) = with_olga_fishing()
    olga.client.send(Server.species.add(olga.derby_id, kind("Perch", 7, 12.5)))
    is_same_fish = each(false, true)
    first = if is_same_fish { ann.report("Bass", 22, none) } else { ann.report("Perch", 7, bo) }
    (id, bass) = (ann.log(first), ann.report("Bass", 22, bo))
    wait(10m)
    _ = cy.land("Bass", 22, bo)
    wait(10m)
    ann.correct(id, first, bass)
    bo.answer(id, bass, :vouched)
    if each(false, true) {
      kill()
      start([])
    }

    expect bo.open("").texts(css(".record small")) == if is_same_fish { ["ann"] } else { ["cy"] }
    expect totals(bo).1 == "ann 11000, cy 11000"
  })
}

test "a fish that's corrected into a tie is the spare, for its angler and their team" {
  play(() => {
    (olga, ann, bo, _) = with_olga_fishing()
    (client, derby_id) = (copy olga.client, copy olga.derby_id)
    olga.create_team("Loons", [ann.id])
    (short, longer) = (ann.report("Bass", 17, bo), ann.report("Bass", 18, bo))
    id = ann.log(short)
    in_time = [ann.land("Bass", 20, bo), ann.land("Bass", 18, bo)]
    wait(5h)
    ann.correct(id, short, longer)
    bo.answer(id, longer, :vouched)

    expect totals(bo) == ("Loons 19000", "ann 19000")
    expect client.send(Server.standings.all(derby_id))[0].bag.map(it => copy it.id) == in_time
    expect client.send(Server.team_standings.all(derby_id))[0].bag.map(it => copy it.fish.id)
      == in_time
    expect ann.sees(id).status is :spare and client.send(Server.results.tally(derby_id)).late == 0
  })
}
