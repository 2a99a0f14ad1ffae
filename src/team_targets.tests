import test_tabs { css }
import server/scenarios
import ./helpers { Entrant, land_anns_five, land_bos_two, totals, with_two_teams }
import ./main { play }
import ./team_standings

with scenarios, test_tabs

fn shown_for(member: Entrant) -> List<Text> {
  member.open("/anglers/{member.id}").texts(css(".for-team"))
}

test "teammates need different lengths, and each still has their own targets" {
  play(() => {
    (olga, ann, bo, _, _) = with_two_teams()
    big_bass = copy land_anns_five(olga, ann)[0]
    land_bos_two(olga, bo)
    expect shown_for(ann) == [
      "For Loons: 30.25 in (+1.25)",
      "For Loons: 24.25 in (+0.63)",
      "For Loons: 7.75 in (+2.00)",
      "For Loons: 15.25 in (+1.00)",
    ]
    expect shown_for(bo) == [
      "For Loons: 18.25 in (+1.25)",
      "For Loons: 24 in (+10.00)",
      "For Loons: 7 in (+6.00)",
      "For Loons: 12.75 in (+1.00)",
    ]
    expect bo.open("/anglers/{ann.id}").texts(css(".shortest"))[0] == "19.25 in"
    expect ann.open("/anglers/{bo.id}").texts(css(".shortest"))[3] == "10 in"
    expect ann.open("/anglers/{bo.id}").texts(css(".for-team")) == shown_for(bo)
    expect shown_for(olga).is_empty()

    _ = bo.land("Pike", 24, olga)
    expect totals(ann).0 == "Loons 42250, Herons 0"
    ann.correct(big_bass, ann.report("Bass", 20, olga), ann.report("Bass", 20.25, olga))
    expect totals(ann).0 == "Loons 41750, Herons 0"
  })
}

test "a fish of the length that's shown raises the team's total, and one mark shorter doesn't" {
  play(() => {
    (olga, ann, bo, _, _) = with_two_teams()
    _ = land_anns_five(olga, ann)
    land_bos_two(olga, bo)
    total = Server.team_standings.all(ann.derby_id)
    for member in [ann, bo] {
      for at, name in ["Bass", "Pike", "Perch", "Trout"] {
        shown = member.client.send(Server.team_targets.of(member.derby_id, member.id))
        target = shown?.targets.get(at) else panic("they're on a team")
        shortest = target.shortest else panic("the ruler is long enough")
        before = member.client.send(total)[0].total
        shorter = member.report(name, shortest - 0.25, olga)
        id = member.log(shorter)
        if member.sees(id).status is :waiting { olga.answer(id, shorter, :vouched) }
        expect member.client.send(total)[0].total == before
        _ = member.land(name, shortest, olga)
        expect target.adds > 0 and member.client.send(total)[0].total == before + target.adds
      }
    }
  })
}

test "a card says when no fish on the ruler could raise the team's total" {
  play(() => {
    (olga, ann, bo, _, _) = with_two_teams()
    _ = (bo.land("Bass", 999.75, olga), bo.land("Bass", 999.75, olga))
    expect shown_for(ann)[..2]
      == ["For Loons: no fish on this ruler could raise the total", "For Loons: 24 in (+60.00)"]
  })
}
