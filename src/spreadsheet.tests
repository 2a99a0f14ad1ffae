import server/scenarios { anonymous }
import ./helpers { on_the_water, with_two_teams }
import ./main { play }

test "the catches download as a spreadsheet, for those who are signed in" with scenarios {
  play(() => {
    (_, ann, bo) = on_the_water()
    _ = (ann.land("Pike", 30.5, bo), bo.log(bo.report("Bass", 11, none)))
    path: Text = "/downloads/{ann.derby_id}/catches.csv"
    lines = bo.client.get(path).body.lines()
    expect lines[0].ends_with(
      "Angler,Species,Length (in),Points,Status,Partner,Caught (UTC),Logged (UTC),Disputed by,Team"
    )
    expect lines[1..] == [
      "bo,Bass,11,,undersized,,2027-03-01 08:30,2027-03-01 09:00,,",
      "ann,Pike,30.5,76.25,in_bag,bo,2027-03-01 08:30,2027-03-01 09:00,,",
    ]
    expect anonymous().get(path).status() == 401
  })
}

test "the spreadsheet's last column has the angler's present team" with scenarios {
  play(() => {
    (olga, ann, bo, cy, _) = with_two_teams()
    _ = (ann.land("Bass", 18, olga), cy.land("Pike", 36, olga), olga.land("Perch", 8, bo))
    expect bo.spreadsheet_column("Team") == ["", "Herons", "Loons"]
    olga.delete_team("Herons")
    olga.create_team("=1+1", [olga.id, cy.id])
    expect bo.spreadsheet_column("Team") == [`"'=1+1"`, `"'=1+1"`, "Loons"]
  })
}
