// A derby's catches as a CSV file, for the club's records.
import csv
import error
import zone
import server/backend { Request }
import server/http
import server/sheets
import ../share/lengths { number_text }
import ../share/scoring { points_text }
import ./derbies
import ./logbook { ListedCatch }
import ./state { database }

pub fn send(_caller: http.SignedIn<Text>, request: Request, id: Str) -> http.Response {
  database.read(request, db => {
    unit = error.found(db.derbies.get(id)).details.ruler.unit
    var sheet = csv.Writer.for_people(',', [
      :words, :words, :general, :general, :words, :words, :general, :general, :words, :words,
    ])
    sheet.write_row([
      "Angler",
      "Species",
      "Length ({unit})",
      "Points",
      "Status",
      "Partner",
      "Caught (UTC)",
      "Logged (UTC)",
      "Disputed by",
      "Team",
    ])
    var team_names = Map<Text, Text>()
    for team in derbies.teams_of(db, id) {
      for member_id in team.details.member_ids { team_names[member_id] = team.details.name }
    }

    for listed in logbook.catches_of(db, id) {
      sheet.write_row(cells(listed, team_names.get(listed.angler.id) else ""))
    }

    sheets.download("catches.csv", sheet)
  })
}

fn cells(listed: ListedCatch, team_name: Str) -> List<Text> {
  [
    listed.angler.name,
    listed.species.name,
    number_text(listed.report.length),
    listed.points.map(points => points_text(points)) else "",
    listed.status.name,
    listed.partner?.name else "",
    in_utc(listed.report.caught_at),
    listed.logged_at.map(in_utc) else "",
    listed.disputes.map(it => copy it.partner.name).join("; "),
    team_name,
  ]
}

fn in_utc(time: Moment) -> Text { zone.Zone.new_utc().format("%F %H:%M", time) }
