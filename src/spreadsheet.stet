// A derby's catches as a CSV file, for the club's records.
import csv
import error
import zone
import server/backend { Request }
import server/http
import server/sheets
import ../share/lengths { number_text }
import ../share/scoring { points_text }
import ./logbook { ListedCatch }
import ./state { database }

pub fn send(_caller: http.SignedIn<Text>, request: Request, id: Str) -> http.Response {
  database.read(request, db => {
    unit = error.found(db.derbies.get(id)).details.ruler.unit
    var sheet = csv.Writer.for_people(',', [
      :words, :words, :general, :general, :words, :words, :general, :general, :words,
    ])
    sheet.write_row([
      "Angler",
      "Species",
      "Length ({unit})",
      "Points",
      "Status",
      "Partner",
      "Caught (UTC)",
      "Logged (UTC)",
      "Disputed by",
    ])
    for listed in logbook.catches_of(db, id) { sheet.write_row(cells(listed)) }
    sheets.download("catches.csv", sheet)
  })
}

fn cells(listed: ListedCatch) -> List<Text> {
  [
    listed.angler.name,
    listed.species.name,
    number_text(listed.report.length),
    listed.points.map(points => points_text(points)) else "",
    listed.status.name,
    listed.partner?.name else "",
    in_utc(listed.report.caught_at),
    listed.logged_at.map(in_utc) else "",
    listed.disputes.map(it => copy it.partner.name).join("; "),
  ]
}

fn in_utc(time: Moment) -> Text { zone.Zone.new_utc().format("%F %H:%M", time) }
