// Every catch in a derby, to search, filter and sort.
import fields
import icons { Icon }
import locale
import extra/data_table { DataTable, FilterOption, Query }
import ../../share/lengths { Length }
import ../../share/scoring { points_text }
import ../../src/bags { Status }
import ../../src/derbies { DerbyPage }
import ../../src/logbook { ListedCatch }
import ../../src/rows { Shape }
import ./catch_parts { Marks, marks_of, needs_dispute_mark, status_label, StatusBadge }
import ./derby_layout { DerbyLayout }
import ./fish_art { FishArt }

data Row {
  id: Text,
  species: Text,
  shape: Shape,
  length: Length,
  points: Int?,
  angler: Text,
  partner: Text,
  caught_at: Moment,
  logged_at: Moment?,
  status: Status,
  was_disputed: Bool,

  // The table searches a row's fields, and not what its cells draw.
  length_text: Text,
  time_text: Text,
  marks_text: Text,
}

Row is fields.Fields

fn Row.new(listed: ListedCatch, derby: DerbyPage) -> Row {
  was_disputed = needs_dispute_mark(listed)
  Row {
    id: listed.id,
    species: listed.species.name,
    shape: listed.species.shape,
    length: listed.report.length,
    points: listed.points,
    angler: listed.angler.name,
    partner: listed.partner?.name else "",
    caught_at: listed.report.caught_at,
    logged_at: listed.logged_at,
    status: listed.status,
    was_disputed,
    length_text: derby.details.ruler.format(listed.report.length),
    time_text: locale.date_time(listed.report.caught_at),
    marks_text: marks_of(derby, listed.logged_at, was_disputed).join(" "),
  }
}

view CatchesScreen(derby_id: Text) at "/derbies/{derby_id}/catches" in DerbyLayout {
  live derby = await Server.derbies.one(derby_id)
  live catches = await Server.logbook.all(derby_id)
  live statuses = Status.all.map(it => FilterOption { value: it.name, label: status_label(it) })
  live columns = [
    data_table.column("species", "Species", filter: true),
    data_table.column("length", "Length", also_shows: ["length_text"]),
    data_table.column("points", "Points", searchable: false),
    data_table.column("angler", "Angler"),
    data_table.column("partner", "Partner", cell_class: "wide-only"),
    data_table.column("caught_at", "Caught", also_shows: ["time_text"]),
    data_table.column("status", "Status", options: @statuses, cell_class: "card-top", also_shows: [
      "marks_text",
    ]),
  ]
  var query = Query {}
  live all_rows = @catches.map(it => Row(it, @derby))

  // The table would also find "20" in 120 and in 2027, so a length is looked for here. Its rows are
  // given the search as it was typed, so that the table keeps them.
  live rows = match @derby.details.ruler.read(@query.search) {
    some(length) => @all_rows
      .filter(row => row.length == length)
      .map(row => Row { ..row, length_text: @query.search })
    none => @all_rows
  }

  live table =
    data_table.table(@rows, row => copy row.id, @columns, @query, on.query: @query = value)

  <DataTable table={@table} label="Catches" empty="No fish have been logged yet." class="logbook">
    view cell(row, field) { <Cell derby={@derby} row={row} field={field}/> }
    view buttons() {
      <a class="button ghost" href="/downloads/{derby_id}/catches.csv" download="">
        <Icon name={icons.download}/>"CSV"
      </a>
    }
  </DataTable>
}

view Cell(derby: DerbyPage, row: Row, field: Str) {
  match field {
    "species" => <a class="row-link" href="/derbies/{derby.id}/catches/{row.id}">
      <FishArt shape={row.shape}/>{row.species}
    </a>
    "length" => "{derby.details.ruler.format(row.length)}"
    "points" => if row.points is some(points) { {points_text(points)} } else { "–" }
    "angler" => "{row.angler}"
    "partner" => "{row.partner}"
    "caught_at" => "{row.time_text}"
    else => <div class="badges">
      <StatusBadge status={row.status}/>
      <Marks derby={derby} logged_at={row.logged_at} was_disputed={row.was_disputed}/>
    </div>
  }
}
