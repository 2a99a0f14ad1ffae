// Every catch in a derby, to search, filter and sort.
import fields
import icons { Icon }
import locale
import extra/data_table { DataTable, FilterOption, Query }
import ../../share/lengths { Length }
import ../../share/scoring { points_text }
import ../../src/bags { Status }
import ../../src/derbies { DerbyPage }
import ../../src/logbook { ListedCatch }
import ../../src/rows { Shape }
import ./catch_parts { Marks, marks_of, needs_dispute_mark, status_label, StatusBadge }
import ./derby_layout { DerbyLayout }
import ./fish_art { FishArt }

data Row {
  id: Text,
  species: Text,
  shape: Shape,
  length: Length,
  points: Int?,
  angler: Text,
  partner: Text,
  caught_at: Moment,
  logged_at: Moment?,
  status: Status,
  was_disputed: Bool,

  // The words that find this row, besides those in its columns' own fields. It's never drawn.
  found_by: Text,
}

Row is fields.Fields

fn Row.new(listed: ListedCatch, found_by: Str) -> Row {
  Row {
    id: listed.id,
    species: listed.species.name,
    shape: listed.species.shape,
    length: listed.report.length,
    points: listed.points,
    angler: listed.angler.name,
    partner: listed.partner?.name else "",
    caught_at: listed.report.caught_at,
    logged_at: listed.logged_at,
    status: listed.status,
    was_disputed: needs_dispute_mark(listed),
    found_by,
  }
}

// The length, the time and the marks, as a row's cells write them. The table can't search a cell.
fn words_shown(listed: ListedCatch, derby: DerbyPage) -> Text {
  length = derby.details.ruler.format(listed.report.length)
  marks = marks_of(derby, listed.logged_at, needs_dispute_mark(listed))
  "{length} {locale.date_time(listed.report.caught_at)} {marks.join(" ")}"
}

view CatchesScreen(derby_id: Text) at "/derbies/{derby_id}/catches" in DerbyLayout {
  live derby = await Server.derbies.one(derby_id)
  live catches = await Server.logbook.all(derby_id)
  live statuses = Status.all.map(it => FilterOption { value: it.name, label: status_label(it) })
  live columns = [
    data_table.column("species", "Species", filter: true),
    data_table.column("length", "Length", also_shows: ["found_by"]),
    data_table.column("points", "Points", searchable: false),
    data_table.column("angler", "Angler"),
    data_table.column("partner", "Partner", cell_class: "wide-only"),
    data_table.column("caught_at", "Caught"),
    data_table.column("status", "Status", options: @statuses, cell_class: "card-top"),
  ]
  var query = Query {}
  live all_rows = @catches.map(it => Row(it, words_shown(it, @derby)))

  // The table only matches text, so it would find "20" in 120 and in 2027, and wouldn't find 18.25
  // by "18,25". So a length is matched here. The table can't be told to skip its own search, and so
  // those rows are `found_by` what was typed.
  live rows = match @derby.details.ruler.read(@query.search) {
    some(length) =>
      @catches.filter(it => it.report.length == length).map(it => Row(it, @query.search))
    none => @all_rows
  }

  live table =
    data_table.table(@rows, row => copy row.id, @columns, @query, on.query: @query = value)

  <DataTable table={@table} label="Catches" empty="No fish have been logged yet." class="logbook">
    view cell(row, field) { <Cell derby={@derby} row={row} field={field}/> }
    view buttons() {
      <a class="button ghost" href="/downloads/{derby_id}/catches.csv" download="">
        <Icon name={icons.download}/>"CSV"
      </a>
    }
  </DataTable>
}

view Cell(derby: DerbyPage, row: Row, field: Str) {
  match field {
    "species" => <a class="row-link" href="/derbies/{derby.id}/catches/{row.id}">
      <FishArt shape={row.shape}/>{row.species}
    </a>
    "length" => "{derby.details.ruler.format(row.length)}"
    "points" => if row.points is some(points) { {points_text(points)} } else { "–" }
    "angler" => "{row.angler}"
    "partner" => "{row.partner}"
    "caught_at" => "{locale.date_time(row.caught_at)}"
    else => <div class="badges">
      <StatusBadge status={row.status}/>
      <Marks derby={derby} logged_at={row.logged_at} was_disputed={row.was_disputed}/>
    </div>
  }
}
