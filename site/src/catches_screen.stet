// Every catch in a derby, to search, filter and sort.
import fields
import icons { Icon }
import locale
import extra/data_table { DataTable, FilterOption }
import ../../share/lengths { Length }
import ../../share/scoring { points_text }
import ../../src/bags { Status }
import ../../src/derbies { DerbyPage }
import ../../src/logbook { ListedCatch }
import ../../src/rows { Shape }
import ./catch_parts { Marks, needs_dispute_mark, status_label, StatusBadge }
import ./derby_layout { DerbyLayout }
import ./fish_art { FishArt }

data Row {
  id: Text,
  species: Text,
  shape: Shape,
  length: Length,
  points: Int?,
  angler: Text,
  partner: Text,
  caught_at: Moment,
  logged_at: Moment?,
  status: Status,
  was_disputed: Bool,
}

Row is fields.Fields

fn Row.new(listed: ListedCatch) -> Row {
  Row {
    id: listed.id,
    species: listed.species.name,
    shape: listed.species.shape,
    length: listed.report.length,
    points: listed.points,
    angler: listed.angler.name,
    partner: listed.partner?.name else "",
    caught_at: listed.report.caught_at,
    logged_at: listed.logged_at,
    status: listed.status,
    was_disputed: needs_dispute_mark(listed),
  }
}

view CatchesScreen(derby_id: Text) at "/derbies/{derby_id}/catches" in DerbyLayout {
  live derby = await Server.derbies.one(derby_id)
  live catches = await Server.logbook.all(derby_id)
  live statuses = Status.all.map(it => FilterOption { value: it.name, label: status_label(it) })
  live columns = [
    data_table.column("species", "Species", filter: true),
    data_table.column("length", "Length"),
    data_table.column("points", "Points", searchable: false),
    data_table.column("angler", "Angler"),
    data_table.column("partner", "Partner", cell_class: "wide-only"),
    data_table.column("caught_at", "Caught"),
    data_table.column("status", "Status", options: @statuses, cell_class: "card-top"),
  ]
  live table = data_table.table(@catches.map(it => Row(it)), row => copy row.id, @columns)

  <DataTable table={@table} label="Catches" empty="No fish have been logged yet." class="logbook">
    view cell(row, field) { <Cell derby={@derby} row={row} field={field}/> }
    view buttons() {
      <a class="button ghost" href="/downloads/{derby_id}/catches.csv" download="">
        <Icon name={icons.download}/>"CSV"
      </a>
    }
  </DataTable>
}

view Cell(derby: DerbyPage, row: Row, field: Str) {
  match field {
    "species" => <a class="row-link" href="/derbies/{derby.id}/catches/{row.id}">
      <FishArt shape={row.shape}/>{row.species}
    </a>
    "length" => "{derby.details.ruler.format(row.length)}"
    "points" => if row.points is some(points) { {points_text(points)} } else { "–" }
    "angler" => "{row.angler}"
    "partner" => "{row.partner}"
    "caught_at" => "{locale.date_time(row.caught_at)}"
    else => <div class="badges">
      <StatusBadge status={row.status}/>
      <Marks derby={derby} logged_at={row.logged_at} was_disputed={row.was_disputed}/>
    </div>
  }
}
