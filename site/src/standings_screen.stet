// A derby's first screen, with the standings and the biggest fish.
import avatar { Avatar }
import fields
import icons { Icon }
import locale
import unicode
import extra/data_table
import ../../share/bag { bag_limit }
import ../../share/scoring { points_text }
import ../../src/derbies { DerbyPage }
import ../../src/standings { KeptFish, Record, Standing }
import ../../src/team_standings { SharedFish, TeamStanding }
import ./catch_parts { Marks }
import ./derby_layout { DerbyLayout }
import ./fish_art { FishArt }

view StandingsScreen(derby_id: Text) at "/derbies/{derby_id}" in DerbyLayout {
  live derby = await Server.derbies.one(derby_id)
  live everyone = await Server.standings.all(derby_id)
  live teams = await Server.team_standings.all(derby_id)
  live records = await Server.standings.records(derby_id)

  // This comes before the notices, which could push it off a phone's screen.
  if not @teams.is_empty() {
    <div class="row">
      <a class="button" href="#teams"><Icon name={icons.arrow_down}/>"Team standings"</a>
    </div>
  }
  match @derby.phase {
    :weigh_in => <p class="alert warning">
      "Fishing has ended. Late catches and vouches can still change these standings."
    </p>
    :final => <Winners winners={@everyone.filter(it => it.place == 1)}/>
    else => {}
  }
  if @derby.was_reopened {
    <p class="alert warning reopened">
      <span>
        "These results were reopened after being made final. "
        <a href="/derbies/{derby_id}/changes">"See what changed"</a>
      </span>
    </p>
  }
  if @everyone.is_empty() {
    <div class="empty">
      <h2>"Nobody has entered yet"</h2>
      <p>"The standings fill in as anglers enter and their fish are vouched for."</p>
    </div>
  } else {
    <Ranking
      derby={@derby}
      contenders={@everyone.map(it => Contender.angler(it))}
      heading="Angler"
      search_label="Find an angler"
      label="Standings"
    />
  }
  if not @teams.is_empty() {
    <hgroup id="teams" class="team-rules">
      <h2>"Teams"</h2>
      <p>
        "A team's best five count, with at most two of a species and three from one angler."
        if not @derby.teammates_may_vouch {
          " A fish that a teammate vouches for doesn't count for the team."
        }
      </p>
    </hgroup>
    <Ranking
      derby={@derby}
      contenders={@teams.map(it => Contender.team(it))}
      heading="Team"
      search_label="Find a team"
      label="Team standings"
      class="team-standings"
    />
  }
  if not @records.is_empty() {
    <h2>"Biggest of each kind"</h2>
    <ul class="tiles">
      for record in @records { <RecordCard derby={@derby} record={record}/> }
    </ul>
  }
}

view Winners(winners: List<Standing>) {
  live names = locale.list(winners.map(it => copy it.angler.name))

  if winners.first() is some(winner) {
    <div class="winners">
      <Icon name={icons.trophy}/>
      <h2>
        "{@names} {if winners.size == 1 { "wins" } else { "share the win" }}, with {points_text(winner.total)} points"
      </h2>
    </div>
  }
}

view RecordCard(derby: DerbyPage, record: Record) {
  <li>
    <a class="card record" href="/derbies/{derby.id}/catches/{record.id}">
      <FishArt shape={record.species.shape}/>
      <b>{derby.details.ruler.describe(record.length, record.species.name)}</b>
      <small class="muted">{record.angler.name}</small>
    </a>
  </li>
}

// ## The table, for anglers or for teams

data Row { id: Text, name: Text, total: Size }
Row is fields.Fields

type Contender = angler(Standing) | team(TeamStanding)

fn Contender.row(self) -> Row {
  match self {
    :angler(it) => Row { id: it.angler.id, name: it.angler.name, total: it.total }
    :team(it) => Row { id: it.id, name: it.name, total: it.total }
  }
}

view Ranking(
  derby: DerbyPage,
  contenders: List<Contender>,
  heading: Str,
  search_label: Str,
  label: Str,
  ...div,
) {
  live rows = contenders.map(it => it.row())
  live by_id = Map.of(contenders, it => (copy it.row().id, it))
  live columns = [
    data_table.column("name", heading, sortable: false),
    data_table.column("bag", "Best five", cell_class: "bag-cell", has_data: false),
    data_table.column("total", "Total", sortable: false, cell_class: "card-top", searchable: false),
  ]
  live table = data_table.table(@rows, row => copy row.id, @columns)

  if contenders.size > 10 { <data_table.Search table={@table} label={search_label}/> }
  <data_table.Table table={@table} label={label} class="standings" ...>
    view cell(row, field) {
      contender = @by_id.get(row.id) else return
      match field {
        "name" => match contender {
          :angler(standing) => <AnglerCell derby={derby} standing={standing}/>
          :team(team) => <TeamCell derby={derby} team={team}/>
        }
        "bag" => <BagStrip derby={derby} contender={contender}/>
        else => <span class="total">{points_text(row.total)}</span>
      }
    }
  </data_table.Table>
  if @table.page_count > 1 { <data_table.Footer table={@table}/> }
}

view AnglerCell(derby: DerbyPage, standing: Standing) {
  <div class="angler-cell" class.mine={standing.angler.id == derby.my_id}>
    <Place place={standing.place}/>
    <Avatar name={standing.angler.name} class="wide-only"/>
    <div>
      <a class="name row-link" href="/derbies/{derby.id}/anglers/{standing.angler.id}">
        {standing.angler.name}
      </a>
      if standing.waiting > 0 and derby.phase is not :final {
        <small class="muted">"{standing.waiting} waiting for a vouch"</small>
      }
    </div>
  </div>
}

view TeamCell(derby: DerbyPage, team: TeamStanding) {
  <div class="angler-cell" class.mine={team.members.any(it => it.id == derby.my_id)}>
    <Place place={team.place}/>
    <div>
      <span class="name">{team.name}</span>
      <small class="muted members">
        if team.members.is_empty() { "No members" }
        for at, member in team.members.sorted_by(it => unicode.name_key(it.name)) {
          if at > 0 { ", " }
          <a href="/derbies/{derby.id}/anglers/{member.id}">{member.name}</a>
        }
      </small>
    </div>
  </div>
}

view Place(place: Int?) {
  <span class="place place-{place else 0}">
    if place is some(number) { "{number}" } else { "–" }
  </span>
}

view BagStrip(derby: DerbyPage, contender: Contender) {
  // A team's fish also say who caught them.
  live bag: List<(KeptFish, Text?)> = match contender {
    :angler(it) => it.bag.map(fish => (copy fish, none))
    :team(it) => it.bag.map(shared => (copy shared.fish, some(copy shared.angler.name)))
  }

  <ol class="bag-strip">
    for (fish, caught_by) in @bag key fish.id {
      <StripFish derby={derby} fish={fish} caught_by={caught_by}/>
    }
    for slot in @bag.size..bag_limit { <li class="open" aria-hidden="true"></li> }
  </ol>
}

view StripFish(derby: DerbyPage, fish: KeptFish, caught_by: Text?) {
  <li class="kept">
    <FishArt shape={fish.species.shape}/>
    <b>{derby.details.ruler.format(fish.length)}</b>
    <small>{fish.species.name}</small>
    if caught_by is some(name) { <span class="caught-by">{name}</span> }
    <Marks derby={derby} logged_at={fish.logged_at} was_disputed={fish.was_disputed}/>
  </li>
}
