// What a derby's organizers have changed, newest first.
import locale
import unicode
import extra/data_table/pagination { Pagination }
import ../../share/lengths { Ruler }
import ../../share/scoring { Sizes }
import ../../src/changes { Line }
import ../../src/rows { Deed, Hours, Roster, RuledFish, SpeciesDetails }
import ./derby_layout { DerbyLayout }

view ChangesScreen(
  derby_id: Text,
  edit page: Int = 1,
) at "/derbies/{derby_id}/changes" in DerbyLayout {
  live shown = await Server.changes.list(derby_id, @page)

  if @shown.page_count == 0 {
    <div class="empty">
      <h2>"No changes"</h2>
      <p>
        "While this derby has a catch, every change to its species, hours, teams or results is listed here, and so is every ruling on a fish."
      </p>
    </div>
  } else {
    <h2>"What the organizers have changed"</h2>
    <ol class="list changes">
      for line in @shown.lines { <ChangeRow line={line}/> }
    </ol>
    if @shown.lines.is_empty() {
      <p>"There's no such page. " <a href="/derbies/{derby_id}/changes">"See the newest"</a></p>
    } else if @shown.page_count > 1 and Size.of(@page) is some(number) {
      <Pagination page={number} page_count={@shown.page_count} on.change={@page = value}/>
    }
  }
}

view ChangeRow(line: Line) {
  <li>
    <div>
      <span class="what">{describe(line.deed, line.ruler)}</span>
      <small>
        {line.organizer_name}
        if line.present_name != line.organizer_name { " (now {line.present_name})" }
        ", {locale.date_time(line.at)}"
      </small>
    </div>
  </li>
}

fn describe(deed: Deed, ruler: Ruler) -> Text {
  match deed {
    :added_species(it) => "Added {it.name}, with {sizes_text(it.sizes, ruler)}."
    :removed_species(it) => "Removed {it.name}, which had {sizes_text(it.sizes, ruler)}."
    :changed_species(was, now) => species_changes(was, now, ruler).join(" ")
    :changed_hours(was, now) => hours_changes(was, now).join(" ")
    :disqualified(fish, reason) => "Disqualified {fish_text(fish, ruler)}: {reason}"
    :reinstated(fish) => "Reinstated {fish_text(fish, ruler)}."
    :made_final => "Made the results final."
    :reopened => "Reopened the results."
    :added_team(it) => "Created the team {it.team.name}, with {members_text(it.member_names)}."
    :removed_team(it) =>
      "Deleted the team {it.team.name}, which had {members_text(it.member_names)}."
    :changed_team(was, now) => team_changes(was, now).join(" ")
    :changed_vouching(is_on) => "Changed “Teammates may vouch for team fish” from {if is_on { "off to on" } else { "on to off" }}."
  }
}

fn sizes_text(sizes: Sizes, ruler: Ruler) -> Text {
  "a minimum of {ruler.format(sizes.minimum)} and a trophy of {ruler.format(sizes.trophy)}"
}

fn fish_text(fish: RuledFish, ruler: Ruler) -> Text {
  "{fish.angler_name}'s {ruler.describe(fish.length, fish.species_name)}"
}

fn species_changes(was: SpeciesDetails, now: SpeciesDetails, ruler: Ruler) -> List<Text> {
  var sentences = List<Text>()
  if was.name != now.name { sentences.push("Renamed {was.name} to {now.name}.") }
  parts = [
    ("minimum", was.sizes.minimum, now.sizes.minimum),
    ("trophy", was.sizes.trophy, now.sizes.trophy),
  ]

  for (part, from, to) in parts {
    if from == to { continue }
    sentences.push("Changed {now.name}'s {part} from {ruler.format(from)} to {ruler.format(to)}.")
  }

  sentences
}

fn hours_changes(was: Hours, now: Hours) -> List<Text> {
  var sentences = List<Text>()
  for (part, from, to) in [("start", was.starts, now.starts), ("end", was.ends, now.ends)] {
    if from == to { continue }
    sentences.push("Moved the {part} from {locale.date_time(from)} to {locale.date_time(to)}.")
  }

  sentences
}

fn team_changes(was: Roster, now: Roster) -> List<Text> {
  var sentences = List<Text>()
  name = now.team.name
  if was.team.name != name {
    sentences.push("Renamed the team {was.team.name} to {name}.")
  }

  (left, joined) = (only_in(was, now), only_in(now, was))
  if not left.is_empty() { sentences.push("{members_text(left)} left {name}.") }
  if not joined.is_empty() { sentences.push("{members_text(joined)} joined {name}.") }
  if not left.is_empty() or not joined.is_empty() {
    sentences.push(
      "It had {members_text(was.member_names)}, and now has {members_text(now.member_names)}."
    )
  }

  sentences
}

// This goes by ids, since an earlier release could give two people one name.
fn only_in(roster: Roster, other: Roster) -> List<Text> {
  var found = List<Text>()
  for at, id in roster.team.member_ids {
    if not other.team.member_ids.has(id) { found.push(roster.member_names[at]) }
  }

  found
}

fn members_text(names: [Text]) -> Text {
  if names.is_empty() {
    "no members"
  } else {
    locale.list(names.sorted_by(name => unicode.name_key(name)))
  }
}
