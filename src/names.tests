// The rules and the mutations share `key` and `is_visible`, so no proof would notice a slip in one.
import calls { Edit }
import server/scenarios
import ./account
import ./helpers { at_the_dock, Entrant, kind, rosters }
import ./main { play }
import ./rows { TeamDetails }
import ./species

const real_names: [Str] = [
  "Ann Lee",
  "AnnLee",
  "Ann Lee 2",
  "Ann Lée",
  "Seán O’Neil",
  "Анна Ли",
  "山田 太郎",
  "Bo 🎣",
  "علی\u{200c}رضا",
]

// None of these takes up any room on a screen.
const hidden: [Char] = [
  '\u{ad}', '\u{34f}', '\u{200b}', '\u{200c}', '\u{200d}', '\u{200e}', '\u{2060}', '\u{fe0f}',
  '\u{feff}', '\u{e0041}',
]

const spaces: [Str] = ["  ", "\t", "\n", " \u{a0}", "\u{2009}", "\u{3000}"]

type Disguise = hide(at: u8, which: u8) | respace(which: u8) | pad(which: u8) | shout | decompose

fn disguised(name: Str, disguise: Disguise) -> Text {
  match disguise {
    :hide(at, which) => {
      start = name.first_bytes(Int(at) % (name.size + 1))
      "{start}{hidden[Int(which) % hidden.size]}{name[start.size..]}"
    }
    :respace(which) => name.replace(" ", spaces[Int(which) % spaces.size])
    :pad(which) => " {name}{spaces[Int(which) % spaces.size]}"
    :shout => unicode.upper(name)
    :decompose => unicode.nfd(name)
  }
}

test "no mix of disguises makes a new name" (which: u8, disguises: List<Disguise>) {
  name = real_names[Int(which) % real_names.size]
  var posing = Text(name)
  for disguise in disguises[..min(disguises.size, 6)] { posing = disguised(posing, disguise) }
  expect key(posing) == key(name)
}

// Unicode doesn't call these invisible, but they have no shape of their own: a stand-in for a
// picture, blanks in Braille, music, hieroglyphs and Khitan, and an unassigned and a private code.
const blanks: [Char] = [
  '\u{fffc}', '\u{2800}', '\u{1d159}', '\u{13441}', '\u{13442}', '\u{16fe4}', '\u{fb37}',
  '\u{e000}',
]

const controls: [Char] = ['\u{0}', '\u{85}', '\u{202e}', '\u{2028}', '\u{2067}', '\u{fff9}']

test "a character that can't be seen is refused wherever it is in a name" {
  unseen = hidden.map(it => "{it}")
    + blanks.map(it => "{it}")
    + controls.map(it => "{it}")
    + spaces[1..].map(it => Text(it))
  for name in ["", "Bass", " Doré jaune ", "鯉"] {
    for at in 0..=name.size {
      start = name.first_bytes(at)
      for it in unseen { expect not is_visible("{start}{it}{name[start.size..]}") }
    }
  }
}

test "real names are allowed, and are told apart" {
  expect real_names.all(name => is_visible(name) and is_visible(" {name} "))
  expect Set.of(real_names.map(key)).size == real_names.size
}

expect key("\u{ff21}nn \u{1d5ab}ee") == key("Ann Lee")
expect not is_visible(each("\u{202e}nnA", "\u{3164}", "Ann\u{2800}", "Ann\u{0}", "An\u{200a}n"))

test "a saved name may keep its hidden characters, but not if it's taken" {
  saved: Text = "Pike\u{200b}"
  expect refusal(saved, ["Bass"], "Taken.") == hidden_refusal
  expect refusal(saved, ["Bass"], "Taken.", may_keep: saved) is none
  expect refusal(saved, ["Bass", "PIKE"], "Taken.", may_keep: saved) == "Taken."
}

test "a person's, a species' and a team's names are each refused in their own words"
    with scenarios {
  play(() => {
    (olga, _, _, cy) = at_the_dock()
    olga.create_team("Loons", [])
    expect rename_cy(cy, " ANN") fails e
      and e.message == "Someone has that name already. Add an initial or a nickname."
    expect add_species(olga, " BASS") fails e
      and e.message == "That species is already on the list."
    expect olga.create_team(" LOONS", []) fails e
      and e.message == "Another team in this derby has that name."

    // These are taken too, but it's the hidden character that's mentioned.
    message =
      "That name has a hidden character or an unusual space. Type it again with plain letters."
    expect rename_cy(cy, "ann\u{200b}") fails e and e.message == message
    expect add_species(olga, "Bass\u{200b}") fails e and e.message == message
    expect olga.create_team("Loons\u{200b}", []) fails e and e.message == message

    // A name is only taken among its own kind, and not by its holder.
    rename_cy(cy, "Bass")
    add_species(olga, "Loons")
    olga.create_team("Bass", [])
    olga.change_team("Loons", TeamDetails { name: "LOONS" })
    expect rosters(cy) == ["Bass: ", "LOONS: "]
  })
}

fn rename_cy(cy: Entrant, name: Str) {
  _ = cy.client.send(Server.account.rename(Edit.of("cy", name)))
}

fn add_species(organizer: Entrant, name: Str) {
  organizer.client.send(Server.species.add(organizer.derby_id, kind(name, 12, 20)))
}
