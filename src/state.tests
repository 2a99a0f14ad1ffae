// These tests break each rule in `State.rules` on purpose. The mutations never do, so nothing else
// would notice if a rule were weakened or removed.
import ./helpers { kind, march, spring_derby }

import ./rows {
  Answer, Deed, DerbyDetails, Dispute, Disqualification, Report, Roster, RuledFish, TeamDetails,
}

const bass_key: (Text, Text) = ("spring", "1")

// Ann's 15-inch bass, with Bo as her partner.
fn anns_bass(answer: Answer = :waiting) -> Catch {
  report = Report { species_id: "bass", length: 15, caught_at: march("01T08:30"), partner_id: "bo" }
  Catch { angler_id: "ann", report, answer, logged_at: march("01T12:00") }
}

fn with_report(saved: Catch, change: fn(edit Report)) -> Catch {
  var report = copy saved.report
  change(edit report)
  Catch { ..saved, report }
}

fn sample_state() -> State {
  var sample = State {}
  sample.derbies.insert("spring", Derby { details: spring_derby() })
  sample.species.insert(("spring", "bass"), Species { details: kind("Bass", 12, 20) })
  for id in ["ann", "bo", "cy", "olga"] { sample.entries.insert(("spring", id), march("01T06:00")) }
  sample.catches.insert(bass_key, anns_bass())
  sample
}

// Returns the rule that `user_id` would break by making this edit at noon. Olga is an organizer.
fn broken_rule(user_id: Str, make_edit: fn(edit State), before: State = sample_state()) -> Text? {
  role: Role = if user_id == "olga" { :organizer } else { :angler }
  var after = copy before, tx = saved_state.fake_tx(user_id, march("01T12:00"), role.rank())
  make_edit(edit after)
  saved_state.run_rules(before, after, edit tx)
  tx.broken_rule.map(rule => "{rule.text()}")
}

fn olgas_line(deed: Deed) -> Change {
  Change {
    organizer_id: "olga",
    organizer_name: "",
    at: march("01T12:00"),
    ruler: :quarter_inch,
    deed,
  }
}

// The same, for an edit that Olga lists among the derby's changes.
fn broken_by_listed(
  deed: Deed,
  make_edit: fn(edit State),
  before: State = sample_state(),
) -> Text? {
  broken_rule("olga", db => {
    make_edit(edit db)
    db.changes.insert(("spring", 0), olgas_line(deed))
  }, before: before)
}

test "only an organizer can set someone else's name" {
  expect broken_rule(each("ann", "olga"), db => db.names.put("ann", "Ann")) is none
  expect broken_rule("bo", db => db.names.put("ann", "Ann"))
    == "only an organizer can set someone else's name"
}

test "nobody is given a name that someone has" {
  rule = "nobody is given a name that someone has"
  var before = sample_state()
  before.names.put("ann", "Zoé")
  expect broken_rule("ann", db => db.names.put("ann", "ZOÉ"), before: before) is none
  expect broken_rule("bo", db => db.names.put("bo", "Zoe"), before: before) is none
  for copied in ["Zoé", " zoé ", "Zoe\u{301}", "\u{ff3a}oé"] {
    expect broken_rule(each("bo", "olga"), db => db.names.put("bo", copied), before: before) == rule
  }

  expect broken_rule("olga", db => {
    db.names.put("bo", "Sam")
    db.names.put("cy", "Sam")
  }) == rule
}

test "two people whom an earlier release gave one name hold up nobody, and can change it" {
  var before = sample_state()
  for id in ["ann", "olga"] { before.names.put(id, "Admin") }
  expect broken_rule("bo", db => db.names.put("bo", "Bo"), before: before) is none
  expect broken_rule("olga", db => db.names.put("olga", "Olga"), before: before) is none
}

test "a name has no hidden characters" {
  expect broken_rule("bo", db => db.names.put("bo", "\u{202e}nnA"))
    == "a name has no hidden characters"
}

test "a species isn't listed twice" {
  bass = Species { details: kind(" BASS", 10, 18) }
  expect broken_by_listed(
    :changed_species(kind("Bass", 12, 20), bass.details),
    db => db.species.put(("spring", "bass"), bass),
  ) is none
  expect broken_rule("olga", db => db.species.put(("fall", "other"), bass)) is none
  twin = Species { details: kind(each(" BASS", " BASS\u{200b}"), 10, 18) }
  expect broken_rule("olga", db => db.species.put(("spring", "other"), twin))
    == "a species isn't listed twice"
}

test "a species isn't given a name with hidden characters, but keeps one that it has" {
  hidden = Species { details: kind("\u{202e}ekiP", 24, 40) }
  expect broken_rule("olga", db => db.species.put(("spring", each("bass", "other")), hidden))
    == "a species' name has no hidden characters"

  var before = sample_state()
  before.species.put(("spring", "bass"), hidden)
  redrawn = Species { details: kind(hidden.details.name, 24, 40, shape: :pike) }
  expect broken_rule("olga", db => db.species.put(("spring", "bass"), redrawn), before: before)
    is none
}

test "only an organizer sets up a derby" {
  derby = Derby { details: spring_derby() }
  expect broken_rule("olga", db => db.derbies.put("fall", derby)) is none
  expect broken_rule("ann", db => db.derbies.put("fall", derby))
    == "only an organizer sets up a derby"
  expect broken_rule("ann", db => db.species.put(("spring", "bass"), Species {
    details: kind("Bass", 1, 2),
  })) == "only an organizer sets up a derby"
}

test "a ruler stays while species are listed" {
  metric = Derby { details: DerbyDetails { ..spring_derby(), ruler: :half_centimeter } }
  expect broken_rule("olga", db => db.derbies.put("spring", metric))
    == "a ruler stays while species are listed"

  var before = sample_state()
  before.derbies.insert("fall", Derby { details: spring_derby() })
  expect broken_rule("olga", db => db.derbies.put("fall", metric), before: before) is none
}

test "nobody is entered by someone else" {
  now = march("01T12:00")
  expect broken_rule("di", db => db.entries.put(("spring", "di"), now)) is none
  expect broken_rule(each("cy", "olga"), db => db.entries.remove(("spring", "cy"))) is none
  expect broken_rule(each("ann", "olga"), db => db.entries.put(("spring", "di"), now))
    == "nobody is entered by someone else"
  expect broken_rule("ann", db => db.entries.remove(("spring", "cy")))
    == "nobody is entered by someone else"
}

test "only its angler logs, changes or deletes a catch" {
  rule = "only its angler logs, changes or deletes a catch"
  longer = with_report(anns_bass(), report => { report.length = 16 })
  expect broken_rule("ann", db => db.catches.put(("spring", each("1", "2")), longer)) is none
  expect broken_rule(each("bo", "olga"), db => db.catches.put(("spring", "2"), longer)) == rule
  expect broken_rule("bo", db => db.catches.put(bass_key, longer)) == rule
  expect broken_rule("olga", db => db.catches.remove(bass_key)) == rule
  expect broken_rule("cy", db => db.catches.put(bass_key, Catch { ..anns_bass(), angler_id: "cy" }))
    == rule
}

test "an angler logs at most 1,000 catches in a derby" {
  var before = sample_state()
  for number in 2..1_000 { before.catches.insert(("spring", "{number}"), anns_bass()) }
  expect broken_rule("ann", db => db.catches.put(("spring", "new"), anns_bass()), before: before)
    is none

  // An earlier release could save more than the limit.
  for number in 1_000..=each(1_000, 1_001) {
    before.catches.insert(("spring", "{number}"), anns_bass())
  }

  expect broken_rule("ann", db => db.catches.put(("spring", "new"), anns_bass()), before: before)
    == "an angler logs at most 1,000 catches in a derby"
  expect broken_rule("bo", db => db.catches.put(bass_key, anns_bass(:vouched)), before: before)
    is none
  cys_bass = Catch { ..anns_bass(), angler_id: "cy" }
  expect broken_rule("cy", db => db.catches.put(("spring", "new"), cys_bass), before: before)
    is none
}

test "a catch says when it was logged" {
  rule = "a catch says when it was logged"
  var before = sample_state()
  early = Catch { ..anns_bass(), logged_at: each(none, some(march("01T09:00"))) }
  before.catches.put(bass_key, early)
  with_cy = with_report(early, report => { report.partner_id = "cy" })
  longer = with_report(early, report => { report.length = 19 })
  expect broken_rule("ann", db => db.catches.put(bass_key, with_cy), before: before) is none
  expect broken_rule("ann", db => db.catches.put(bass_key, longer), before: before) == rule
  expect broken_rule("ann", db => db.catches.put(bass_key, anns_bass()), before: before) == rule
  expect broken_rule("ann", db => db.catches.put(("spring", each("1", "2")), early)) == rule
}

test "a catch fits its derby" {
  misfits = [
    with_report(anns_bass(), report => { report.species_id = "boot" }),
    with_report(anns_bass(), report => { report.length = 15.1 }),
    with_report(anns_bass(), report => { report.caught_at = march("01T05:59") }),
    with_report(anns_bass(), report => { report.caught_at = march("01T18:01") }),
    with_report(anns_bass(), report => { report.partner_id = "di" }),
    Catch { ..anns_bass(), angler_id: "di" },
  ]

  for misfit in misfits {
    expect broken_rule(misfit.angler_id, db => db.catches.put(("spring", "2"), misfit))
      == "a catch fits its derby"
  }
}

test "a derby keeps what its catches rest on" {
  rule = "a derby keeps what its catches rest on"
  shorter = Derby { details: DerbyDetails { ..spring_derby(), ends: march("01T08:00") } }
  moved = Deed.changed_hours(spring_derby().hours(), shorter.details.hours())
  expect broken_by_listed(moved, db => db.derbies.put("spring", shorter)) == rule
  expect broken_rule("olga", db => db.derbies.remove("spring")) == rule
  removed = Deed.removed_species(kind("Bass", 12, 20))
  expect broken_by_listed(removed, db => db.species.remove(("spring", "bass"))) == rule
  expect broken_rule("olga", db => db.entries.remove(("spring", each("ann", "bo")))) == rule

  // The rule on rulers would stop this first, so it's asked directly.
  var before = sample_state()
  before.catches.put(bass_key, with_report(anns_bass(), report => { report.length = 15.25 }))
  in_tenths = Derby { details: DerbyDetails { ..spring_derby(), ruler: :tenth_inch } }
  var after = copy before
  after.derbies.put("spring", in_tenths)
  expect not rules.catches_still_fit(before, after)
}

test "only the partner vouches, and a change cancels it" {
  rule = "only the partner vouches, and a change cancels it"
  vouched = anns_bass(answer: :vouched)
  expect broken_rule("bo", db => db.catches.put(bass_key, vouched)) is none
  expect broken_rule(each("ann", "cy", "olga"), db => db.catches.put(bass_key, vouched)) == rule
  expect broken_rule("ann", db => db.catches.put(("spring", "2"), vouched)) == rule

  var before = sample_state()
  before.catches.put(bass_key, vouched)
  stretched = with_report(vouched, report => { report.length = 19 })
  expect broken_rule("ann", db => db.catches.put(bass_key, stretched), before: before) == rule
}

const bos_dispute = Dispute {
  partner_id: "bo",
  species_id: "bass",
  species_name: "Bass",
  length: 15,
}

test "a dispute stays until its partner takes it back" {
  rule = "a dispute stays until its partner takes it back"
  var before = sample_state()
  is_from_an_earlier_release = each(false, true)
  disputes: List<Dispute> = if is_from_an_earlier_release { [] } else { [bos_dispute] }
  before.catches.put(bass_key, Catch { ..anns_bass(:disputed), disputes })
  with_cy = with_report(anns_bass(), report => { report.partner_id = "cy" })
  kept = Catch { ..with_cy, disputes: [bos_dispute] }
  expect broken_rule("ann", db => db.catches.put(bass_key, kept), before: before) is none
  expect broken_rule("bo", db => db.catches.put(bass_key, anns_bass(:vouched)), before: before)
    is none
  expect broken_rule("ann", db => db.catches.put(bass_key, with_cy), before: before) == rule
  expect broken_rule("ann", db => db.catches.remove(bass_key), before: before) == rule
  expect broken_rule("bo", db => db.catches.put(bass_key, anns_bass()), before: before) == rule

  shorter = with_report(anns_bass(), report => { report.length = 14 })
  for (partner_id, corrected) in [("cy", with_cy), ("bo", shorter)] {
    before.catches.put(bass_key, Catch { ..corrected, disputes: [bos_dispute] })
    cleared = Catch { ..corrected, answer: :vouched }
    expect broken_rule(partner_id, db => db.catches.put(bass_key, cleared), before: before) == rule
  }
}

test "nobody disputes a fish in another's name" {
  forged = Catch { ..anns_bass(), disputes: [bos_dispute] }
  expect broken_rule(each("ann", "cy", "olga"), db => db.catches.put(bass_key, forged))
    == "nobody disputes a fish in another's name"
}

const ruled_bass = RuledFish { angler_name: "", species_name: "Bass", length: 15 }

fn disqualified(saved: Catch, organizer_id: Str) -> Catch {
  Catch { ..saved, disqualification: Disqualification { organizer_id, reason: "Snagged" } }
}

test "only an organizer rules on a fish, and never on their own" {
  rule = "only an organizer rules on a fish, and never on their own"
  expect broken_by_listed(
    :disqualified(ruled_bass, "Snagged"),
    db => db.catches.put(bass_key, disqualified(anns_bass(), "olga")),
  ) is none
  expect broken_rule("cy", db => db.catches.put(bass_key, disqualified(anns_bass(), "cy"))) == rule
  expect broken_rule("olga", db => db.catches.put(bass_key, disqualified(anns_bass(), "cy")))
    == rule

  own = Catch { ..anns_bass(), angler_id: "olga" }
  var before = sample_state()
  before.catches.put(bass_key, disqualified(own, "pat"))
  longer = with_report(disqualified(own, "pat"), report => { report.length = 19 })
  expect broken_rule("olga", db => db.catches.put(bass_key, own), before: before) == rule
  expect broken_rule("olga", db => db.catches.put(bass_key, longer), before: before) == rule
  expect broken_rule("olga", db => db.catches.remove(bass_key), before: before) == rule
}

test "a disqualified fish isn't logged again" {
  var before = sample_state()
  before.catches.put(bass_key, disqualified(anns_bass(), "olga"))
  before.catches.put(("spring", "2"), with_report(anns_bass(), report => { report.length = 14 }))
  twin = with_report(anns_bass(), report => {
    report.caught_at += 59s
    report.partner_id = "cy"
  })

  expect broken_rule("ann", db => db.catches.put(("spring", each("2", "3")), twin), before: before)
    == "a disqualified fish isn't logged again"
}

test "final results don't change" {
  rule = "final results don't change"
  var before = sample_state()
  before.derbies.put("spring", Derby { details: spring_derby(), is_final: true })
  renamed = Derby { details: DerbyDetails { ..spring_derby(), name: "Fall" } }
  expect broken_by_listed(
    :reopened,
    db => db.derbies.put("spring", Derby { details: spring_derby(), was_reopened: true }),
    before: before,
  ) is none
  expect broken_rule("olga", db => db.derbies.put("spring", renamed), before: before) == rule
  expect broken_rule(
    "olga",
    db => db.species.put(("spring", "bass"), Species { details: kind("Bass", 1, 2) }),
    before: before,
  ) == rule
  expect broken_rule("cy", db => db.entries.remove(("spring", "cy")), before: before) == rule
  expect broken_rule("ann", db => db.catches.remove(bass_key), before: before) == rule
}

test "results aren't final until fishing ends" {
  early = Derby { details: spring_derby(), is_final: true }
  expect broken_rule("olga", db => db.derbies.put("spring", early))
    == "results aren't final until fishing ends"
}

test "only its writer changes a private note" {
  rule = "only its writer changes a private note"
  var before = sample_state()
  before.notes.put(bass_key, Private("ann", "The birch"))
  expect broken_rule("ann", db => db.notes.remove(bass_key), before: before) is none
  expect broken_rule("olga", db => db.notes.remove(bass_key), before: before) == rule
  expect broken_rule("bo", db => db.notes.put(bass_key, Private("ann", "The dam"))) == rule
}

// Whether the edit is refused both with no line and with a line about something else.
fn needs_its_line(make_edit: fn(edit State), before: State) -> Bool {
  rule = "what an organizer changes is listed"
  broken_rule("olga", make_edit, before: before) == rule
    and broken_by_listed(:made_final, make_edit, before: before) == rule
}

test "what an organizer changes is listed" {
  var before = sample_state()
  before.species.insert(("spring", "pike"), Species { details: kind("Pike", 24, 40) })
  for details in [kind("Muskie", 12, 20), kind("Bass", 13, 20), kind("Bass", 12, 19)] {
    expect needs_its_line(db => db.species.put(("spring", "bass"), Species { details }), before)
  }

  carp = Species { details: kind("Carp", 10, 30) }
  longer = Derby { details: DerbyDetails { ..spring_derby(), ends: march("01T19:00") } }
  expect needs_its_line(db => db.species.put(("spring", "carp"), carp), before)
  expect needs_its_line(db => db.species.remove(("spring", "pike")), before)
  expect needs_its_line(db => db.derbies.put("spring", longer), before)
  expect needs_its_line(db => db.catches.put(bass_key, disqualified(anns_bass(), "olga")), before)

  before.catches.put(bass_key, disqualified(anns_bass(), "olga"))
  expect needs_its_line(db => db.catches.put(bass_key, anns_bass()), before)

  before.derbies.put("spring", Derby { details: spring_derby(), is_final: true })
  reopened = Derby { details: spring_derby(), was_reopened: true }
  expect needs_its_line(db => db.derbies.put("spring", reopened), before)
}

test "a line says who and when, and never changes" {
  rule = "a line says who and when, and never changes"
  var before = sample_state()
  line = olgas_line(:reopened)
  before.changes.insert(("spring", 0), olgas_line(:made_final))
  expect broken_rule("olga", db => db.changes.put(("spring", 0), line), before: before) == rule
  expect broken_rule("olga", db => db.changes.remove(("spring", 0)), before: before) == rule
  forgeries = [
    Change { ..line, organizer_id: "ann" },
    Change { ..line, organizer_name: "Pat" },
    Change { ..line, at: march("01T11:00") },
    Change { ..line, ruler: :millimeter },
  ]

  for forged in forgeries {
    expect broken_rule(each("olga", "ann"), db => db.changes.put(("spring", 0), forged)) == rule
  }
}

test "a reopening shows for good" {
  var before = sample_state()
  before.derbies.put("spring", Derby { details: spring_derby(), was_reopened: true })
  as_new = Derby { details: spring_derby() }
  expect broken_rule("olga", db => db.derbies.put("spring", as_new), before: before)
    == "a reopening shows for good"
}

const loons_key: (Text, Text) = ("spring", "loons")

fn team(name: Str, member_ids: [Text]) -> Team {
  Team { details: TeamDetails { name, member_ids } }
}

fn roster(of: Team) -> Roster {
  Roster { team: of.details, member_names: of.details.member_ids.map(_ => "") }
}

// Ann and Cy are the Loons. Without the catch, no change needs a line.
fn with_loons(has_catch: Bool = false) -> State {
  var sample = sample_state()
  sample.teams.insert(loons_key, team("Loons", ["ann", "cy"]))
  if not has_catch { sample.catches.remove(bass_key) }
  sample
}

fn broken_by_team(user_id: Str, id: Str, saved: Team) -> Text? {
  broken_rule(user_id, db => db.teams.put(("spring", id), saved), before: with_loons())
}

test "a team's name is its own, with no hidden characters" {
  expect broken_by_team("olga", "loons", team(" LOONS", [])) is none
  expect broken_by_team("olga", "other", team(each(" LOONS", "\u{202e}snooL"), []))
    == "a team's name is its own, with no hidden characters"
}

test "only an organizer changes a team, except by leaving the derby" {
  rule = "only an organizer changes a team"
  expect broken_by_team("cy", "other", team("Terns", [])) == rule
  expect broken_by_team("cy", "loons", team("Loons", ["ann"])) == rule
  expect broken_rule("cy", db => db.teams.remove(loons_key), before: with_loons()) == rule
  afterwards = [
    team("Loons", ["ann"]),
    team("Terns", ["ann"]),
    team("Loons", []),
    team("Loons", ["ann", "bo"]),
  ]
  for at, left in afterwards {
    expect broken_rule("cy", db => {
      db.entries.remove(("spring", "cy"))
      db.teams.put(loons_key, left)
    }, before: with_loons(has_catch: true)) == if at == 0 { none } else { some(Text(rule)) }
  }
}

test "a team's members have entered, and are on no other" {
  rule = "a team's members have entered, and are on no other"
  expect broken_by_team("olga", "other", team("Terns", ["bo", "olga"])) is none
  expect broken_by_team("olga", "other", team("Terns", ["bo", each("cy", "di")])) == rule
  expect broken_rule("olga", db => db.teams.put(("fall", "other"), team("Terns", []))) == rule
}

test "a team goes with its derby, and a member with their entry" {
  rule = "a team goes with its derby, and a member with their entry"
  expect broken_rule("cy", db => db.entries.remove(("spring", "cy")), before: with_loons()) == rule
  expect broken_rule("olga", db => db.derbies.remove("spring"), before: with_loons()) == rule
}

test "final results freeze the teams and the setting" {
  rule = "final results don't change"
  var before = with_loons()
  before.derbies.put("spring", Derby { details: spring_derby(), is_final: true })
  strict = Derby { details: spring_derby(), is_final: true, teammates_may_vouch: false }
  expect broken_rule("olga", db => db.teams.remove(loons_key), before: before) == rule
  expect broken_rule("olga", db => db.derbies.put("spring", strict), before: before) == rule
}

// Whether the edit is allowed with this line, and refused with another or with none.
fn needs_team_line(deed: Deed, make_edit: fn(edit State)) -> Bool {
  (rule, before) = ("what's done to teams is listed", with_loons(has_catch: true))
  broken_by_listed(deed, make_edit, before: before) is none
    and broken_by_listed(:changed_vouching(true), make_edit, before: before) == rule
    and broken_rule("olga", make_edit, before: before) == rule
}

test "what's done to teams is listed" {
  (loons, terns) = (team("Loons", ["ann", "cy"]), team("Terns", ["bo"]))
  expect needs_team_line(:added_team(roster(terns)), db => db.teams.put(("spring", "other"), terns))
  expect needs_team_line(:removed_team(roster(loons)), db => db.teams.remove(loons_key))
  for now in [
    team("Terns", ["ann", "cy"]),
    team("Loons", ["ann"]),
    team("Loons", ["ann", "bo", "cy"]),
  ] {
    expect needs_team_line(
      :changed_team(roster(loons), roster(now)),
      db => db.teams.put(loons_key, now),
    )
  }

  strict = Derby { details: spring_derby(), teammates_may_vouch: false }
  expect needs_team_line(:changed_vouching(false), db => db.derbies.put("spring", strict))
}
