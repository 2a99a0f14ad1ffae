// These tests break each rule in `State.rules` on purpose. The mutations never do, so nothing else
// would notice if a rule were weakened or removed.
import ./helpers { kind, march, spring_derby }

fn sample_state() -> State {
  var sample = State {}
  sample.derbies.insert("spring", Derby { details: spring_derby() })
  sample.species.insert(("spring", "bass"), Species { details: kind("Bass", 12, 20) })
  for id in ["ann", "bo", "cy", "olga"] { sample.entries.insert(("spring", id), march("01T06:00")) }
  sample
}

// Returns the rule that `user_id` would break by making this edit at noon. Olga is an organizer.
fn broken_rule(user_id: Str, make_edit: fn(edit State), before: State = sample_state()) -> Text? {
  role: Role = if user_id == "olga" { :organizer } else { :angler }
  var after = copy before, tx = saved_state.fake_tx(user_id, march("01T12:00"), role.rank())
  make_edit(edit after)
  saved_state.run_rules(before, after, edit tx)
  tx.broken_rule.map(rule => "{rule.text()}")
}

test "only an organizer can set someone else's name" {
  expect broken_rule(each("ann", "olga"), db => db.names.put("ann", "Ann")) is none
  expect broken_rule("bo", db => db.names.put("ann", "Ann"))
    == "only an organizer can set someone else's name"
}

test "only an organizer sets up a derby" {
  derby = Derby { details: spring_derby() }
  expect broken_rule("olga", db => db.derbies.put("fall", derby)) is none
  expect broken_rule("ann", db => db.derbies.put("fall", derby))
    == "only an organizer sets up a derby"
  expect broken_rule("ann", db => db.species.put(("spring", "bass"), Species {
    details: kind("Bass", 1, 2),
  })) == "only an organizer sets up a derby"
}

test "nobody is entered by someone else" {
  now = march("01T12:00")
  expect broken_rule("di", db => db.entries.put(("spring", "di"), now)) is none
  expect broken_rule(each("cy", "olga"), db => db.entries.remove(("spring", "cy"))) is none
  expect broken_rule(each("ann", "olga"), db => db.entries.put(("spring", "di"), now))
    == "nobody is entered by someone else"
  expect broken_rule("ann", db => db.entries.remove(("spring", "cy")))
    == "nobody is entered by someone else"
}
