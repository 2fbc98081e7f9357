// These tests break each rule on purpose. The mutations never do, so nothing else would notice if a
// rule were weakened or removed.

// Mo and Max are managers, and Mo has written the briefing "b".
fn sample_state() -> State {
  var sample = State {}
  sample.crews.insert("north", Crew { name: "North", site: "" })
  for id in ["mo", "max", "ann", "bo", "cy", "di"] {
    sample.people.insert(id, Person { name: "Someone", crew_id: "north" })
  }

  sample.briefings.insert("b", briefing_by("mo"))
  sample
}

fn briefing_by(author_id: Str) -> Briefing {
  Briefing {
    author_id,
    written_at: Moment.epoch(),
    wording: Wording { title: "Ties", script: "Never remove a tie." },
  }
}

// Returns the name of the rule that this edit breaks, or "" if it's allowed.
fn broken_by(user_id: Str, make_edit: fn(edit State)) -> Text {
  role = if user_id is "mo" | "max" { Role.manager } else { Role.worker }
  before = sample_state()
  var after = copy before, tx = saved_state.fake_tx(user_id, Moment.epoch(), role.rank())
  make_edit(edit after)
  saved_state.run_rules(before, after, edit tx)
  if tx.broken_rule is some(rule) { "{rule.text()}" } else { "" }
}

test "only a manager changes people and crews" {
  rule = "only a manager changes people and crews"
  promoted = Person { name: "Ann", crew_id: "north", is_foreman: true }
  expect broken_by("mo", db => db.people.put("ann", promoted)) == ""
  expect broken_by("ann", db => db.people.put("ann", promoted)) == rule
  expect broken_by("ann", db => db.crews.put("south", Crew { name: "South", site: "" })) == rule
  expect broken_by("mo", db => db.people.remove("ann")) == rule
}

test "a person's crew exists" {
  rule = "a person's crew exists"
  expect broken_by("mo", db => db.crews.remove("north")) == rule
  expect broken_by("mo", db => db.people.put("ann", Person { name: "Ann", crew_id: "x" })) == rule
}

test "only a manager can write or change a briefing" {
  expect broken_by("max", db => db.briefings.put("c", briefing_by("max"))) == ""
  expect broken_by("ann", db => db.briefings.put("c", briefing_by("ann")))
    == "only a manager can write or change a briefing"
}

test "a briefing stays, in its writer's name" {
  rule = "a briefing stays, in its writer's name"
  expect broken_by("max", db => db.briefings.put("c", briefing_by("mo"))) == rule
  expect broken_by("max", db => db.briefings.put("b", briefing_by("max"))) == rule
  expect broken_by("mo", db => db.briefings.remove("b")) == rule
}
