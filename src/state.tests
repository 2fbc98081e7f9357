// These tests break each rule on purpose. The mutations never do, so nothing else would notice if a
// rule were weakened or removed.
import ./chains { Cancellation, tellings_from }

// Mo and Max are managers, and Mo has written the briefing "b". Ann, Bo and Cy are at steps 1, 2
// and 3, and Di has yet to confirm Ann's telling. Ed has left. Only Ann's confirmation has a name.
// Everyone who works here is on North. East is empty, and West has been removed.
fn sample_state(is_closed: Bool) -> State {
  var sample = State {}
  sample.crews.insert("north", Crew { name: "North", site: "" })
  sample.crews.insert("east", Crew { name: "East", site: "" })
  sample.removed_crews.insert("west", Crew { name: "West", site: "" })
  for id in ["mo", "max", "ann", "bo", "cy", "di"] {
    sample.people.insert(id, Person { name: "Someone", crew_id: "north" })
  }

  sample.people.insert("ed", Person { name: "Someone", has_left: true })
  sample.briefings.insert("b", briefing_by("mo"))
  choose(edit sample, "b", "north west")
  if is_closed { close(edit sample, "b", "ann bo ed") }
  sample.briefings.insert("untold", briefing_by("mo"))
  sample.briefings.insert("for east", briefing_by("mo"))
  choose(edit sample, "for east", "east")
  for id, telling in tellings_from("mo>ann ann>bo bo>cy ann?di mo!di") {
    sample.tellings.insert(id, telling)
  }

  set_name(edit sample, "mo>ann", "Annie")
  sample.questions.insert(("b", "q"), question_by("ann"))
  sample
}

fn close(edit db: State, id: Str, audience: Str) {
  ids = audience.words().list().map(it => Text(it))
  postings = Map.of(ids, it => (it, Posting { crew_id: "north" }))
  db.closings.put(id, Closing { audience: Set.of(ids), postings })
}

fn question_by(asker_id: Str, text: Str = "Why?", is_answered: Bool = false) -> Private<Question> {
  answer = if is_answered { some(Answer { text: "Wind.", is_shared: true }) } else { none }
  Private(asker_id, Question { text, asked_at: Moment.epoch(), answer })
}

fn briefing_by(author_id: Str) -> Briefing {
  Briefing {
    author_id,
    written_at: Moment.epoch(),
    wording: Wording { title: "Ties", script: "Never remove a tie." },
  }
}

// Returns the name of the rule that this edit breaks, or "" if it's allowed.
fn broken_by(user_id: Str, is_closed: Bool = false, make_edit: fn(edit State)) -> Text {
  role = if user_id is "mo" | "max" { Role.manager } else { Role.worker }
  before = sample_state(is_closed)
  var after = copy before, tx = saved_state.fake_tx(user_id, Moment.epoch(), role.rank())
  make_edit(edit after)
  saved_state.run_rules(before, after, edit tx)
  if tx.broken_rule is some(rule) { "{rule.text()}" } else { "" }
}

test "only a manager changes people and crews" {
  rule = "only a manager changes people and crews"
  promoted = Person { name: "Ann", crew_id: "north", is_foreman: true }
  expect broken_by("mo", db => db.people.put("ann", promoted)) == ""
  expect broken_by("ann", db => db.people.put("ann", promoted)) == rule
  expect broken_by("ann", db => db.crews.put("south", Crew { name: "South", site: "" })) == rule
  expect broken_by("mo", db => db.people.remove("ann")) == rule
}

test "a person's crew exists" {
  rule = "a person's crew exists"
  expect broken_by("mo", db => remove_crew(edit db, "north")) == rule
  expect broken_by("mo", db => db.people.put("ann", Person { name: "Ann", crew_id: "x" })) == rule
}

fn remove_crew(edit db: State, id: Str) {
  db.removed_crews.put(id, db.crews.get(id) else panic("it's a crew"))
  db.crews.remove(id)
}

test "a removed crew keeps its name" {
  (rule, yard) = ("a removed crew keeps its name", Crew { name: "Yard", site: "" })
  expect broken_by("mo", db => remove_crew(edit db, "east")) == ""
  expect broken_by("mo", db => db.crews.remove("east")) == rule
  expect broken_by("mo", db => db.removed_crews.remove("west")) == rule
  expect broken_by("mo", db => db.removed_crews.put(each("west", "east", "x"), yard)) == rule
}

test "only a manager writes or changes a briefing" {
  expect broken_by("max", db => db.briefings.put("c", briefing_by("max"))) == ""
  expect broken_by("ann", db => db.briefings.put("c", briefing_by("ann")))
    == "only a manager writes or changes a briefing"
  expect broken_by("ann", is_closed: true, db => db.closings.remove("b"))
    == "only a manager writes or changes a briefing"
}

test "a briefing stays, in its writer's name" {
  rule = "a briefing stays, in its writer's name"
  expect broken_by("max", db => db.briefings.put("c", briefing_by("mo"))) == rule
  expect broken_by("max", db => db.briefings.put("b", briefing_by("max"))) == rule
  expect broken_by("mo", db => db.briefings.remove("b")) == rule
}

test "words that have been told never change" {
  reworded = Briefing {
    ..briefing_by("mo"),
    wording: Wording { title: "Ties", script: "Ask first." },
  }

  expect broken_by("mo", db => db.briefings.put("untold", reworded)) == ""
  expect broken_by("mo", db => db.briefings.put("b", reworded))
    == "words that have been told never change"
}

// The crews are written as "east north", or as "firm" for the whole firm.
fn choose(edit db: State, id: Str, crews: Str) {
  ids = Set.of(crews.words().list().map(it => Text(it)))
  scope: Scope = if crews == "firm" { :whole_firm } else { :crews(ids) }
  _ = db.briefings.update(id, it => { it.scope = scope })
}

test "a briefing is for at least one crew, and gains only crews that exist" {
  expect broken_by("mo", db => choose(edit db, "untold", "east north")) == ""
  expect broken_by("mo", db => choose(edit db, "untold", each("", "north west", "x")))
    == "a briefing is for at least one crew, and gains only crews that exist"
}

test "a briefing's crews only grow once it's told, and stay while it's closed" {
  rule = "a briefing's crews only grow once it's told, and stay while it's closed"
  for crews in ["north west east", "firm"] {
    expect broken_by("mo", db => choose(edit db, "b", crews)) == ""
    expect broken_by("mo", is_closed: true, db => choose(edit db, "b", crews)) == rule
  }

  expect broken_by("mo", db => choose(edit db, "b", each("north", "east west"))) == rule
  expect broken_by("mo", db => choose(edit db, "for east", "north")) == ""
}

test "a closed briefing's tellings don't change" {
  rule = "a closed briefing's tellings don't change"
  expect broken_by("bo", is_closed: true, db => put(edit db, "new", "bo?di")) == rule
  expect broken_by("di", is_closed: true, db => put(edit db, "ann?di", "ann>di")) == rule
  expect broken_by("di", is_closed: true, db => cancel(edit db, "ann?di", "di")) == rule
  expect broken_by("mo", is_closed: true, db => cancel(edit db, "ann>bo", "mo")) == rule
  expect broken_by("mo", is_closed: true, db => db.tellings.remove("ann>bo")) == rule
}

test "a briefing is closed with just the people who have to hear it" {
  rule = "a closed briefing counts those who had to hear it when it was closed"
  everyone = "max ann bo cy di"
  expect broken_by("mo", db => close(edit db, "b", everyone)) == ""
  expect broken_by("mo", db => close(edit db, "b", "max ann bo cy")) == rule
  expect broken_by("mo", db => close(edit db, "b", "{everyone} {each("mo", "ed", "x")}")) == rule
  expect broken_by("mo", db => close(edit db, "missing", everyone)) == rule
  expect broken_by("mo", db => close(edit db, "for east", "")) == ""
  expect broken_by("mo", db => close(edit db, "for east", everyone)) == rule
}

test "the people whom a closed briefing counts don't change until it's reopened" {
  audience = each("ann bo", "ann bo ed cy", "max ann bo cy di")
  expect broken_by("mo", is_closed: true, db => close(edit db, "b", audience))
    == "a closed briefing counts those who had to hear it when it was closed"
  expect broken_by("mo", is_closed: true, db => db.closings.remove("b")) == ""
}

test "a closing keeps the crew that each counted person was on" {
  rule = "a closing keeps the crew that each counted person was on"
  (is_closed, slip) = (each(false, true), each("moved", "missing", "extra"))
  expect rule == broken_by("mo", is_closed, db => {
    if not is_closed { close(edit db, "b", "max ann bo cy di") }
    _ = db.closings.update("b", closing => match slip {
      "moved" => closing.postings["ann"] = Posting { crew_id: "east" }
      "missing" => _ = closing.postings.swap_remove("ann")
      else => closing.postings["mo"] = Posting { crew_id: "north" }
    })
  })
}

// Saves a telling that's written as in `tellings_from`.
fn put(edit db: State, id: Str, telling: Str) {
  db.tellings.put(id, tellings_from(telling).values()[0])
}

fn confirm(edit db: State, id: Str, name: Text?) {
  _ = db.tellings.update(id, it => { it.confirmed_at = Moment.epoch() })
  set_name(edit db, id, name)
}

fn set_name(edit db: State, id: Str, name: Text?) {
  _ = db.tellings.update(id, it => { it.confirmed_as = name })
}

fn cancel(edit db: State, id: Str, by_id: Str) {
  _ = db.tellings.update(id, it => { it.canceled = Cancellation { by_id, at: Moment.epoch() } })
}

test "nobody records a telling in another's name" {
  expect broken_by("bo", db => put(edit db, "new", "bo?di")) == ""
  expect broken_by(each("ann", "mo"), db => put(edit db, "new", "bo?di"))
    == "nobody records a telling in another's name"
}

test "a teller is covered, at step 2 or nearer" {
  teller = each("cy", "di", "max")
  expect broken_by(teller, db => put(edit db, "new", "{teller}?ann"))
    == "a teller is covered, at step 2 or nearer"
}

test "a listener works here, and didn't write the briefing" {
  expect broken_by("ann", db => put(edit db, "new", "ann?max")) == ""
  expect broken_by("ann", db => put(edit db, "new", "ann?{each("ed", "stranger", "mo")}"))
    == "a listener works here, and didn't write the briefing"
}

// An index keeps this rule, since the store saves no change that has a conflict.
test "a teller has one telling to each listener, unless the earlier one was canceled" {
  (telling, is_refused) = each(("ann?bo", true), ("ann?di", true), ("mo?di", false))
  added = copy tellings_from(telling).values()[0]
  expect sample_state(is_closed: false).tellings.has_conflict("new", added) == is_refused
}

test "nobody confirms for someone else" {
  rule = "nobody confirms for someone else"
  expect broken_by("di", db => confirm(edit db, "ann?di", "Someone")) == ""
  expect broken_by(each("ann", "mo", "bo"), db => put(edit db, "ann?di", "ann>di")) == rule
  expect broken_by("bo", db => put(edit db, "new", "bo>di")) == rule
}

test "a confirmation keeps the name that its listener had" {
  rule = "a confirmation keeps the name that its listener had"
  expect broken_by("di", db => confirm(edit db, "ann?di", each(none, some(Text("Gus"))))) == rule
  expect broken_by("di", db => set_name(edit db, "ann?di", "Someone")) == rule
  expect broken_by("mo", db => set_name(edit db, "mo>ann", each(none, some(Text("Gus"))))) == rule

  // Nobody knows what Bo was called when he confirmed, so it can't be filled in later.
  expect broken_by("bo", db => set_name(edit db, "ann>bo", "Someone")) == rule
}

test "only its teller, its listener or a manager cancels a telling" {
  rule = "only its teller, its listener or a manager cancels a telling"
  user = each("ann", "bo", "max")
  expect broken_by(user, db => cancel(edit db, "ann>bo", user)) == ""
  expect broken_by(user, db => cancel(edit db, "ann>bo", "mo")) == rule
  expect broken_by("cy", db => cancel(edit db, "ann>bo", "cy")) == rule
}

test "a telling is never erased or rewritten" {
  rule = "a telling is never erased or rewritten"
  expect broken_by("ann", db => db.tellings.remove("ann?di")) == rule
  expect broken_by("ann", db => put(edit db, "ann>bo", "ann>di")) == rule
  expect broken_by("bo", db => put(edit db, "ann>bo", "ann?bo")) == rule
  expect broken_by("di", db => cancel(edit db, "mo!di", "di")) == rule
  expect broken_by("di", db => put(edit db, "mo!di", "mo>di")) != ""
}

test "only a listener asks, in their own name" {
  rule = "only a listener asks, in their own name"
  expect broken_by("di", db => db.questions.put(("b", "new"), question_by("di"))) == ""
  expect broken_by("di", db => db.questions.put(("b", "new"), question_by("ann"))) == rule
  expect broken_by("di", db => db.questions.put(("untold", "new"), question_by("di"))) == rule
  expect broken_by("di", is_closed: true, db => db.questions.put(("b", "new"), question_by("di")))
    == rule
}

test "a question stays as asked, and only a manager answers" {
  rule = "a question stays as asked, and only a manager answers"
  answered = question_by("ann", is_answered: true)
  expect broken_by("max", db => db.questions.put(("b", "q"), answered)) == ""
  expect broken_by("ann", db => db.questions.put(("b", each("q", "new")), answered)) == rule
  expect broken_by("mo", db => db.questions.put(("b", "q"), question_by("ann", "Who?"))) == rule
  expect broken_by("mo", db => db.questions.put(("b", "q"), question_by("bo"))) == rule
  expect broken_by("mo", db => db.questions.remove(("b", "q"))) == rule
}
