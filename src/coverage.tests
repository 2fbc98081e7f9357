// Plays random histories on the real server, and compares all that it says with a slow model that's
// written from the brief and NOTES.md alone. Mo and Max are managers, and each has written a
// briefing.
import calls { CallError }
import random
import server/scenarios
import ./board
import ./briefings
import ./crew_answers { CrewAnswers }
import ./crew_cover
import ./firm { Firm, only }
import ./helpers { pick }
import ./main { play }
import ./network
import ./people { Profile }
import ./sign_off

// Gus is hired partway through.
const names: List<Text> = ["Ann", "Bo", "Cy", "Di", "Ed", "Fay", "Gus", "Max", "Mo"]

const crew_names: List<Text> = ["North", "South"]

data Question { asker: Text, text: Text, answer: Text? = none, is_shared: Bool = false }

// `told` says whether each telling that stands, by teller and listener, has been confirmed.
// `confirmed_as` has the listener's full name at that moment. `closed_with` has those who were
// counted at the closing, each with their crew.
type Spread {
  id: Text,
  writer: Text,
  chosen: List<Text>? = none,  // The crews' names, or none for the whole firm.
  told: Map<(Text, Text), Bool> = Map(),
  confirmed_as: Map<(Text, Text), Text> = Map(),
  asked: List<Question> = [],
  closed_with: Map<Text, Text>? = none,
}

fn Spread.link(self, teller: Str, listener: Str) -> Bool { @told.get((teller, listener)) == true }

fn Spread.distance(self, name: Str) -> Int? {
  if name == @writer { return 0 }
  if @link(@writer, name) { return 1 }
  if names.any(a => @link(@writer, a) and @link(a, name)) { return 2 }
  if names.any(a => names.any(b => @link(@writer, a) and @link(a, b) and @link(b, name))) {
    return 3
  }

  none
}

fn Spread.is_open(self) -> Bool { @closed_with is none }
fn Spread.unanswered(self) -> Int { @asked.count(it => it.answer is none) }
fn Spread.is_for(self, crew: Str) -> Bool { @chosen?.has(crew) != false }
fn Spread.is_near(self, name: Str) -> Bool { @distance(name) is some(0..=2) }

fn Spread.tellers_of(self, name: Str) -> List<Text> {
  names.filter(teller => @told.has((teller, name)))
}

fn Spread.status(self, name: Str) -> Str {
  if @distance(name) is not none { return "Covered" }
  if @tellers_of(name).any(teller => @is_near(teller)) { return "Not covered: yet to confirm" }
  if @tellers_of(name).is_empty() { "Not covered: not told" } else { "Not covered: chain broken" }
}

// `crews` has everyone who works here now, with their crew's name. Renaming someone changes just
// their surname, so the model knows people by their first names, and those set the order of lists.
type Model {
  crews: Map<Text, Text>,
  foremen: Set<Text>,
  leavers: Set<Text> = Set(),
  surnames: Map<Text, Text> = Map(),
  spreads: List<Spread>,
}

fn Model.full_name(self, name: Str) -> Text { "{name}{@surnames.get(name) else ""}" }
fn first_name(full_name: Str) -> Text { full_name.cut(' ').0 }

fn Model.present(self) -> List<Text> { names.filter(name => @crews.has(name)) }

fn Model.audience(self, spread: Spread) -> List<Text> {
  spread.closed_with?.keys()
    else @present().filter(name => name != spread.writer and spread.is_for(@crews[name]))
}

fn Model.close(edit self, which: Int) {
  if not @spreads[which].is_open() { return }
  @spreads[which].closed_with = Map.of(@audience(@spreads[which]), name => (name, @crews[name]))
}

fn Model.crew_on_sheet(self, spread: Spread, name: Str) -> Text {
  today = @crews.get(name) else return "Left the firm"
  spread.closed_with?.get(name) else today
}

// ## Turns
// Each is tried whether or not it's allowed, and has to be refused just when the model says so.

type Turn =
  | pass_on(teller: Text, listener: Text, ending: Ending)
  | close_or_reopen
  | choose(List<Text>?)
  | come_or_go(Text)
  | move(Text, crew: Text)
  | rename(Text, surname: Text)
  | ask(Text)
  | answer(number: Int, text: Text, is_shared: Bool)

type Ending = confirm(caller: Text) | deny(caller: Text) | cancel(caller: Text)

// Tellings are mostly confirmed, and mostly by the right person, so that chains grow.
fn random_turn(edit dice: random.Rng, spread: Spread) -> Turn {
  (name, other) = (pick(edit dice, names), pick(edit dice, names))
  match dice.below(26) {
    0 | 1 if not spread.is_open() => return :close_or_reopen
    2 => return :close_or_reopen
    3 | 4 if name != "Mo" => return :come_or_go(name)
    5 => return :move(name, pick(edit dice, ["North", "South", "No crew"]))
    6 | 7 => return :rename(name, pick(edit dice, ["", " Fox", " Lee"]))
    8 | 9 => return :ask(name)
    10 if spread.asked.find_where(it => it.answer is none) is some(number) =>
      return :answer(number, "Ask {name}.", dice.below(2) == 0)
    10 | 12 => return :answer(dice.below(spread.asked.size), "Ask {name}.", dice.below(2) == 0)
    11 if dice.below(6) == 0 => return :choose(none)
    11 => return :choose(crew_names.filter(_ => dice.below(2) == 0))
    else => {}
  }

  pairs = spread.told.keys()
  (teller, listener) = if pairs.is_empty() or dice.below(3) > 0 {
    (name, other)
  } else {
    pairs[dice.below(pairs.size)]
  }

  caller = pick(edit dice, [listener, listener, listener, teller, "Max", name])
  is_confirmed = spread.link(teller, listener)
  ending: Ending = match dice.below(6) {
    0 => :deny(caller)
    1 => :cancel(caller)
    2 | 3 | 4 if is_confirmed => :cancel(caller)
    else => :confirm(caller)
  }

  :pass_on(teller, listener, ending)
}

fn take_turn(edit firm: Firm, edit model: Model, which: Int, turn: Turn) {
  spread = copy model.spreads[which]
  firm.briefing = spread.id
  match turn {
    :pass_on(teller, listener, ending) => {
      if not spread.told.has((teller, listener)) {
        record(firm, edit model, which, teller, listener)
      }

      expect_same(firm, model, model.spreads[which])
      end_telling(firm, edit model, which, teller, listener, ending)
    }
    :close_or_reopen => {
      closer = if model.crews.has("Max") { "Max" } else { "Mo" }
      if spread.is_open() {
        manager = firm.client(closer)
        uncovered = model.audience(spread).count(it => spread.distance(it) is none)
        expect not is_accepted(() => manager.send(Server.briefings.close(spread.id, uncovered - 1)))
        manager.send(Server.briefings.close(spread.id, uncovered))
        model.close(which)
      } else {
        firm.reopen(manager: closer)
        model.spreads[which].closed_with = none
      }
    }
    :choose(chosen) => {
      // Both briefings have been told from the start.
      wanted = Spread { ..spread, chosen }
      loses_nobody =
        ["North", "South", "No crew"].all(it => wanted.is_for(it) or not spread.is_for(it))
      is_allowed = chosen == spread.chosen or (spread.is_open() and loses_nobody)
      expect is_accepted(() => choose(firm, chosen)) == is_allowed
      if is_allowed { model.spreads[which] = wanted }
    }
    :come_or_go(name) => if model.crews.swap_remove(name) is not none {
      firm.mark_left(name)
      model.leavers.add(name)
      _ = model.foremen.swap_remove(name)
    } else {
      if model.leavers.swap_remove(name) { firm.bring_back(name) } else { firm.hire(name, none) }
      model.crews[name] = "No crew"
    }
    :move(name, crew) => if model.crews.has(name) and name != "Mo" {
      firm.edit_profile(name, was => Profile { name: was.name, crew_id: crew_id(firm, crew) })
      model.crews[name] = crew
      _ = model.foremen.swap_remove(name)
    }
    :rename(name, surname) => if model.knows(name) {
      model.surnames[name] = surname
      firm.rename(name, model.full_name(name))
    }
    :ask(name) => if model.crews.has(name) {
      is_allowed = spread.is_open() and not spread.tellers_of(name).is_empty()
      text = "Question {spread.asked.size} on briefing {which}?"
      expect is_accepted(() => firm.ask(name, text)) == is_allowed
      if is_allowed {
        model.spreads[which].asked.push(Question { asker: name, text })
      }
    }
    :answer(number, text, is_shared) => {
      question = spread.asked[number]
      firm.answer(question.text, text, is_shared)
      model.spreads[which].asked[number] = Question { ..question, answer: text, is_shared }
    }
  }
}

// Mo corrects a briefing, which either manager may have written, and which may be closed.
fn correct(firm: Firm, edit model: Model, which: Int) {
  original = copy model.spreads[which]
  id = firm.write_copy(original.id)
  model.close(which)
  model.spreads.push(Spread { id, writer: "Mo" })
}

// If only a rule stopped it, the caller gets a server error and no reason, so that fails the test.
fn is_accepted(call: fn() fails CallError) -> Bool {
  call() catch refusal {
    expect refusal.kind is :forbidden | :invalid | :signed_out
    return false
  }

  true
}

fn crew_id(firm: Firm, crew: Str) -> Text? {
  match crew {
    "North" => firm.north
    "South" => firm.south
    else => none
  }
}

fn choose(firm: Firm, chosen: List<Text>?) {
  firm.choose(chosen.map(crews => only(crews.filter_map(it => crew_id(firm, it)))) else :whole_firm)
}

fn Model.knows(self, name: Str) -> Bool { @crews.has(name) or @leavers.has(name) }

fn record(firm: Firm, edit model: Model, which: Int, teller: Str, listener: Str) {
  if not model.knows(teller) or not model.knows(listener) { return }
  spread = copy model.spreads[which]
  is_allowed = spread.is_open()
    and model.crews.has(teller)
    and spread.is_near(teller)
    and listener != teller
    and listener != spread.writer
    and model.crews.has(listener)
  expect is_accepted(() => firm.record(teller, listener)) == is_allowed
  if is_allowed { model.spreads[which].told[(teller, listener)] = false }
}

fn end_telling(
  firm: Firm,
  edit model: Model,
  which: Int,
  teller: Str,
  listener: Str,
  ending: Ending,
) {
  before = copy model.spreads[which]
  was_confirmed = before.told.get((teller, listener)) else return
  id = firm.telling(teller, listener)
  (:confirm(caller) | :deny(caller) | :cancel(caller)) = ending
  if not model.knows(caller) { return }

  var after = copy before
  _ = after.told.swap_remove((teller, listener))
  is_listener = caller == listener and model.crews.has(caller)
  match ending {
    :confirm(_) => {
      is_allowed = is_listener and (was_confirmed or before.is_open())
      expect is_accepted(() => firm.confirm(caller, id)) == is_allowed
      if is_allowed and not was_confirmed {
        model.spreads[which].told[(teller, listener)] = true
        model.spreads[which].confirmed_as[(teller, listener)] = model.full_name(listener)
      }
    }
    :deny(_) => {
      is_allowed = is_listener and not was_confirmed and before.is_open()
      expect is_accepted(() => firm.deny(caller, id)) == is_allowed
      if is_allowed { model.spreads[which] = after }
    }
    :cancel(_) => {
      losers =
        model.present().filter(it => before.distance(it) is not none and after.distance(it) is none)
      expect firm.impact(id).uncovered.map(it => it.name) == losers.map(it => model.full_name(it))
      is_allowed = before.is_open()
        and model.crews.has(caller)
        and (caller == teller or caller == listener or caller is "Mo" | "Max")
      expect is_accepted(() => firm.cancel(caller, id)) == is_allowed
      if is_allowed { model.spreads[which] = after }
    }
  }
}

// ## What the server says

fn expect_same(firm: Firm, model: Model, spread: Spread) {
  expect_same_drawing(firm, model, spread)
  expect_same_sheet(firm, model, spread)
  expect_same_board(firm, model, spread)
  expect_same_questions(firm, model, spread)
  for crew in crew_names { expect_same_crew(firm, model, spread, crew) }
}

fn expect_same_drawing(firm: Firm, model: Model, spread: Spread) {
  nodes = firm.client(model.present()[0]).send(Server.network.of_briefing(spread.id)).nodes
  drawn = nodes.map(node => node.person)
  expect drawn.map(person => first_name(person.name)) == names.filter(name => {
    model.audience(spread).has(name)
      or name == spread.writer
      or names.any(it => spread.told.has((name, it)))
      or (model.crews.has(name) and not spread.tellers_of(name).is_empty())
  })

  for person in drawn {
    name = first_name(person.name)
    expect person.standing.step().map(step => Int(step)) == spread.distance(name)
    expect person.is_counted == model.audience(spread).has(name)
    expect person.has_left != model.crews.has(name)
  }
}

fn expect_same_sheet(firm: Firm, model: Model, spread: Spread) {
  sheet = firm.client("Mo").send(Server.sign_off.sheet(spread.id))
  rows = sheet.lines()[1..].map(line => line.split(',').list().map(cell => Text(cell)))
  expect rows.map(row => first_name(row[1])) == names.filter(name => {
    model.audience(spread).has(name) or names.any(teller => spread.link(teller, name))
  })

  for row in rows {
    [_, full_name, crew, status, step, chain, confirmed, confirmed_as, had_to] =
      row else panic("a row has nine cells")
    name = first_name(full_name)
    expect full_name == model.full_name(name)
    expect had_to == if model.audience(spread).has(name) { "Yes" } else { "No" }
    expect crew == model.crew_on_sheet(spread, name) and status == spread.status(name)
    distance = spread.distance(name) else {
      expect step == "" and chain == "" and confirmed == "" and confirmed_as == ""
      continue
    }

    people = chain.split_text(" > ").list().map(it => first_name(it))
    expect step == "{distance}" and confirmed != "" and people.size == distance + 1
    expect people[0] == spread.writer and people[distance] == name
    for i in 0..distance { expect spread.link(people[i], people[i + 1]) }
    kept = spread.confirmed_as[(people[distance - 1], name)]
    expect confirmed_as == if kept == full_name { "" } else { kept }
  }
}

fn expect_same_board(firm: Firm, model: Model, spread: Spread) {
  viewer = copy model.present()[0]
  shown = firm.client(viewer).send(Server.board.show())
  closed = firm.client(viewer).send(Server.board.closed(1)).briefings
  listed = if spread.is_open() { shown.briefings } else { closed }
  expect shown.briefings.size == model.spreads.count(it => it.is_open())
  expect closed.size == model.spreads.count(it => not it.is_open())

  summary = listed.first_where(it => it.id == spread.id) else panic("it isn't listed")
  expect summary.crews == spread.chosen
  expect summary.is_for_other_crews != spread.is_for(model.crews[viewer])

  tally = summary.tally
  audience = model.audience(spread)
  expect [tally.step_1, tally.step_2, tally.step_3]
    == [1, 2, 3].map(step => audience.count(it => spread.distance(it) == step))
  expect [tally.waiting, tally.cut_off, tally.untold]
    == ["yet to confirm", "chain broken", "not told"].map(
      why => audience.count(it => spread.status(it).ends_with(why))
    )

  expect shown.pending
      .filter(it => it.briefing_id == spread.id)
      .map(it => first_name(it.teller))
      .sorted()
    == spread.tellers_of(viewer).filter(it => spread.is_open() and not spread.link(it, viewer))
}

fn expect_same_questions(firm: Firm, model: Model, spread: Spread) {
  shown = firm.client("Mo").send(Server.board.show())
  expect shown.briefings.first_where(it => it.id == spread.id)?.questions.unanswered
    == if spread.is_open() { some(spread.unanswered()) } else { none }
  expect shown.unanswered.map(it => (it.id, it.count))
    == model.spreads.reversed()
      .filter(it => not it.is_open() and it.unanswered() > 0)
      .map(it => (it.id, it.unanswered()))
}

fn expect_same_crew(firm: Firm, model: Model, spread: Spread, crew: Str) {
  (mo, id) = (firm.client("Mo"), crew_id(firm, crew) else panic("it's a crew"))
  on_crew = names.filter(name => model.crews.get(name) == crew)
  expect mo.send(Server.crew_cover.overview()).first_where(it => it.id == id)?.uncovered
    == on_crew.count(name => model.spreads.any(it => {
      it.is_open() and it.is_for(crew) and it.distance(name) is none
    }))

  briefings = mo.send(Server.crew_cover.show(id)).briefings
  expect briefings.any(it => it.id == spread.id) == (spread.is_open() and spread.is_for(crew))
  shown = briefings.first_where(it => it.id == spread.id) else return
  expect shown.gaps.map(gap => first_name(gap.person.name))
    == on_crew.filter(it => spread.distance(it) is none)
  for gap in shown.gaps {
    expect gap.told_by.map(it => first_name(it)).sorted()
      == spread.tellers_of(first_name(gap.person.name)).filter(it => spread.is_near(it))
  }

  able =
    model.present().filter(it => spread.is_near(it)).sorted_by(it => spread.distance(it) else 3)
  expect shown.tellers.on_crew.map(it => first_name(it.name)) == able.filter(it => on_crew.has(it))
  expect shown.tellers.elsewhere.map(it => first_name(it.name))
    == able.filter(it => not on_crew.has(it))

  expect_same_answers(shown.answers, spread, on_crew, "Mo")
  for foreman in on_crew.filter(name => model.foremen.has(name)) {
    page = firm.client(foreman).send(Server.crew_cover.show(id))
    answers = page.briefings.first_where(it => it.id == spread.id)?.answers
      else panic("a foreman has the same briefings")
    expect_same_answers(answers, spread, on_crew, foreman)
  }
}

fn expect_same_answers(shown: CrewAnswers, spread: Spread, on_crew: [Text], reader: Str) {
  var marked = List<(Text, Text, Bool, Bool)>(), rest = List<(Text, Text, Bool, Bool)>()
  for question in spread.asked {
    answer = question.answer else continue
    knows_asker = reader == "Mo" or reader == question.asker
    if knows_asker and on_crew.has(question.asker) {
      marked.push((question.text, answer, true, not question.is_shared))
    } else if knows_asker or question.is_shared {
      rest.push((question.text, answer, false, not question.is_shared))
    }
  }

  var wanted = marked + rest
  expect shown.more == max(wanted.size - 5, 0)
  wanted.truncate(5)
  expect shown.listed.map(it => (it.question, it.answer, it.is_from_crew, it.is_private)) == wanted
}

// Random tellings seldom make a long chain, so each briefing begins with two. It also begins with
// as many answers as fit on a crew's page.
fn set_up(has_chosen_crews: Bool) -> (Firm, Model) {
  var firm = Firm()
  firm.hire_manager("Max")
  var spreads: List<Spread> = [
    Spread { id: firm.briefing, writer: "Mo" },
    Spread { id: firm.write("Ties", manager: "Max"), writer: "Max" },
  ]

  for which, edit spread in spreads {
    firm.briefing = spread.id
    if has_chosen_crews {
      spread.chosen = [crew_names[which]]
      choose(firm, spread.chosen)
    }

    for chain in [[spread.writer, "Fay", "Ann", "Ed"], [spread.writer, "Cy", "Di", "Bo"]] {
      for i in 0..3 {
        firm.tell("{chain[i]}>{chain[i + 1]}")
        spread.told[(chain[i], chain[i + 1])] = true
        spread.confirmed_as[(chain[i], chain[i + 1])] = chain[i + 1]
      }
    }
  }

  var crews = Map<Text, Text>()
  for name in ["Fay", "Ann", "Bo"] { crews[name] = "North" }
  for name in ["Cy", "Di", "Ed"] { crews[name] = "South" }
  for name in ["Mo", "Max"] { crews[name] = "No crew" }
  var model = Model { crews, foremen: Set.of(["Fay", "Cy"]), spreads }
  for which in 0..2 {
    for number, asker in ["Di", "Ann", "Cy", "Fay", "Bo"] {
      take_turn(edit firm, edit model, which, :ask(asker))
      take_turn(edit firm, edit model, which, :answer(number, "Wind.", number % 2 == which))
    }
  }

  (firm, model)
}

test "the server agrees with a plain model" with scenarios {
  set_time_limit(5m)
  seed = each(0..20)
  play(() => {
    var (firm, model) = set_up(has_chosen_crews: seed >= 12)
    var dice = random.new(u64(seed))
    for _ in 0..100 {
      which = dice.below(2)
      take_turn(edit firm, edit model, which, random_turn(edit dice, model.spreads[which]))
      for spread in model.spreads { expect_same(firm, model, spread) }
    }

    // These come last, since a copy leaves everyone on every crew uncovered.
    for which in 0..2 {
      correct(firm, edit model, which)
      for spread in model.spreads { expect_same(firm, model, spread) }
    }
  })
}
