// A teller's ticks, while the firm changes and the page is reloaded or left.
import random
import test_tabs { BrowserTab, css }
import server/scenarios { wait }
import ./briefings { Wording }
import ./firm { Firm }
import ./helpers { pick, sign_in_by_form, wait_for_screens, wait_out_double_press }
import ./main { play }

with scenarios, test_tabs

type Return = stay | reload | back

// The teller is away from the screen while `meanwhile` happens, unless they stay.
fn come_back(tab: BrowserTab, way: Return, meanwhile: fn()) {
  if way is :back { tab.click("Closed") }
  meanwhile()
  match way {
    :stay => {}
    :reload => tab.reload()
    :back => tab.back()
  }

  wait(2s)
}

fn press(tab: BrowserTab) {
  tab.click("Record who listened")
  wait_out_double_press()
}

// Names and crews change, so a box is found by its person's id.
fn box_of(firm: Firm, name: Str) -> Text { css("input[value='{firm.id(name)}']") }

fn flip(firm: Firm, tab: BrowserTab, name: Str) {
  crew = css("details:not([open]):has(input[value='{firm.id(name)}']) summary")
  if tab.count(crew) > 0 { tab.click(crew) }
  tab.click(box_of(firm, name))
}

// Just these people are ticked, and each is in sight.
fn expect_ticked(firm: Firm, tab: BrowserTab, names: [Text]) {
  expect tab.count(css("input:checked")) == names.size
  for name in names {
    expect tab.is_visible(box_of(firm, name)) and tab.is_checked(box_of(firm, name))
  }
}

fn expect_recorded(firm: Firm, teller: Str, names: [Text]) {
  recorded = firm.history().filter(it => it.teller_id == firm.id(teller))
  expect recorded.map(it => it.listener_id).sorted() == names.map(it => firm.id(it)).sorted()
}

fn swap_names(firm: Firm, one: Str, other: Str) {
  firm.rename(one, other)
  firm.rename(other, one)
}

type ToBo = moved_and_renamed | swapped_with_ann | left

test "ticks come back on the same people, whatever their names and crews are by then" {
  set_time_limit(120s)
  (change, way) = (each(ToBo.all), each(Return.reload, Return.back))
  play(() => {
    firm = Firm("Mo>Di")
    di = firm.open_briefing("Di", "/tell")
    for name in ["Ed", "Bo"] { flip(firm, di, name) }
    come_back(di, way, () => match change {
      :moved_and_renamed => {
        firm.move("Bo", firm.south)
        firm.rename("Bo", "Bob")
      }
      :swapped_with_ann => swap_names(firm, "Ann", "Bo")
      :left => firm.mark_left("Bo")
    })

    listeners: List<Text> = if change is :left { ["Ed"] } else { ["Ed", "Bo"] }
    expect_ticked(firm, di, listeners)
    press(di)
    expect_recorded(firm, "Di", listeners)
  })
}

test "one person's ticks never show for another in the same tab, or for another briefing" {
  set_time_limit(120s)
  play(() => {
    firm = Firm("Mo>Di")
    tab = firm.open_briefing("Mo", "/tell")
    flip(firm, tab, "Ann")
    tab.visit("/briefings/{firm.write("Wind")}/tell")
    expect_ticked(firm, tab, [])

    tab.click("Account: Mo")
    tab.click("Sign out")
    sign_in_by_form(tab, "di", "a-password")
    tab.visit("/briefings/{firm.briefing}/tell")
    expect tab.is_visible("Account: Di")
    expect_ticked(firm, tab, [])
  })
}

test "when a session ends during a talk, the ticks wait for that account alone" {
  set_time_limit(120s)
  next = each("di", "cy")
  play(() => {
    var firm = Firm("Mo>Di Mo>Cy")
    tab = firm.open_briefing("Di", "?tab=questions")
    tab.click("Give this briefing")
    flip(firm, tab, "Ed")
    firm.mark_left("Di")
    wait_for_screens()
    firm.bring_back("Di")
    sign_in_by_form(tab, next, "a-password")
    wait_for_screens()
    expect tab.is_visible("Record who listened")
    expect tab.is_checked("Ed") == (next == "di")
  })
}

type Ending = cancel | link | recorded | recorded_elsewhere

test "ticks don't outlast their talk" {
  set_time_limit(120s)
  ending = each(Ending.all)
  play(() => {
    firm = Firm("Mo>Di")
    di = firm.open_briefing("Di", "/tell")
    flip(firm, di, "Ed")
    match ending {
      :cancel => di.click("Cancel")
      :link => di.click("Back to the briefing")
      :recorded => press(di)
      :recorded_elsewhere => firm.record("Di", "Ed")
    }

    wait_for_screens()
    if ending is :recorded | :recorded_elsewhere { firm.cancel("Mo", firm.telling("Di", "Ed")) }
    match ending {
      :cancel | :recorded => di.back()
      :link => di.click("Give this briefing")
      :recorded_elsewhere => di.reload()
    }

    wait_for_screens()
    expect di.is_visible(box_of(firm, "Ed"))
    expect_ticked(firm, di, [])
  })
}

test "each tab has its own ticks, and keeps them when the other records its own" {
  set_time_limit(120s)
  play(() => {
    firm = Firm("Mo>Di")
    first = firm.open_briefing("Di", "?tab=questions")
    for target in ["Give this briefing", "Ed"] { first.click(target) }
    second = firm.open_briefing("Di", "/tell")
    expect_ticked(firm, second, [])
    second.click("Cy")
    press(second)

    wait_for_screens()
    expect_ticked(firm, first, ["Ed"])
    expect first.texts(css(".told > :is(span, small)")) == ["Cy", "You've told them"]
    press(first)
    expect_recorded(firm, "Di", ["Cy", "Ed"])
  })
}

// ## Corrected words

const two_meters = Wording { title: "Ties", script: "Clip on above two meters." }

fn with_kim() -> Firm {
  var firm = Firm()
  firm.hire_manager("Kim")
  firm
}

fn expect_stopped(firm: Firm, tab: BrowserTab) {
  expect_recorded(firm, "Mo", [])
  expect tab.is_visible("The words have changed, so nothing was recorded. Read them out again.")
}

test "the first press after a correction records nothing, however the teller got back" {
  set_time_limit(120s)
  way = each(Return.all)
  play(() => {
    firm = with_kim()
    mo = firm.open_briefing("Mo")
    mo.click("Give this briefing")
    mo.click("Ann")
    come_back(mo, way, () => firm.reword(two_meters, "Kim"))

    // A double press counts as one.
    mo.double_click("Record who listened")
    wait_out_double_press()
    expect_stopped(firm, mo)
    expect_ticked(firm, mo, ["Ann"])
    press(mo)
    expect_recorded(firm, "Mo", ["Ann"])
  })
}

test "a correction between the reading and the ticking stops a press too, even after a reload" {
  way = each(Return.all)
  play(() => {
    firm = with_kim()
    mo = firm.open_briefing("Mo", "/tell")
    come_back(mo, :stay, () => firm.reword(two_meters, "Kim"))
    mo.click("Ann")
    come_back(mo, way, () => {})
    press(mo)
    expect_stopped(firm, mo)
  })
}

test "a press is stopped though the only tick from before the correction has been cleared" {
  set_time_limit(120s)
  is_double = each(false, true)
  play(() => {
    firm = with_kim()
    mo = firm.open_briefing("Mo", "?tab=questions")
    for target in ["Give this briefing", "Ann"] { mo.click(target) }
    come_back(mo, :stay, () => firm.reword(two_meters, "Kim"))
    expect mo.is_visible(two_meters.script)
    for name in ["Bo", "Ann"] { mo.click(name) }
    if is_double { mo.double_click("Record who listened") } else { mo.click("Record who listened") }
    wait_out_double_press()
    expect_stopped(firm, mo)
    expect_ticked(firm, mo, ["Bo"])
    press(mo)
    expect_recorded(firm, "Mo", ["Bo"])
  })
}

test "a correction that lands while a press is on its way stops just that press" {
  play(() => {
    firm = with_kim()
    mo = firm.open_briefing("Mo", "/tell")
    mo.click("Ann")
    mo.set_network(:late_request(1s))
    mo.click("Record who listened")
    firm.reword(two_meters, "Kim")
    wait_for_screens()
    expect_stopped(firm, mo)
    press(mo)
    expect_recorded(firm, "Mo", ["Ann"])
  })
}

test "a phone shows all of the warning, clear of its bottom bar" {
  set_time_limit(120s)
  play(() => {
    firm = with_kim()
    mo = firm.open_briefing("Mo", "/tell")
    mo.resize(360, 600)
    mo.click("Ann")
    come_back(mo, :reload, () => firm.reword(two_meters, "Kim"))
    press(mo)
    warning = mo.bounding_box(css(".form-error"))
    expect warning.y + warning.height <= mo.bounding_box(css("nav")).y
  })
}

test "one press is enough for someone who first opens the screen after a correction" {
  set_time_limit(120s)
  play(() => {
    firm = with_kim()
    mo = firm.open_briefing("Mo")
    firm.reword(two_meters, "Kim")
    mo.click("Give this briefing")
    mo.click("Ann")
    press(mo)
    expect_recorded(firm, "Mo", ["Ann"])
  })
}

// ## Any order of events

const workers: List<Text> = ["Ann", "Bo", "Di", "Ed"]

data Model { ticked: List<Text> = [], left: List<Text> = [] }

fn Model.listeners(self) -> List<Text> { @ticked.filter(it => not @left.has(it)) }

fn flip_any(firm: Firm, tab: BrowserTab, edit model: Model, edit dice: random.Rng) {
  name = pick(edit dice, workers.filter(it => not model.left.has(it)))
  flip(firm, tab, name)
  if model.ticked.has(name) {
    model.ticked.retain(it => it != name)
  } else {
    model.ticked.push(name)
  }
}

// New names come from the same few, so there are swaps and namesakes. Ed always stays.
fn change_firm(edit firm: Firm, edit model: Model, edit dice: random.Rng) {
  name = pick(edit dice, workers)
  if model.left.has(name) {
    firm.bring_back(name)
    model.left.retain(it => it != name)
    return
  }

  match dice.below(7) {
    0 | 1 => firm.rename(name, pick(edit dice, workers))
    2 | 3 => firm.move(name, pick(edit dice, [firm.north, firm.south]))
    4 => firm.rename_crew(firm.north, pick(edit dice, ["North", "Wharf"]))
    5 if name != "Ed" => {
      firm.mark_left(name)
      model.left.push(name)
    }
    else => firm.move(name, none)
  }
}

test "just those who were ticked and still work here are shown ticked, and are recorded" {
  set_time_limit(120s)
  seed = each(0..8)
  play(() => {
    var firm = Firm(), model = Model {}, dice = random.new(u64(seed))
    mo = firm.open_briefing("Mo", "/tell")
    for _ in 0..12 {
      flip_any(firm, mo, edit model, edit dice)
      way = Return.all[dice.below(3)]
      come_back(mo, way, () => for _ in 0..2 { change_firm(edit firm, edit model, edit dice) })
      expect_ticked(firm, mo, model.listeners())
    }

    while model.listeners().is_empty() { flip_any(firm, mo, edit model, edit dice) }
    press(mo)
    expect_recorded(firm, "Mo", model.listeners())
  })
}

// There are only three, so the words often change back.
const wordings = [
  two_meters,
  Wording { ..two_meters, title: "Harnesses" },
  Wording { ..two_meters, script: "Clip on above one meter." },
]

// Each tick has the words that it was made under, or that the teller was last warned of.
fn is_any_stale(ticks: Map<Text, Int>, saved: Int) -> Bool { ticks.any((_, it) => it != saved) }

test "a press is stopped whenever any tick was made under other words, and the next one isn't" {
  set_time_limit(120s)
  seed = each(0..6)
  play(() => {
    firm = with_kim()
    var dice = random.new(u64(seed)), saved = 0, ticks = Map<Text, Int>()
    firm.reword(wordings[saved], "Kim")
    mo = firm.open_briefing("Mo", "/tell")
    var stops = 0
    while stops < 4 {
      name = pick(edit dice, workers)
      flip(firm, mo, name)
      if ticks.swap_remove(name) is none { ticks[name] = saved }

      // The correction may also land while the press is on its way.
      saved = dice.below(3)
      is_pressed = is_any_stale(ticks, saved) and dice.below(2) == 0
      if is_pressed and dice.below(2) == 0 {
        mo.set_network(:late_request(1s))
        mo.click("Record who listened")
        firm.reword(wordings[saved], "Kim")
        wait(3s)
      } else {
        come_back(mo, Return.all[dice.below(3)], () => firm.reword(wordings[saved], "Kim"))
        if is_pressed { press(mo) }
      }

      if is_pressed {
        expect_stopped(firm, mo)
        for ticked in ticks.keys() { ticks[ticked] = saved }
        stops += 1
      }

      expect_ticked(firm, mo, ticks.keys())
    }

    come_back(mo, Return.all[seed % 3], () => {})
    press(mo)
    expect_recorded(firm, "Mo", ticks.keys())
  })
}
