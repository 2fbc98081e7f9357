// A teller's ticks, while the firm changes and the page is reloaded or left.
import test_tabs { BrowserTab, css }
import server/scenarios { wait }
import ./firm { Firm }
import ./main { play }

with scenarios, test_tabs

type Return = stay | reload | back

// The teller is away from the screen while `meanwhile` happens, unless they stay.
fn come_back(tab: BrowserTab, way: Return, meanwhile: fn()) {
  if way is :back { tab.click("Closed") }
  meanwhile()
  match way {
    :stay => {}
    :reload => tab.reload()
    :back => tab.back()
  }

  wait(2s)
}

// It waits, so that the next press isn't taken for half of a double one.
fn press(tab: BrowserTab) {
  tab.click("Record who listened")
  wait(1s)
}

// Names and crews change, so a box is found by its person's id.
fn box_of(firm: Firm, name: Str) -> Text { css("input[value='{firm.id(name)}']") }

fn flip(firm: Firm, tab: BrowserTab, name: Str) {
  crew = css("details:not([open]):has(input[value='{firm.id(name)}']) summary")
  if tab.count(crew) > 0 { tab.click(crew) }
  tab.click(box_of(firm, name))
}

// Just these people are ticked, and each is in sight.
fn expect_ticked(firm: Firm, tab: BrowserTab, names: [Text]) {
  expect tab.count(css("input:checked")) == names.size
  for name in names {
    expect tab.is_visible(box_of(firm, name)) and tab.is_checked(box_of(firm, name))
  }
}

fn expect_recorded(firm: Firm, teller: Str, names: [Text]) {
  recorded = firm.history().filter(it => it.teller_id == firm.id(teller))
  expect recorded.map(it => it.listener_id).sorted() == names.map(it => firm.id(it)).sorted()
}

fn swap_names(firm: Firm, one: Str, other: Str) {
  firm.rename(one, other)
  firm.rename(other, one)
}

type ToBo = moved_and_renamed | swapped_with_ann | left

test "ticks come back on the same people, whatever their names and crews are by then" {
  set_time_limit(120s)
  (change, way) = (each(ToBo.all), each(Return.reload, Return.back))
  play(() => {
    firm = Firm("Mo>Di")
    di = firm.open_briefing("Di", "/tell")
    for name in ["Ed", "Bo"] { flip(firm, di, name) }
    come_back(di, way, () => match change {
      :moved_and_renamed => {
        firm.move("Bo", firm.south)
        firm.rename("Bo", "Bob")
      }
      :swapped_with_ann => swap_names(firm, "Ann", "Bo")
      :left => firm.mark_left("Bo")
    })

    listeners: List<Text> = if change is :left { ["Ed"] } else { ["Ed", "Bo"] }
    expect_ticked(firm, di, listeners)
    press(di)
    expect_recorded(firm, "Di", listeners)
  })
}
