// Screens follow everyone's changes. None of those may silently take away what someone has entered.
import test_tabs { BrowserTab }
import server/scenarios
import ./firm { Firm }
import ./helpers { script_label, wait_for_screens }
import ./main { play }

with scenarios, test_tabs

type Change = telling | cancellation | new_due_date | closing | move | new_name | hire | answer

// Ann has asked a question about the briefing.
fn set_up() -> Firm {
  firm = Firm("Mo>Ann Mo>Di")
  firm.ask("Ann", "Why?")
  firm
}

// Mo makes it from another device, to the briefing or to Ann.
fn make(edit firm: Firm, change: Change) {
  match change {
    :telling => firm.tell("Mo>Bo")
    :cancellation => {
      firm.tell("Mo>Ann")
      firm.cancel("Mo", firm.telling("Mo", "Ann"))
    }
    :new_due_date => firm.set_due("2027-04-01")
    :closing => firm.close()
    :move => firm.move("Ann", firm.south)
    :new_name => firm.rename("Ann", "Zoe")
    :hire => firm.hire("Abe", firm.north)
    :answer => for asked in firm.questions_seen_by("Mo").asked {
      firm.answer(asked.text, "Wind.", is_shared: true)
    }
  }

  wait_for_screens()
}

type Form = title | script | correction | question | answer | profile | crew

// Returns the tab, and the label of a field in it.
fn open(edit firm: Firm, form: Form) -> (BrowserTab, Text) {
  match form {
    :title | :script => {
      firm.briefing = firm.write("Ties")  // Its words aren't fixed yet.
      label = if form is :title { "Title" } else { script_label }
      (firm.open_briefing("Mo", "/edit"), label)
    }
    :correction => (firm.open("Mo", "/write?from={firm.briefing}"), "Title")
    :question => (firm.open_briefing("Ann", "?tab=questions"), "Your question")
    :answer => (firm.open_briefing("Mo", "?tab=questions"), "Answer Ann")
    :profile => {
      tab = firm.open("Mo", "/people")
      tab.click("Change Ann")
      tab.click("Edit name and crew")
      (tab, "Full name")
    }
    :crew => {
      tab = firm.open("Mo", "/crews")
      tab.click("Edit North")
      (tab, "Site")
    }
  }
}

test "what's being typed is still in its field, or is quoted, whatever is saved meanwhile" {
  set_time_limit(120s)
  (form, change) = (each(Form.all), each(Change.all))
  play(() => {
    var firm = set_up()
    (tab, label) = open(edit firm, form)
    tab.type(label, "Half a thought")
    make(edit firm, change)
    expect tab.screen().contains("Half a thought")
  })
}

// Ann and Ed are ticked, and Bo is ticked by mistake and then cleared.
test "just those who were ticked are recorded, whatever is saved meanwhile" {
  set_time_limit(120s)
  (change, reloads) = (each(Change.all.filter(it => it is not :closing)), each(false, true))
  play(() => {
    var firm = set_up()
    tab = firm.open_briefing("Di", "/tell")
    for target in ["Ed", "North 2 uncovered", "Bo", "Ann", "Bo"] { tab.click(target) }
    if reloads { tab.reload() }
    make(edit firm, change)
    tab.click("Record who listened")
    recorded = firm.history().filter(it => it.teller == "Di").map(it => it.listener_id)
    expect recorded.sorted() == [firm.id("Ann"), firm.id("Ed")].sorted()
  })
}

test "the crews that are ticked for a briefing stay ticked, whatever is saved meanwhile" {
  set_time_limit(120s)
  (change, is_copy) = (each(Change.all), each(false, true))
  play(() => {
    var firm = set_up()
    tab = firm.open_briefing("Mo", "/edit")
    if is_copy { tab.click("write a corrected copy") }
    for target in ["Chosen crews", "South"] { tab.click(target) }
    make(edit firm, change)
    expect tab.is_checked("South") and not tab.is_checked("North")
  })
}
