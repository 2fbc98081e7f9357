// Two managers, Mo and Kim, answer the same question at once.
import test_tabs { BrowserTab, css }
import server/scenarios { wait }
import ./firm { Firm }
import ./main { play }
import ./questions { Answer }

with scenarios, test_tabs

const question = "Can I work at height?"
const mine = "Not on your new tablets, Di."
const theirs = "Yes, if clipped on."

const words = "Answer Di"
const share = "Share the question and its answer with everyone, without Di's name"

fn set_up() -> Firm {
  var firm = Firm("Mo>Di")
  firm.hire_manager("Kim")
  firm.ask("Di", question)
  firm
}

fn questions_tab(firm: Firm, name: Str) -> BrowserTab { firm.open_briefing(name, "?tab=questions") }

// It waits, so that the next press isn't taken for half of a double one.
fn send(tab: BrowserTab) {
  tab.click("Send the answer to Di")
  wait(1s)
}

fn kim_saves(firm: Firm, text: Str, is_shared: Bool) {
  firm.answer(question, text, is_shared, manager: "Kim")
  wait(15s)
}

fn is_saved(firm: Firm, text: Str, is_shared: Bool) -> Bool {
  firm.asked(question).answer == Answer { text, is_shared }
}

test "a private answer stays private, though another manager shares one while it's being typed" {
  keeps_mine = each(true, false)
  play(() => {
    firm = set_up()
    mo = questions_tab(firm, "Mo")
    mo.type(words, mine)
    kim_saves(firm, theirs, is_shared: true)
    expect not mo.is_checked(share)
    send(mo)
    expect is_saved(firm, theirs, is_shared: true)

    mo.click(if keeps_mine { "Keep mine" } else { "Use theirs" })
    send(mo)
    (di, bo) = (questions_tab(firm, "Di"), questions_tab(firm, "Bo"))
    if keeps_mine {
      expect di.texts(css(".answer")) == [mine] and di.texts(css(".asked .badge")) == ["Private"]
      for text in [question, mine, theirs] { expect not bo.received_text().contains(text) }
    } else {
      expect is_saved(firm, theirs, is_shared: true) and bo.texts(css(".answer")) == [theirs]
    }
  })
}

test "a correction stays private, though another manager shares the old words meanwhile" {
  play(() => {
    firm = set_up()
    kim_saves(firm, theirs, is_shared: false)
    (mo, bo) = (questions_tab(firm, "Mo"), questions_tab(firm, "Bo"))
    mo.click("Edit the answer")
    mo.type(words, mine)
    kim_saves(firm, theirs, is_shared: true)
    expect not mo.is_checked(share)
    for _ in 0..2 {
      send(mo)
      expect is_saved(firm, theirs, is_shared: true)
    }

    mo.click("Keep mine")
    send(mo)
    wait(15s)
    expect is_saved(firm, mine, is_shared: false) and not bo.received_text().contains(mine)
  })
}
