// Two managers, Mo and Kim, answer the same question at once.
import random
import test_tabs { BrowserTab, css }
import server/scenarios
import ./firm { Firm }
import ./helpers { wait_for_screens, wait_out_double_press }
import ./main { play }
import ./questions { Answer }

with scenarios, test_tabs

const question = "Can I work at height?"
const mine = "Not on your new tablets, Di."
const theirs = "Yes, if clipped on."

const words = "Answer Di"
const share = "Share the question and its answer with everyone, without Di's name"

fn set_up() -> Firm {
  var firm = Firm("Mo>Di")
  firm.hire_manager("Kim")
  firm.ask("Di", question)
  firm
}

fn questions_tab(firm: Firm, name: Str) -> BrowserTab { firm.open_briefing(name, "?tab=questions") }

fn send(tab: BrowserTab) {
  tab.click("Send the answer to Di")
  wait_out_double_press()
}

fn kim_saves(firm: Firm, text: Str, is_shared: Bool) {
  firm.answer(question, text, is_shared, manager: "Kim")
  wait_for_screens()
}

fn is_saved(firm: Firm, text: Str, is_shared: Bool) -> Bool {
  firm.asked(question).answer == Answer { text, is_shared }
}

test "a private answer stays private, though another manager shares one while it's being typed" {
  keeps_mine = each(true, false)
  play(() => {
    firm = set_up()
    mo = questions_tab(firm, "Mo")
    mo.type(words, mine)
    kim_saves(firm, theirs, is_shared: true)
    expect not mo.is_checked(share)
    send(mo)
    expect is_saved(firm, theirs, is_shared: true)

    mo.click(if keeps_mine { "Keep mine" } else { "Use theirs" })
    send(mo)
    (di, bo) = (questions_tab(firm, "Di"), questions_tab(firm, "Bo"))
    if keeps_mine {
      expect di.texts(css(".answer")) == [mine] and di.texts(css(".asked .badge")) == ["Private"]
      for text in [question, mine, theirs] { expect not bo.received_text().contains(text) }
    } else {
      expect is_saved(firm, theirs, is_shared: true) and bo.texts(css(".answer")) == [theirs]
    }
  })
}

test "a correction stays private, though another manager shares the old words meanwhile" {
  play(() => {
    firm = set_up()
    kim_saves(firm, theirs, is_shared: false)
    (mo, bo) = (questions_tab(firm, "Mo"), questions_tab(firm, "Bo"))
    mo.click("Edit the answer")
    mo.type(words, mine)
    kim_saves(firm, theirs, is_shared: true)
    expect not mo.is_checked(share)
    for _ in 0..2 {
      send(mo)
      expect is_saved(firm, theirs, is_shared: true)
    }

    mo.click("Keep mine")
    send(mo)
    wait_for_screens()
    expect is_saved(firm, mine, is_shared: false) and not bo.received_text().contains(mine)
  })
}

test "\"Keep mine\" keeps the answer that an edit began from, though nothing has been typed" {
  play(() => {
    firm = set_up()
    firm.answer(question, mine, is_shared: false)
    mo = questions_tab(firm, "Mo")
    mo.click("Edit the answer")
    kim_saves(firm, theirs, is_shared: true)
    send(mo)
    mo.click("Keep mine")
    send(mo)
    expect is_saved(firm, mine, is_shared: false)
  })
}

// ## Any order of events

// `form` is what Mo has entered. `known` is the saved answer that he began from or last chose
// about, and `offered` is the one that he's being asked about.
data Model { saved: Answer?, known: Answer?, form: Answer, offered: Answer? = none }

type Move = type_words | flip_box | press | press_late | rival | keep_mine | use_theirs

// Kim changes the words, the sharing or both.
fn rival_answer(edit dice: random.Rng, saved: Answer?, turn: Int) -> Answer {
  was = saved else return Answer { text: "Kim's {turn}", is_shared: dice.below(2) == 0 }
  match dice.below(3) {
    0 => Answer { ..was, text: "Kim's {turn}" }
    1 => Answer { ..was, is_shared: not was.is_shared }
    else => Answer { text: "Kim's {turn}", is_shared: not was.is_shared }
  }
}

// After a press that saves, Mo begins to edit the answer again.
fn Model.after_press(edit self, mo: BrowserTab) {
  if @saved != @known {
    @offered = @saved
    return
  }

  self = Model { saved: @form, known: @form, form: @form }
  mo.click("Edit the answer")
}

fn make(firm: Firm, mo: BrowserTab, edit model: Model, edit dice: random.Rng, turn: Int) {
  move = Move.all[dice.below(Move.all.size)]
  match move {
    :type_words => {
      model.form.text = "Mo's {turn}"
      mo.type(words, model.form.text)
    }
    :flip_box => {
      model.form.is_shared = not model.form.is_shared
      mo.click(share)
    }
    :press => {
      send(mo)
      model.after_press(mo)
    }
    :rival | :press_late => {
      if move is :press_late {
        mo.set_network(:late_request(1s))
        mo.click("Send the answer to Di")
      }

      rival = rival_answer(edit dice, model.saved, turn)
      kim_saves(firm, rival.text, rival.is_shared)
      model.saved = rival
      if move is :press_late { model.after_press(mo) }
    }
    :keep_mine | :use_theirs => if model.offered.take() is some(offered) {
      mo.click(if move is :keep_mine { "Keep mine" } else { "Use theirs" })
      if move is :use_theirs { model.form = offered }
      model.known = offered
    }
  }
}

test "only a manager changes their own form, and it's saved whole, over an answer that they know" {
  set_time_limit(120s)
  seed = each(0..9)
  play(() => {
    firm = set_up()
    var dice = random.new(u64(seed))
    first = Answer { text: "First", is_shared: seed % 3 == 2 }
    if seed % 3 > 0 { kim_saves(firm, first.text, first.is_shared) }
    saved = firm.asked(question).answer
    mo = questions_tab(firm, "Mo")
    if saved is none { mo.type(words, first.text) } else { mo.click("Edit the answer") }

    var model = Model { saved, known: saved, form: first }
    for turn in 0..30 {
      make(firm, mo, edit model, edit dice, turn)
      expect mo.value(words) == model.form.text and mo.is_checked(share) == model.form.is_shared
      expect firm.asked(question).answer == model.saved
    }
  })
}
