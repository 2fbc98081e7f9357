import test_tabs { css }
import server/scenarios { becomes_true }
import ./firm { Firm }
import ./helpers { wait_for_retries, wait_for_screens }
import ./main { play }

with scenarios, test_tabs

test "only a listener can ask, while the briefing is open, and the form is offered to just them" {
  play(() => {
    firm = Firm("Mo>Ann Mo?Bo Mo>Cy")
    firm.cancel("Mo", firm.telling("Mo", "Cy"))
    for name in ["Ann", "Bo", "Cy", "Di"] {
      is_listener = name is "Ann" | "Bo"
      expect firm.questions_seen_by(name).may_ask == is_listener
      expect (firm.ask(name, "Why?") fails e and e.message.contains("once someone has told you"))
        != is_listener
    }

    firm.close()
    expect firm.ask("Ann", "Why?") fails e and e.message == "This briefing has been closed."
  })
}

test "only a manager can answer, and another's answer isn't overwritten" {
  play(() => {
    var firm = Firm("Mo>Ann")
    firm.hire_manager("Max")
    firm.ask("Ann", "Why?")
    for name in ["Ann", "Fay"] {
      expect firm.answer("Why?", "Wind.", is_shared: true, manager: name) fails e
        and e.kind is :forbidden
    }

    firm.answer("Why?", "Wind.", is_shared: true)
    late = Edit.of(none, some(Answer { text: "Ice.", is_shared: false }))
    answering = Server.questions.answer(firm.briefing, firm.asked("Why?").id, late)
    expect firm.client("Max").send(answering) fails e and e.code == "changed_elsewhere"
  })
}

test "the board counts what a manager has to answer, and each asker's own answers" {
  play(() => {
    firm = Firm("Mo>Ann Mo>Bo")
    for name in ["Ann", "Ann", "Bo"] { firm.ask(name, "Why?") }
    firm.answer("Why?", "Wind.", is_shared: true)
    expect firm.open("Mo", "/").texts(css(".news")) == ["2 questions to answer"]
    expect firm.open("Ann", "/").texts(css(".news")) == ["1 answer for you"]
    expect firm.open("Bo", "/").texts(css(".news")).is_empty()
  })
}

test "the unanswered come first, a shared answer is listed once, and it can be unshared" {
  play(() => {
    firm = Firm("Mo>Ann Mo>Bo")
    for text in ["Why?", "When?"] { firm.ask("Ann", text) }
    firm.answer("Why?", "Wind.", is_shared: true)
    for name in ["Ann", "Mo"] {
      seen = firm.questions_seen_by(name)
      expect seen.asked.map(it => it.text) == ["When?", "Why?"] and seen.shared.is_empty()
    }

    expect firm.questions_seen_by("Bo").shared
      == [SharedAnswer { question: "Why?", answer: "Wind." }]
    firm.answer("Why?", "Wind.", is_shared: false)
    expect firm.questions_seen_by("Bo") == Questions { asked: [], shared: [], may_ask: true }
  })
}

test "a question goes to the manager, and reaches the others only once it's shared" {
  set_time_limit(120s)
  play(() => {
    firm = Firm("Mo>Fay Fay?Ann")
    ann = firm.open("Ann", "/")
    ann.click("Ask a question")
    ann.type("Your question", "Which tag?")
    ann.set_network(each(:ok, :lost_reply(1)))
    ann.click("Send the question")
    wait_for_retries()

    mo = firm.open("Mo", "/")
    mo.click("1 question to answer")
    expect mo.texts(css(".asked .question")) == ["Which tag?"] and mo.has_text(css(".asked"), "Ann")
    mo.type("Answer Ann", "The one at the ladder.")
    mo.click("Send the answer to Ann")
    expect becomes_true(15s, () => ann.is_visible("1 answer for you"))
    ann.click("1 answer for you")
    expect ann.texts(css(".answer")) == ["The one at the ladder."]
    fay = firm.open_briefing("Fay", "/tell")
    expect not fay.received_text().contains("Which tag?")

    mo.click("Edit the answer")
    mo.click("Share the question and its answer with everyone, without Ann's name")
    mo.click("Send the answer to Ann")
    expect becomes_true(15s, () => fay.is_visible("The one at the ladder."))
    fay.visit("/briefings/{firm.briefing}?tab=questions")
    expect fay.texts(css(".question")) == ["Which tag?"]
      and not fay.has_text(css(".questions"), "Ann")
  })
}

test "a question waits for its answer, and a canceled edit leaves that as it was" {
  play(() => {
    firm = Firm("Mo>Di")
    (mo, di) =
      (firm.open_briefing("Mo", "?tab=questions"), firm.open_briefing("Di", "?tab=questions"))
    expect mo.is_visible("Nobody has asked anything yet.")
    expect di.is_visible("No answers have been shared yet.")
    di.type("Your question", "Which tag?")
    di.click("Send the question")
    expect di.is_visible("Waiting for the safety manager")

    share = "Share the question and its answer with everyone, without Di's name"
    wait_for_screens()
    mo.type("Answer Di", "The green one.")
    for target in [share, "Send the answer to Di"] { mo.click(target) }
    wait_for_screens()
    shown: List<Text> = ["The green one.", "Shared with everyone, without a name"]
    expect di.texts(css(".asked :is(.answer, .badge)")) == shown

    mo.click("Edit the answer")
    mo.type("Answer Di", "The red one.")
    for target in [share, "Cancel"] { mo.click(target) }
    wait_for_screens()
    for tab in [mo, di] {
      expect tab.texts(css(".asked :is(.answer, .badge)")) == shown
    }

    mo.click("Edit the answer")
    expect mo.value("Answer Di") == "The green one." and mo.is_checked(share)
  })
}

test "a question can have 500 characters and an answer 1,000, and a longer one stays in its field" {
  play(() => {
    (firm, question, answer) = (Firm("Mo>Di"), "é".repeat(500), "é".repeat(1000))
    di = firm.open_briefing("Di", "?tab=questions")
    di.type("Your question", "{question}é")
    di.click("Send the question")
    expect di.is_visible("Ask in up to 500 characters.")
      and di.value("Your question") == "{question}é"
    di.type("Your question", question)
    di.click("Send the question")
    expect firm.questions_seen_by("Di").asked.map(it => it.text) == [question]

    mo = firm.open_briefing("Mo", "?tab=questions")
    mo.type("Answer Di", "{answer}é")
    mo.click("Send the answer to Di")
    expect mo.is_visible("Answer in up to 1,000 characters.")
      and mo.value("Answer Di") == "{answer}é"
    expect firm.asked(question).answer is none
    mo.type("Answer Di", answer)
    mo.click("Send the answer to Di")
    expect firm.asked(question).answer?.text == answer
  })
}

// ## Closing a briefing that has questions

test "a closed briefing stays on a manager's board until its last question is answered" {
  set_time_limit(120s)
  play(() => {
    firm = Firm.of_one_crew()
    for text in ["Which tag?", "The tie on lift 3 is loose. Do we stop?"] { firm.ask("Ann", text) }

    firm.answer("Which tag?", "Green.", is_shared: true)

    mo = firm.open_briefing("Mo", "?tab=record")
    mo.click("Close briefing")
    expect mo.has_text(css("dialog"), "1 person is uncovered and 1 question is unanswered.")
    mo.click("Close it")
    mo.click("Briefings")
    expect mo.texts(css(".unanswered b")) == ["Ties"]
    for name in ["Fay", "Ann"] { expect not firm.open(name, "/").screen().contains("Ties") }

    mo.click("1 question to answer")
    mo.type("Answer Ann", "Yes, stop.")
    mo.click("Send the answer to Ann")
    mo.click("Briefings")
    expect not mo.screen().contains("Ties") and mo.count(css(".unanswered")) == 0
  })
}

test "questions never block a closing, and its warning leaves them out if there are none" {
  play(() => {
    firm = Firm.of_one_crew()
    mo = firm.open_briefing("Mo", "?tab=record")
    mo.click("Close briefing")
    expect mo.has_text(css("dialog"), "1 person is uncovered. Nobody can")
    for name in ["Ann", "Bo"] { firm.ask(name, "Why?") }
    wait_for_screens()
    mo.click("Close it")
    mo.click("Reopen")
    mo.click("Close briefing")
    expect mo.has_text(css("dialog"), "1 person is uncovered and 2 questions are unanswered.")
  })
}

test "every manager's board lists those briefings newest first, however they were closed" {
  play(() => {
    var firm = Firm("Mo>Ann")
    ties = copy firm.briefing
    for _ in 0..2 { firm.ask("Ann", "Why?") }

    // These fill the first page of closed briefings.
    for number in 0..12 {
      firm.briefing = firm.write("{number}")
      firm.close()
    }

    firm.briefing = firm.write("Wind")
    firm.record("Mo", "Ann", title: "Wind")
    firm.ask("Ann", "When?")
    firm.close()
    _ = firm.write_copy(ties)

    firm.hire_manager("Max")
    tab = firm.open("Max", "/")
    expect tab.texts(css(".unanswered b")) == ["Wind", "Ties"]
    expect tab.texts(css(".unanswered a")) == ["1 question to answer", "2 questions to answer"]
  })
}
