import test_tabs { BrowserTab, css }
import server/scenarios { becomes_true }
import ./firm { Firm }
import ./main { play }

with scenarios, test_tabs

const heading = "Questions and answers"
const private_label = "Private: don't read out"

fn briefed_firm() -> Firm { Firm("Mo>Fay Mo>Cy Fay>Ann Cy>Di") }

fn north_page(firm: Firm, name: Str) -> BrowserTab { firm.open(name, "/crews/{firm.north}") }
fn south_page(firm: Firm, name: Str) -> BrowserTab { firm.open(name, "/crews/{firm.south}") }

// A question that's marked "From this crew" is given with a star.
fn questions_on(tab: BrowserTab) -> List<Text> {
  tab.texts(css("dt")).map(whole => {
    text = whole.replace(private_label, "")
    text.strip_prefix("From this crew").map(rest => "*{rest.trim()}") else text.trim()
  })
}

fn private_labels_on(tab: BrowserTab) -> List<Bool> {
  tab.texts(css("dt")).map(text => text.contains(private_label))
}

fn answers_on(tab: BrowserTab) -> List<Text> { tab.texts(css("dd")) }

fn expect_only_bo_uncovered(tab: BrowserTab) {
  expect tab.is_visible("2 of 3 covered") and tab.texts(css(".gaps b")) == ["Bo"]
  expect tab.texts(css(".tellers .tag")) == ["Fay step 1", "Ann step 2"]
}

// Di asks, then Ann, then Fay, and Mo answers in the opposite order.
fn firm_with_three_answers(is_shared: Bool) -> Firm {
  (firm, askers) = (briefed_firm(), ["Di", "Ann", "Fay"])
  for name in askers { firm.ask(name, "{name}'s") }
  for name in askers.reversed() { firm.answer("{name}'s", "To {name}", is_shared) }
  firm
}

test "a question is listed once it's answered, and the rest of the page stays as it was" {
  play(() => {
    firm = briefed_firm()
    fay = north_page(firm, "Fay")
    expect_only_bo_uncovered(fay)

    firm.ask("Fay", "Which tag?")
    fay.reload()
    expect not fay.is_visible(heading) and questions_on(fay).is_empty()
    expect_only_bo_uncovered(fay)

    firm.answer("Which tag?", "The green one.", is_shared: true)
    expect becomes_true(15s, () => fay.is_visible(heading))
    expect questions_on(fay) == ["*Which tag?"] and answers_on(fay) == ["The green one."]
    expect_only_bo_uncovered(fay)
  })
}

test "only the latest answer is listed, and only under its own briefing" {
  play(() => {
    firm = briefed_firm()
    firm.ask("Di", "What about rain?")
    firm.answer("What about rain?", "Carry on.", is_shared: true)
    fay = north_page(firm, "Fay")
    expect questions_on(fay) == ["What about rain?"] and answers_on(fay) == ["Carry on."]

    firm.answer("What about rain?", "Stop work.", is_shared: true)
    expect becomes_true(15s, () => answers_on(fay) == ["Stop work."])
    expect questions_on(fay) == ["What about rain?"]

    _ = firm.write("Wind")
    expect becomes_true(15s, () => fay.texts(css("article h2")) == ["Wind", "Ties"])
    expect fay.texts(css("article")).map(card => card.contains(heading)) == [false, true]
  })
}

test "the list stays when the crew is covered, and goes and comes back with its briefing" {
  play(() => {
    firm = briefed_firm()
    firm.ask("Fay", "Which tag?")
    firm.answer("Which tag?", "The green one.", is_shared: false)
    firm.tell("Fay>Bo")
    fay = north_page(firm, "Fay")
    expect fay.is_visible("3 of 3 covered")
    expect questions_on(fay) == ["*Which tag?"] and answers_on(fay) == ["The green one."]

    firm.close()
    expect becomes_true(15s, () => not fay.is_visible("Ties"))
    expect not fay.is_visible(heading) and questions_on(fay).is_empty()

    firm.reopen()
    expect becomes_true(15s, () => fay.is_visible("Ties"))
    expect questions_on(fay) == ["*Which tag?"] and answers_on(fay) == ["The green one."]

    for name in ["Ann", "Cy"] {
      expect north_page(firm, name)
        .is_visible("Only this crew's foreman and the safety managers can open its page.")
    }
  })
}

test "someone else's question reaches a foreman only while it's shared" {
  play(() => {
    firm = briefed_firm()
    firm.ask("Ann", "Is Fay right?")
    firm.answer("Is Fay right?", "Not quite.", is_shared: false)
    expect answers_on(north_page(firm, "Mo")) == ["Not quite."]
    fay = north_page(firm, "Fay")
    expect not fay.is_visible(heading)
    for words in ["Is Fay right?", "Not quite."] { expect not fay.received_text().contains(words) }

    firm.answer("Is Fay right?", "Not quite.", is_shared: true)
    expect becomes_true(15s, () => answers_on(fay) == ["Not quite."])

    firm.answer("Is Fay right?", "Not quite.", is_shared: false)
    expect becomes_true(15s, () => not fay.is_visible(heading))
  })
}

test "each unshared answer is labeled, for a manager and for a foreman's own question" {
  play(() => {
    firm = Firm("Mo>Fay Fay>Ann")
    for (name, question) in [("Ann", "A1"), ("Ann", "A2"), ("Fay", "F1")] {
      firm.ask(name, question)
      firm.answer(question, "Yes.", is_shared: question == "A2")
    }

    (mo, fay) = (north_page(firm, "Mo"), north_page(firm, "Fay"))
    expect private_labels_on(mo) == [true, false, true] and private_labels_on(fay) == [true, false]
    expect questions_on(mo) == ["*A1", "*A2", "*F1"] and questions_on(fay) == ["*F1", "A2"]

    firm.answer("F1", "Yes.", is_shared: true)
    expect becomes_true(15s, () => private_labels_on(mo) == [true, false, false])
    expect becomes_true(15s, () => private_labels_on(fay) == [false, false])
    expect questions_on(mo) == ["*A1", "*A2", "*F1"] and questions_on(fay) == ["*F1", "A2"]
  })
}

test "a manager sees the crew's own questions first, and each group in the order asked" {
  play(() => {
    firm = firm_with_three_answers(is_shared: each(false, true))
    north = north_page(firm, "Mo")
    expect questions_on(north) == ["*Ann's", "*Fay's", "Di's"]
    expect answers_on(north) == ["To Ann", "To Fay", "To Di"]
    expect questions_on(south_page(firm, "Mo")) == ["*Di's", "Ann's", "Fay's"]
  })
}

test "a question goes by its asker's crew today, and a leaver has none" {
  play(() => {
    firm = firm_with_three_answers(is_shared: each(false, true))
    firm.move("Ann", firm.south)
    expect questions_on(north_page(firm, "Mo")) == ["*Fay's", "Di's", "Ann's"]

    firm.mark_left("Di")
    expect questions_on(south_page(firm, "Mo")) == ["*Ann's", "Di's", "Fay's"]
  })
}

test "neither a mark nor the order tells a foreman which crew someone else's question is from" {
  play(() => {
    firm = firm_with_three_answers(is_shared: true)
    expect questions_on(north_page(firm, "Fay")) == ["*Fay's", "Di's", "Ann's"]
    expect questions_on(south_page(firm, "Cy")) == ["Di's", "Ann's", "Fay's"]
  })
}

test "five are listed at most, and a link counts the other answered ones" {
  play(() => {
    (firm, from_di) = (briefed_firm(), ["D1", "D2", "D3", "D4", "D5"])
    for question in from_di { firm.ask("Di", question) }
    for question in ["A1", "A2", "A3"] { firm.ask("Ann", question) }
    for question in from_di { firm.answer(question, "Yes.", is_shared: false) }
    mo = north_page(firm, "Mo")
    expect questions_on(mo) == ["D1", "D2", "D3", "D4", "D5"] and mo.count(css(".more")) == 0

    for question in ["A1", "A2"] { firm.answer(question, "Yes.", is_shared: false) }
    expect becomes_true(15s, () => questions_on(mo) == ["*A1", "*A2", "D1", "D2", "D3"])
    mo.click("and 2 more")
    expect mo.address() == "/briefings/{firm.briefing}?tab=questions#details"
    expect mo.texts(css("h1")) == ["Ties"] and mo.count(css(".asked")) == 8
  })
}

test "others' private questions take up none of a foreman's five, and aren't counted" {
  play(() => {
    firm = briefed_firm()
    for number in 1..=12 {
      firm.ask("Ann", "A{number}")
      firm.answer("A{number}", "Yes.", is_shared: number % 2 == 0)
    }

    (fay, mo) = (north_page(firm, "Fay"), north_page(firm, "Mo"))
    expect questions_on(fay) == ["A2", "A4", "A6", "A8", "A10"] and fay.is_visible("and 1 more")
    expect questions_on(mo) == ["*A1", "*A2", "*A3", "*A4", "*A5"] and mo.is_visible("and 7 more")
  })
}
