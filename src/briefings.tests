import calls { Seen }
import tasks
import test_tabs { css }
import time
import server/scenarios { becomes_true, kill, start, wait }
import ./board
import ./firm { Firm }
import ./helpers {
  close_as, details, due_label, invited, script_label, signed_in, wait_for_retries,
  wait_for_screens, written,
}
import ./main { play }
import ./reading
import ./tellings

test "a worker can't write a briefing" with scenarios {
  play(() => {
    expect written(invited("ann").0, "Ties") fails e and e.kind is :forbidden
  })
}

// A scene starts on the morning of March 1.
test "a briefing can be due today, but not on a day that has passed" with scenarios {
  play(() => {
    manager = signed_in("admin")
    _ = written(manager, "Ties", due: "2027-03-01")
    expect written(manager, "Wind", due: "2027-02-27") fails e
      and e.message == "That date has already passed."
  })
}

test "a day isn't past until it's over in every time zone, at noon UTC on the next" with scenarios {
  play(() => {
    manager = signed_in("admin")
    wait(2h + 55m)
    _ = written(manager, "Ties", due: "2027-02-28")
    wait(10m)
    expect written(manager, "Wind", due: "2027-02-28") fails e
      and e.message == "That date has already passed."
  })
}

test "if a correction races the first telling, just one of them wins" with scenarios {
  play(() => {
    simulate(only: [], () => {
      ((_, ann_id), mo) = (invited("ann"), signed_in("admin"))
      id = written(mo, "Ties")
      telling = Server.tellings.record(id, Seen.of(details("Ties").wording), Set.of([ann_id]))
      rewording = Server.briefings.update(id, Edit.of(details("Ties"), details("Wind")))
      statuses = tasks.map_index(2, i => {
        if i == 0 { mo.post_call(telling).status() } else { mo.post_call(rewording).status() }
      })

      (was_told, was_reworded) = (statuses[0] < 300, statuses[1] < 300)
      expect was_told != was_reworded and statuses.all(status => status < 500)
      saved = mo.send(Server.briefings.to_edit(id))
      expect saved.are_words_fixed == was_told
      expect saved.details == details(if was_told { "Ties" } else { "Wind" })
    })
  })
}

test "a briefing is written once, even if it's sent again after a restart" with scenarios {
  play(() => {
    manager = signed_in("admin")
    same_call = manager.with_header("idempotency-key", "k1")
    id = written(same_call, "Ties")
    kill()
    start([])
    expect written(same_call, "Ties") == id
    expect manager.send(Server.board.show()).briefings.size == 1
  })
}

test "words can't change once someone has been told, but an overdue date can stay or move"
    with scenarios {
  play(() => {
    var firm = Firm()
    firm.briefing = firm.write("Ties", due: "2027-03-01")
    firm.tell("Mo?Ann")
    wait(72h)
    expect firm.reword(details("Wind").wording) fails e and e.message.contains("they can't change")
    for due in ["2027-03-01", "2027-03-09"] { firm.set_due(due) }
  })
}

test "a telling of words that have since been corrected is refused" with scenarios {
  play(() => {
    firm = Firm()
    firm.reword(details("Wind").wording)
    expect firm.record("Mo", "Ann") fails e and e.message.contains("just been corrected")
  })
}

test "a telling under two wordings is refused, whichever of them is saved" with scenarios {
  (first, second) = each(("Ties", "Wind"), ("Wind", "Ties"))
  play(() => {
    firm = Firm()
    (said, also_said) = (Seen.of(details(first).wording), details(second).wording)
    recording =
      Server.tellings.record(firm.briefing, said, Set.of([firm.id("Ann")]), also_said: [also_said])
    expect firm.client("Mo").send(recording) fails e and e.code == "changed_elsewhere"
    expect firm.history().is_empty()
  })
}

test "a closed briefing takes no tellings, confirmations or cancellations" with scenarios {
  play(() => {
    firm = Firm("Mo>Ann Mo?Bo Mo>Cy")
    expect firm.close(manager: "Fay") fails e and e.kind is :forbidden
    firm.close()
    refusal = "This briefing has been closed."
    expect firm.record("Ann", "Di") fails e and e.message == refusal
    expect firm.confirm("Bo", firm.telling("Mo", "Bo")) fails e and e.message == refusal
    expect firm.client("Bo").send(Server.reading.briefing(firm.briefing)).pending.is_empty()
    expect firm.cancel("Cy", firm.telling("Mo", "Cy")) fails e and e.message == refusal
  })
}

test "a closed briefing's figures hold as people come and go, until it's reopened"
    with scenarios, test_tabs {
  play(() => {
    var firm = Firm("Mo>Ann Mo>Bo")
    firm.close()
    firm.mark_left("Ann")
    for name in ["Gus", "Hal"] { firm.hire(name, firm.north) }
    firm.close()
    tab = firm.open("Mo", "/closed")
    expect tab.is_visible("2 of 6 covered")

    firm.reopen()
    tab.click("Briefings")
    expect tab.is_visible("1 of 7 covered")
  })
}

test "a closed briefing keeps each person's crew, as they move or leave and as crews change"
    with scenarios, test_tabs {
  play(() => {
    var firm = Firm("Mo>Ann Mo>Cy")
    firm.hire("Hal", none)
    firm.close()
    for name in ["Cy", "Di", "Hal"] { firm.move(name, firm.north) }
    firm.mark_left("Ed")
    firm.remove_crew(firm.south)
    firm.rename_crew(firm.north, "Yard")

    tab = firm.open_briefing("Mo")
    tallies = css(".crew-tallies li > span")
    expect tab.texts(tallies)
      == ["South (removed)", "1 of 3", "Yard", "1 of 3", "No crew", "0 of 1"]
    expect tab.texts(css(".map .note")) == ["Wrote the briefing", "South (removed)", "Yard"]
    expect firm.sheet().map(row => "{row[1]}: {row[2]}") == [
      "Ann: Yard", "Bo: Yard", "Cy: South (removed)", "Di: South (removed)", "Ed: Left the firm",
      "Fay: Yard", "Hal: No crew",
    ]

    tab.click("Reopen")
    expect tab.texts(tallies) == ["Yard", "2 of 6"]
  })
}

test "closed briefings come twelve to a page" with scenarios, test_tabs {
  play(() => {
    mo = signed_in("admin")
    for number in 1..=14 {
      id = written(mo, "{number}")
      if number > 1 { close_as(mo, id) }
    }

    tab = mo.open_tab("/")
    expect tab.texts(css(".briefing-card h2")) == ["1"]
    tab.click("Closed")
    expect tab.count(css(".briefing-card")) == 12
    tab.click("Older")
    expect tab.texts(css(".briefing-card h2")) == ["2"] and not tab.is_visible("Older")
  })
}

test "a manager writes a briefing, corrects it, closes it and reopens it"
    with scenarios, test_tabs {
  set_time_limit(120s)
  play(() => {
    tab = Firm().open("Mo", "/")
    tab.click("Write a briefing")
    tab.type("Title", "Wind")
    tab.type(script_label, "Stop at 23 mph.")
    tab.type(due_label, "2027-02-20")
    tab.click("Put it on the board")
    expect tab.is_visible("That date has already passed.")
    tab.type(due_label, "2027-03-05")
    tab.click("Put it on the board")
    expect tab.is_visible("Due Mar 5") and tab.is_visible("0 of 6 covered")

    tab.click("Edit")
    tab.type(script_label, "Stop at 23 mph.\nCome down at 38.")
    tab.click("Save")
    expect tab.texts(css(".script li")) == ["Stop at 23 mph.", "Come down at 38."]

    tab.click("Close briefing")
    expect tab.has_text(css("dialog"), "6 people are uncovered.")
    tab.click("Close it")
    expect not tab.is_visible("Give this briefing")
    tab.click("Reopen")
    expect tab.is_visible("Give this briefing")
  })
}

test "if someone is told during an edit, the words lock, and a copy is offered"
    with scenarios, test_tabs {
  play(() => {
    firm = Firm()
    tab = firm.open_briefing("Mo", "/edit")
    firm.tell("Mo?Ann")
    wait_for_screens()
    expect tab.is_disabled("Title") and tab.value("Title") == "Ties"
    tab.click("write a corrected copy")
    expect tab.value(script_label) == details("Ties").wording.script
  })
}

test "a worker isn't offered a manager's buttons or screens" with scenarios, test_tabs {
  play(() => {
    firm = Firm()
    tab = firm.open("Fay", "/")
    expect not tab.is_visible("Write a briefing") and not tab.is_visible("People")
    for address in ["/write", "/people", "/briefings/{firm.briefing}/edit"] {
      tab.visit(address)
      expect tab.texts(css("h1")) == ["You don't have permission to do that."]
    }
  })
}

test "a briefing isn't closed on the word that nobody is uncovered, once three people are"
    with scenarios, test_tabs {
  play(() => {
    firm = Firm("Mo>Fay Fay>Ann Fay>Bo Mo>Cy Cy>Di Cy>Ed")
    tab = firm.open_briefing("Mo")
    tab.click("Close briefing")
    expect tab.has_text(css("dialog"), "0 people are uncovered.")
    firm.cancel("Fay", firm.telling("Mo", "Fay"))
    wait_for_screens()
    tab.click("Close it")
    expect is_open(firm)
    expect tab.is_visible("More people are uncovered now, so it hasn't been closed.")

    tab.click("Close briefing")
    expect tab.has_text(css("dialog"), "3 people are uncovered.")
    tab.click("Close it")
    expect not is_open(firm)
  })
}

fn is_open(firm: Firm) -> Bool {
  not firm.client("Mo").send(Server.reading.briefing(firm.briefing)).summary.is_closed
}

type Meanwhile = cancels | is_hired | comes_back | confirms | leaves | swaps_places

// The change comes while the question is open, or after it's answered and before the server hears.
test "a briefing closes just if no more are uncovered than the manager was told"
    with scenarios, test_tabs {
  set_time_limit(120s)
  (change, is_late) = (each(Meanwhile.all), each(false, true))
  play(() => {
    var firm = Firm("Mo>Fay Fay>Ann Mo?Bo Mo>Cy")
    firm.mark_left("Ed")
    tab = firm.open_briefing("Mo", "?tab=questions")  // The drawing would need Chromium.
    tab.click("Close briefing")
    expect tab.has_text(css("dialog"), "2 people are uncovered.")
    if is_late {
      tab.set_network(:late_request(5s))
      tab.click("Close it")
    }

    match change {
      :cancels => firm.cancel("Ann", firm.telling("Fay", "Ann"))
      :is_hired => firm.hire("Gus", none)
      :comes_back => firm.bring_back("Ed")
      :confirms => firm.tell("Mo>Bo")
      :leaves => firm.mark_left("Di")
      :swaps_places => {
        firm.tell("Mo>Bo")
        firm.cancel("Cy", firm.telling("Mo", "Cy"))
      }
    }

    wait_for_screens()
    if not is_late { tab.click("Close it") }
    expect is_open(firm) == (firm.sheet().count(row => row[3].starts_with("Not covered")) > 2)
  })
}

test "once the words are fixed, the form locks them and still saves a date"
    with scenarios, test_tabs {
  // A browser's fields rewrite some line breaks, which mustn't be taken for a correction.
  (title, script) = each(("Ties", "One.\nTwo."), (" Ties ", "\nOne.\r\nTwo.\n"))
  play(() => {
    ((_, ann_id), mo, wording) = (invited("ann"), signed_in("admin"), Wording { title, script })
    id = mo.send(Server.briefings.write(none, Details { wording, due: none }))
    mo.send(Server.tellings.record(id, Seen.of(wording), Set.of([ann_id])))
    tab = mo.open_tab("/briefings/{id}/edit")
    expect tab.is_disabled("Title") and tab.is_disabled(script_label)
    tab.type(due_label, "2027-03-05")
    tab.click("Save")
    expect mo.send(Server.briefings.to_edit(id)).details
      == Details { wording, due: time.Date.parse("2027-03-05") }
  })
}

test "a correction that's being typed isn't wiped when the words lock" with scenarios, test_tabs {
  play(() => {
    firm = Firm()
    tab = firm.open_briefing("Mo", "/edit")
    tab.type(script_label, "Clip on above two meters.")
    firm.tell("Mo?Ann")
    wait_for_screens()
    expect tab.value(script_label) == "Clip on above two meters."
    tab.click("Save")
    expect tab.is_visible("Someone has been told these words, so they can't change. Write a copy.")
    expect tab.value(script_label) == "Clip on above two meters."
  })
}

// ## Corrected copies

test "saving a corrected copy closes the original, unless the copy is refused"
    with scenarios, test_tabs {
  set_time_limit(120s)
  play(() => {
    var firm = Firm.of_one_crew()
    firm.tell("Fay?Gus")
    tab = firm.open_briefing("Mo", "/edit")
    tab.click("write a corrected copy")
    tab.type(due_label, "2027-02-22")
    tab.click("Put it on the board")
    expect tab.is_visible("That date has already passed.") and is_open(firm)

    tab.type(due_label, "")
    tab.set_network(each(:ok, :lost_reply(1)))
    tab.click("Put it on the board")
    wait_for_retries()
    expect not is_open(firm)
    tab.click("Closed")
    expect tab.texts(css(".figure")) == ["3 of 4 covered"]
    tab.click("Briefings")
    expect tab.texts(css(".figure")) == ["0 of 4 covered"]

    gus_board = firm.client("Gus").send(Server.board.show())
    expect gus_board.pending.is_empty()
    expect firm.record("Fay", "Gus") fails e and e.message == "This briefing has been closed."
    original = replace(edit firm.briefing, gus_board.briefings[0].id)
    expect firm.record("Fay", "Gus") fails e and e.message.contains("you aren't covered")

    firm.briefing = original
    firm.reopen()
    expect becomes_true(
      15s,
      () => tab.texts(css(".figure")) == ["0 of 4 covered", "3 of 4 covered"],
    )
  })
}

test "only a copy's form says that it closes the original, and only a copy does"
    with scenarios, test_tabs {
  play(() => {
    firm = Firm("Mo>Ann")
    tab = firm.open("Mo", "/write?from={firm.briefing}")
    expect tab.screen().contains("Saving this copy closes the original")
    tab.click("Cancel")
    tab.click("Write a briefing")
    expect not tab.screen().contains("closes the original")
    tab.type("Title", "Ties")
    tab.type(script_label, "Ask first.")
    tab.click("Put it on the board")
    expect tab.is_visible("0 of 6 covered") and is_open(firm)
  })
}

test "a crash never saves a copy without closing its original, or the reverse" with scenarios {
  play(() => {
    firm = Firm.of_one_crew()
    mo = firm.client("Mo")
    reply = simulate(() => mo.post_call(Server.briefings.write(firm.briefing, details("Wind"))))
    open = mo.send(Server.board.show()).briefings.map(it => it.title)
    expect open == ["Wind"] or (open == ["Ties"] and reply.end is not :status(200..=299))
  })
}

test "a copy of a briefing that doesn't exist is refused" with scenarios {
  play(() => {
    expect signed_in("admin").send(Server.briefings.write("missing", details("Ties"))) fails e
      and e.kind is :not_found
  })
}
