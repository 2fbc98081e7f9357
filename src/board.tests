import test_tabs { css }
import server/scenarios { becomes_true, wait }
import ./firm { Firm, north_briefed, only }
import ./helpers { invited, wait_for_retries, wait_for_screens }
import ./main { play }

with scenarios, test_tabs

test "an empty board says so" {
  play(() => {
    expect invited("Ann").0.open_tab("/").is_visible("There are no open briefings.")
  })
}

test "each briefing shows how many stand where, newest first" {
  play(() => {
    // Di was told by Cy, who has since lost their chain. Ed has left, and isn't counted.
    var firm = Firm("Mo>Fay Mo>Ann Ann>Bo Mo>Cy Cy>Di Mo>Ed Bo?Cy")
    firm.cancel("Mo", firm.telling("Mo", "Cy"))
    firm.mark_left("Ed")
    firm.hire("Gus", none)
    _ = firm.write("Wind")

    tab = firm.open("Bo", "/")
    expect tab.texts(css(".briefing-card h2")) == ["Wind", "Ties"]
    expect tab.texts(css(".figure")) == ["0 of 6 covered", "3 of 6 covered"]
    expect tab.texts(css(".briefing-card:last-child .tally-key li"))
      == ["2 at step 1", "1 at step 2", "1 yet to confirm", "1 with a broken chain", "1 not told"]
    bar = css(".briefing-card:last-child .tally-bar .tone-step-1")
    expect tab.attribute(bar, "style")?.contains("flex-grow: 2") == true
    expect tab.texts(css(".mine"))
      == ["You haven't been told yet", "You're at step 2, and can pass it on"]
  })
}

test "a listener is asked as soon as it's recorded, and is covered once they confirm" {
  play(() => {
    firm = Firm("Mo>Ann")
    (bo, fay) = (firm.open("Bo", "/"), firm.open("Fay", "/"))
    firm.record("Ann", "Bo")
    expect becomes_true(15s, () => bo.is_visible("Did Ann tell you “Ties”?"))
    expect bo.is_visible("You'll be covered, at step 2.") and bo.is_visible("1 of 6 covered")
    expect fay.count(css(".confirm-card")) == 0

    bo.set_network(each(:ok, :lost_reply(1), :repeat(5s)))
    bo.click("Yes, I heard Ties from Ann")
    wait_for_retries()
    expect bo.count(css(".confirm-card")) == 0 and fay.is_visible("2 of 6 covered")
  })
}

test "a listener says that they didn't hear it" {
  play(() => {
    tab = Firm("Mo?Ann").open("Ann", "/")
    tab.click("No, I didn't hear Ties from Mo")
    tab.click("I didn't hear it")
    expect tab.is_visible("You haven't been told yet") and tab.count(css(".confirm-card")) == 0
  })
}

test "a listener is warned if their teller has slipped to step 3, and stays uncovered" {
  play(() => {
    firm = Firm("Mo>Ann Ann>Bo Bo>Cy Mo>Cy Cy?Di")
    firm.cancel("Mo", firm.telling("Mo", "Cy"))
    tab = firm.open("Di", "/")
    expect tab.has_text(css(".outcome"), "This won't cover you")
    tab.click("Yes, I heard Ties from Cy")
    expect tab.is_visible("Your chain is broken, so you need to hear it again")
    expect tab.is_visible("3 of 6 covered")
  })
}

test "a farther teller doesn't set back someone who is already covered" {
  play(() => {
    tab = Firm("Mo>Ann Mo>Bo Ann?Bo").open("Bo", "/")
    expect tab.is_visible("You'll be covered, at step 1.")
  })
}

test "a briefing falls due, and then overdue, on a screen that's left open overnight" {
  set_time_limit(120s)
  play(() => {
    firm = Firm()
    for due in ["2027-03-02", "2027-03-01"] { _ = firm.write("Wind", due) }
    tab = firm.open("Ann", "/")
    expect tab.texts(css(".briefing-card .badge")) == ["Due today", "Due Mar 2"]
    wait(16h)
    expect tab.texts(css(".briefing-card .badge")) == ["Overdue since Mar 1", "Due today"]
  })
}

test "a briefing that counts nobody isn't overdue, until it counts someone who is uncovered" {
  play(() => {
    var firm = Firm()
    east = firm.add_crew("East")
    firm.briefing = firm.write("Ties", due: "2027-03-02")
    firm.choose(only([east]))
    wait(96h)
    tab = firm.open_briefing("Mo", "?tab=questions")
    expect tab.is_visible("0 of 0 covered") and tab.texts(css("hgroup .badge")) == ["Due Mar 2"]

    firm.move("Bo", east)
    expect becomes_true(15s, () => tab.is_visible("0 of 1 covered"))
    expect tab.texts(css("hgroup .badge")) == ["Overdue since Mar 2"]
  })
}

// Who is on the one crew that the briefing is for.
type East = nobody | untold | waiting | covered | leaver

// It's March 5.
table badge_for(east: East, due_day: Int) -> Str {
  :covered            | _ => "Everyone covered"
  :untold or :waiting | 4 => "Overdue since Mar 4"
  _                   | 4 => "Due Mar 4"
  _                   | 5 => "Due today"
  _                   | _ => "Due Mar 6"
}

test "on every screen, a briefing is overdue just when its day is past and someone is uncovered" {
  set_time_limit(120s)
  (east, due_day) = (each(East.all), each(4, 5, 6))
  play(() => {
    var firm = Firm()
    crew_id = firm.add_crew("East")
    firm.close()
    firm.briefing = firm.write("Ties", due: "2027-03-0{due_day}")
    firm.choose(only([crew_id]))
    if east is not :nobody { firm.move("Bo", crew_id) }
    match east {
      :waiting => firm.tell("Mo?Bo")
      :covered => firm.tell("Mo>Bo")
      :leaver => firm.mark_left("Bo")
      :nobody | :untold => {}
    }

    wait(96h)
    for address in ["/", "/briefings/{firm.briefing}?tab=questions", "/crews/{crew_id}"] {
      expect firm.open("Mo", address).texts(css("main .badge")) == [badge_for(east, due_day)]
    }
  })
}

// ## Chosen crews

const no_need = "You don't have to hear this one"

test "briefings for other crews come last, unless the board is a manager's" {
  play(() => {
    var firm = Firm.for_north(north_briefed)
    others = css(".other-crews h2")
    (cy, hal) = (firm.open("Cy", "/"), firm.open("Hal", "/"))
    for tab in [cy, hal] {
      expect tab.texts(others) == ["For other crews", "Ties"]
      expect tab.texts(css(".mine")) == [no_need]
    }

    firm.briefing = firm.write("Wind")
    firm.choose(only([firm.south]))
    headings = css("main h2")
    expect firm.open("Fay", "/").texts(headings) == ["Ties", "For other crews", "Wind"]
    expect firm.open("Mo", "/").texts(headings) == ["Wind", "Ties"]

    firm.move("Hal", firm.north)
    expect becomes_true(15s, () => hal.texts(others) == ["For other crews", "Wind"])
    expect hal.texts(css(".mine")) == ["You haven't been told yet", no_need]
  })
}

test "someone who isn't counted is asked to confirm, but is never urged to hear it" {
  play(() => {
    firm = Firm.for_north("Mo>Cy Cy?Di")
    mine = css(".mine, .my-standing h2")
    expect firm.open("Cy", "/").texts(mine) == ["You're at step 1, and can pass it on"]
    (card, screen) = (firm.open("Di", "/"), firm.open_briefing("Di", "?tab=questions"))
    expect card.texts(mine) == ["Waiting for you to confirm"] and screen.count(mine) == 0

    // Her chain is now broken, which would otherwise have her told to hear it again.
    firm.cancel("Mo", firm.telling("Mo", "Cy"))
    wait_for_screens()
    expect card.texts(mine) == ["Waiting for you to confirm"] and screen.count(mine) == 0

    screen.click("Yes, I heard Ties from Cy")
    wait_for_screens()
    expect card.texts(mine) == [no_need] and screen.texts(mine) == [no_need]
    expect screen.count(css(".tellers")) == 0 and not screen.screen().contains("Hear it again")
  })
}
