import test_tabs { css }
import server/scenarios { wait }
import ./firm { Firm }
import ./helpers { wait_for_retries, wait_for_screens }
import ./main { play }

with scenarios, test_tabs

test "a briefing shows its points, and how many of each crew are covered" {
  play(() => {
    var firm = Firm("Mo>Fay Fay>Ann Fay?Bo Ann>Cy")
    firm.hire("Gus", none)
    tab = firm.open_briefing("Ed")
    expect tab.texts(css(".script li")) == ["Check the tag.", "Clip on above four meters."]
    expect tab.texts(css(".figure")) == ["3 of 7 covered"]
    expect tab.texts(css(".crew-tallies li > span"))
      == ["North", "2 of 3", "South", "1 of 3", "No crew", "0 of 1"]
  })
}

test "someone's chain is their shortest, and only those who may pass it on are offered that" {
  play(() => {
    firm = Firm("Mo>Fay Fay>Ann Ann>Bo")
    bo = firm.open_briefing("Bo")
    expect bo.texts(css(".chain li")) == ["Mo", "Fay", "Ann", "Bo"]
    expect bo.is_visible("You're covered, at step 3") and not bo.is_visible("Give this briefing")

    firm.tell("Mo>Di Mo>Cy Di?Bo Cy>Bo")
    bo.reload()
    expect bo.texts(css(".chain li")) == ["Mo", "Cy", "Bo"]
    expect bo.is_visible("You're covered, at step 2") and bo.is_visible("Give this briefing")
  })
}

test "someone who is uncovered is shown whom to ask" {
  play(() => {
    firm = Firm("Mo>Fay Fay>Ann Ann>Cy")
    expect firm.open_briefing("Bo").texts(css(".tellers .tag")) == ["Fay step 1", "Ann step 2"]

    // Cy is on Di's crew, but is at step 3.
    di = firm.open_briefing("Di")
    expect di.is_visible("Nobody on the crew can pass it on, but these people can:")
    expect di.texts(css(".tellers .tag"))
      == ["Mo manager", "Fay step 1, North", "Ann step 2, North"]
    expect not di.is_visible("Give this briefing")
  })
}

test "a second manager has to be told like anyone else" {
  play(() => {
    var firm = Firm()
    firm.hire_manager("Max")
    expect firm.record("Max", "Ann") fails e and e.kind is :forbidden
    firm.tell("Mo>Max Max>Ann")
    expect firm.open_briefing("Ann").texts(css(".chain li")) == ["Mo", "Max", "Ann"]
  })
}

test "an address with no briefing says so" {
  play(() => {
    expect Firm().open("Ann", "/briefings/x").is_visible("There's no such briefing.")
  })
}

// ## Giving a briefing

test "a teller ticks who listened, from their own crew and from another" {
  set_time_limit(120s)
  play(() => {
    firm = Firm("Mo>Di Mo>Cy Di?Bo")
    tab = firm.open_briefing("Di")
    tab.click("Give this briefing")
    expect tab.texts(css("summary")) == ["South 1 uncovered", "North 3 uncovered"]
    expect tab.texts(css("details[open] .tick > span")) == ["Ed", "Not told", "Cy", "Step 1"]
    expect tab.is_visible("Once they confirm, they'll be covered at step 2 or nearer.")
    tab.click("Record who listened")
    expect tab.is_visible("Tick everyone who listened.")

    tab.click("Ed")
    tab.click("North 3 uncovered")
    expect tab.texts(css(".told > span")) == ["Bo"]
    tab.click("Fay")
    tab.set_network(each(:ok, :lost_reply(1), :repeat(5s)))
    tab.click("Record who listened")
    wait_for_retries()
    expect tab.address() == "/briefings/{firm.briefing}"
    expect firm.history()[3..].map(it => "{it.teller} {it.listener} {it.status.name}")
      == ["Di Ed waiting", "Di Fay waiting"]
  })
}

test "a teller who loses their chain while they're talking is told why it isn't recorded" {
  play(() => {
    firm = Firm("Mo>Di")
    tab = firm.open_briefing("Di", "/tell")
    tab.click("Ed")
    tab.set_network(:late_request(2s))
    tab.click("Record who listened")
    firm.cancel("Mo", firm.telling("Mo", "Di"))
    wait(10s)
    expect tab.has_text(css("body"), "you aren't covered for it yourself")
    expect firm.history().size == 1
  })
}

test "a listener who is moved to another crew during the talk is still recorded" {
  play(() => {
    firm = Firm("Mo>Di")
    tab = firm.open_briefing("Di", "/tell")
    tab.click("Ed")
    tab.click("North 3 uncovered")
    tab.click("Ann")
    firm.move("Ann", firm.south)
    wait_for_screens()
    tab.click("Record who listened")
    expect firm.history()[1..].map(it => it.listener).sorted() == ["Ann", "Ed"]
  })
}

test "a listener who leaves during the talk doesn't stop the others from being recorded" {
  play(() => {
    firm = Firm("Mo>Di")
    tab = firm.open_briefing("Di", "/tell")
    for name in ["Cy", "Ed"] { tab.click(name) }
    firm.mark_left("Cy")
    wait_for_screens()
    tab.click("Record who listened")
    expect firm.history()[1..].map(it => it.listener) == ["Ed"]
  })
}

test "a teller can tick people who aren't counted, who come last and aren't called uncovered" {
  play(() => {
    firm = Firm.for_north("Mo>Di Mo>Cy")
    tab = firm.open_briefing("Di", "/tell")
    expect tab.texts(css("summary"))
      == ["North 3 uncovered", "South not counted", "No crew not counted"]
    tab.click("South not counted")
    expect tab.texts(css("details:nth-of-type(2) .tick > span"))
      == ["Ed", "Not counted", "Cy", "Step 1"]
    tab.click("Ed")
    tab.click("Record who listened")
    firm.ask("Ed", "Why?")
    firm.confirm("Ed", firm.telling("Di", "Ed"))
    expect firm.open_briefing("Bo").texts(css(".tellers .tag"))
      == ["Mo manager", "Cy step 1, South", "Di step 1, South", "Ed step 2, South"]
  })
}
