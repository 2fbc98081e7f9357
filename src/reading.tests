import test_tabs { css }
import server/scenarios
import ./firm { Firm }
import ./main { play }

with scenarios, test_tabs

test "a briefing shows its points, and how many of each crew are covered" {
  play(() => {
    var firm = Firm("Mo>Fay Fay>Ann Fay?Bo Ann>Cy")
    firm.hire("Gus", none)
    tab = firm.open_briefing("Ed")
    expect tab.texts(css(".script li")) == ["Check the tag.", "Clip on above four meters."]
    expect tab.texts(css(".figure")) == ["3 of 7 covered"]
    expect tab.texts(css(".crew-tallies li > span"))
      == ["North", "2 of 3", "South", "1 of 3", "No crew", "0 of 1"]
  })
}

test "someone's chain is their shortest, and only those who may pass it on are offered that" {
  play(() => {
    firm = Firm("Mo>Fay Fay>Ann Ann>Bo")
    bo = firm.open_briefing("Bo")
    expect bo.texts(css(".chain li")) == ["Mo", "Fay", "Ann", "Bo"]
    expect bo.is_visible("You're covered, at step 3") and not bo.is_visible("Give this briefing")

    firm.tell("Mo>Di Mo>Cy Di?Bo Cy>Bo")
    bo.reload()
    expect bo.texts(css(".chain li")) == ["Mo", "Cy", "Bo"]
    expect bo.is_visible("You're covered, at step 2") and bo.is_visible("Give this briefing")
  })
}

test "someone who is uncovered is shown whom to ask" {
  play(() => {
    firm = Firm("Mo>Fay Fay>Ann Ann>Cy")
    expect firm.open_briefing("Bo").texts(css(".tellers .tag")) == ["Fay step 1", "Ann step 2"]

    // Cy is on Di's crew, but is at step 3.
    di = firm.open_briefing("Di")
    expect di.is_visible("Nobody on the crew can pass it on. Ask")
    expect di.texts(css(".tellers .tag")) == ["Mo manager", "Fay step 1", "Ann step 2"]
    expect not di.is_visible("Give this briefing")
  })
}

test "an address with no briefing says so" {
  play(() => {
    expect Firm().open("Ann", "/briefings/x").is_visible("There's no such briefing.")
  })
}
