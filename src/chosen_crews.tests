// Briefings for chosen crews: whom they count, and how the choice is made and changed.
import calls { Edit, Seen }
import tasks
import test_tabs { css }
import server/scenarios
import ./briefings
import ./briefings { Details, details }
import ./crews { added_crew }
import ./firm { Firm, north_briefed, only }
import ./main { play }
import ./tellings

with scenarios, test_tabs

// ## Who has to hear it

test "a briefing counts only its crew, and no other crew's foreman is troubled with it" {
  play(() => {
    firm = Firm.for_north(north_briefed)
    expect firm.figure() == "3 of 3"
    (fay, cy) = (firm.open("Fay", "/"), firm.open("Cy", "/"))
    expect fay.count(css(".crew-alert")) == 0 and cy.count(css(".crew-alert")) == 0
    fay.click("My crew")
    expect fay.texts(css("article h2")) == ["Ties"]
    cy.click("My crew")
    expect cy.is_visible("There are no open briefings for this crew.")
    expect firm.open("Mo", "/crews").texts(css(".crews .badge")) == ["All covered", "All covered"]
  })
}

test "someone is counted for just as long as they're on the crew, and keeps their step" {
  play(() => {
    firm = Firm.for_north(north_briefed)
    firm.move("Di", firm.north)
    expect firm.figure() == "3 of 4"
    expect firm.open("Fay", "/")
      .has_text(css(".crew-alert"), "1 person on your crew is still uncovered.")

    firm.move("Bo", firm.south)
    expect firm.figure() == "2 of 3"
    expect firm.sheet()[1][1..5] == ["Bo", "South", "Covered", "2"]
    firm.move("Bo", firm.north)
    expect firm.figure() == "3 of 4"

    firm.move("Mo", firm.north)  // The writer is never counted.
    expect firm.figure() == "3 of 4"
  })
}

test "the warning before closing counts only the chosen crews" {
  play(() => {
    tab = Firm.for_north("Mo>Fay Mo?Cy").open_briefing("Mo", "?tab=questions")
    tab.click("Close briefing")
    expect tab.has_text(css("dialog"), "2 people are uncovered.")
    tab.click("Close it")
    expect tab.is_visible("Reopen") and tab.texts(css(".figure")) == ["1 of 3 covered"]
  })
}

test "a copy that's for no crew, or for one that's gone, is refused and closes nothing" {
  play(() => {
    firm = Firm()
    mo = firm.client("Mo")
    east = added_crew(mo, "East")
    firm.choose(only([firm.north, east]))
    firm.remove_crew(east)
    for (scope, message) in [
      (only([]), "Choose at least one crew."),
      (only([firm.north, east]), "A crew that has been removed can't be chosen."),
      (only(["missing"]), "A crew that has been removed can't be chosen."),
    ] {
      copying = Server.briefings.write(firm.briefing, Details { ..details("Ties"), scope })
      expect mo.send(copying) fails e and e.message == message
    }

    firm.tell("Mo>Ann")
  })
}

// ## Changing the crews

const cannot_shrink = "People have been told this, so no crew can be taken off it."

test "the choice is free until a telling is recorded, and then only grows, even if that's denied" {
  play(() => {
    firm = Firm.for_north()
    for crew in [firm.south, firm.north] {
      firm.choose(only([crew]))
      expect firm.details().scope == only([crew])
    }

    firm.tell("Mo?Fay")
    firm.client("Fay").send(Server.tellings.deny(firm.telling("Mo", "Fay")))
    expect firm.choose(only([firm.south])) fails e and e.message == cannot_shrink
    firm.choose(only([firm.north, firm.south]))
    expect firm.figure() == "0 of 6"
    firm.choose(:whole_firm)
    expect firm.figure() == "0 of 7"
    expect firm.choose(only([firm.north, firm.south])) fails e and e.message == cannot_shrink
  })
}

test "a closed briefing keeps its people and its choice, and still takes a due date" {
  play(() => {
    firm = Firm.for_north(north_briefed)
    firm.close()
    firm.move("Bo", firm.south)
    firm.move("Di", firm.north)
    expect firm.figure() == "3 of 3"
    expect firm.open_briefing("Di").texts(css(".crew-tallies li > span")) == ["North", "3 of 3"]
    expect firm.choose(only([firm.north, firm.south])) fails e
      and e.message == "This briefing has been closed."

    firm.reopen()
    expect firm.figure() == "2 of 3"

    // The same crews in another order are no change.
    firm.choose(only([firm.north, firm.south]))
    firm.close()
    dated = Details { ..details("Ties", "2027-03-08"), scope: only([firm.south, firm.north]) }
    _ = firm.client("Mo")
      .send(Server.briefings.update(firm.briefing, Edit.of(firm.details(), dated)))
    expect firm.details() == dated
  })
}

test "if taking off a crew races the first telling, it's saved whole or refused" {
  play(() => {
    simulate(only: [], () => {
      firm = Firm.for_north()
      (mo, was) = (firm.client("Mo"), firm.details())
      edited = Details { ..details("Ties", "2027-03-08"), scope: only([firm.south]) }
      editing = Server.briefings.update(firm.briefing, Edit.of(was, edited))
      telling =
        Server.tellings.record(firm.briefing, Seen.of(was.wording), Set.of([firm.id("Fay")]))
      statuses = tasks.map_index(2, i => {
        if i == 0 { mo.post_call(telling).status() } else { mo.post_call(editing).status() }
      })

      expect statuses[0] < 300 and statuses[1] < 500
      expect firm.details() == if statuses[1] < 300 { edited } else { was }
    })
  })
}
