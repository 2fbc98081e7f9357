// Briefings for chosen crews: whom they count, and how the choice is made and changed.
import calls { Edit, Seen }
import tasks
import test_tabs { BrowserTab, css }
import server/scenarios
import ./briefings { Details }
import ./firm { Firm, north_briefed, only }
import ./helpers { details, due_label, script_label, wait_for_screens }
import ./main { play }
import ./tellings

with scenarios, test_tabs

// ## Who has to hear it

test "a briefing counts only its crew, and no other crew's foreman is troubled with it" {
  play(() => {
    firm = Firm.for_north(north_briefed)
    expect firm.figure() == "3 of 3"
    (fay, cy) = (firm.open("Fay", "/"), firm.open("Cy", "/"))
    expect fay.count(css(".crew-alert")) == 0 and cy.count(css(".crew-alert")) == 0
    fay.click("My crew")
    expect fay.texts(css("article h2")) == ["Ties"] and fay.is_visible("For North")
    cy.click("My crew")
    expect cy.is_visible("There are no open briefings for this crew.")
    expect firm.open("Mo", "/crews").texts(css(".crews .badge")) == ["All covered", "All covered"]
  })
}

test "someone is counted for just as long as they're on the crew, and keeps their step" {
  play(() => {
    firm = Firm.for_north(north_briefed)
    firm.move("Di", firm.north)
    expect firm.figure() == "3 of 4"
    expect firm.open("Fay", "/")
      .has_text(css(".crew-alert"), "1 person on your crew is still uncovered.")

    firm.move("Bo", firm.south)
    expect firm.figure() == "2 of 3"
    expect firm.sheet()[1][1..5] == ["Bo", "South", "Covered", "2"]
    firm.move("Bo", firm.north)
    expect firm.figure() == "3 of 4"

    firm.move("Mo", firm.north)  // The writer is never counted.
    expect firm.figure() == "3 of 4"
  })
}

test "the warning before closing counts only the chosen crews" {
  play(() => {
    tab = Firm.for_north("Mo>Fay Mo?Cy").open_briefing("Mo", "?tab=questions")
    tab.click("Close briefing")
    expect tab.has_text(css("dialog"), "2 people are uncovered.")
    tab.click("Close it")
    expect tab.is_visible("Reopen") and tab.texts(css(".figure")) == ["1 of 3 covered"]
  })
}

test "a copy that's for no crew, or for one that's gone, is refused and closes nothing" {
  play(() => {
    firm = Firm()
    east = firm.add_crew("East")
    firm.choose(only([firm.north, east]))
    firm.remove_crew(east)
    for (scope, message) in [
      (only([]), "Choose at least one crew."),
      (only([firm.north, east]), "A crew that has been removed can't be chosen."),
      (only(["missing"]), "A crew that has been removed can't be chosen."),
    ] {
      copying = Server.briefings.write(firm.briefing, Details { ..details("Ties"), scope })
      expect firm.client("Mo").send(copying) fails e and e.message == message
    }

    firm.tell("Mo>Ann")
  })
}

// ## Changing the crews

const cannot_shrink = "People have been told this, so no crew can be taken off it."

test "the choice is free until a telling is recorded, and then only grows, even if that's denied" {
  play(() => {
    firm = Firm.for_north()
    for crew in [firm.south, firm.north] {
      firm.choose(only([crew]))
      expect firm.details().scope == only([crew])
    }

    firm.tell("Mo?Fay")
    firm.deny("Fay", firm.telling("Mo", "Fay"))
    expect firm.choose(only([firm.south])) fails e and e.message == cannot_shrink
    firm.choose(only([firm.north, firm.south]))
    expect firm.figure() == "0 of 6"
    firm.choose(:whole_firm)
    expect firm.figure() == "0 of 7"
    expect firm.choose(only([firm.north, firm.south])) fails e and e.message == cannot_shrink
  })
}

test "a closed briefing keeps its people and its choice, and still takes a due date" {
  play(() => {
    firm = Firm.for_north(north_briefed)
    firm.close()
    firm.move("Bo", firm.south)
    firm.move("Di", firm.north)
    expect firm.figure() == "3 of 3"
    expect firm.open_briefing("Di").texts(css(".crew-tallies li > span")) == ["North", "3 of 3"]
    expect firm.choose(only([firm.north, firm.south])) fails e
      and e.message == "This briefing has been closed."

    firm.reopen()
    expect firm.figure() == "2 of 3"

    // The same crews in another order are no change.
    firm.choose(only([firm.north, firm.south]))
    firm.close()
    dated = Details { ..details("Ties", "2027-03-08"), scope: only([firm.south, firm.north]) }
    _ = firm.client("Mo")
      .send(Server.briefings.update(firm.briefing, Edit.of(firm.details(), dated)))
    expect firm.details() == dated
  })
}

test "if taking off a crew races the first telling, it's saved whole or refused" {
  play(() => {
    simulate(only: [], () => {
      firm = Firm.for_north()
      (mo, was) = (firm.client("Mo"), firm.details())
      edited = Details { ..details("Ties", "2027-03-08"), scope: only([firm.south]) }
      editing = Server.briefings.update(firm.briefing, Edit.of(was, edited))
      telling =
        Server.tellings.record(firm.briefing, Seen.of(was.wording), Set.of([firm.id("Fay")]))
      statuses = tasks.map_index(2, i => {
        if i == 0 { mo.post_call(telling).status() } else { mo.post_call(editing).status() }
      })

      expect statuses[0] < 300 and statuses[1] < 500
      expect firm.details() == if statuses[1] < 300 { edited } else { was }
    })
  })
}

// ## The forms

fn boxes(tab: BrowserTab) -> List<Text> { tab.texts(css(".crew-boxes label")) }
fn ticked(tab: BrowserTab) -> List<Text> { boxes(tab).filter(name => tab.is_checked(name)) }

fn start_writing(firm: Firm) -> BrowserTab {
  tab = firm.open("Mo", "/write")
  tab.type("Title", "Wind")
  tab.type(script_label, "Stop at 23 mph.")
  tab
}

test "a briefing is for the whole firm unless crews are chosen" {
  play(() => {
    tab = start_writing(Firm.for_north(north_briefed))
    tab.click("Put it on the board")
    expect tab.is_visible("For the whole firm")
    tab.click("Briefings")
    expect tab.texts(css(".for-whom")) == ["For the whole firm", "For North"]
    expect tab.texts(css(".figure")) == ["0 of 7 covered", "3 of 3 covered"]
  })
}

test "a manager ticks crews, and can untick one that's removed meanwhile" {
  set_time_limit(120s)
  play(() => {
    firm = Firm()
    (east, _) = (firm.add_crew("East"), firm.add_crew("depot"))
    tab = start_writing(firm)
    tab.click("Chosen crews")
    tab.click("Put it on the board")
    expect tab.is_visible("Choose at least one crew.")

    for name in ["South", "East", "depot"] { tab.click(name) }
    firm.remove_crew(east)
    wait_for_screens()
    tab.click("Put it on the board")
    expect tab.is_visible("A crew that has been removed can't be chosen.")
    tab.click("East (removed)")
    expect boxes(tab) == ["depot", "North", "South"]
    tab.click("Put it on the board")
    expect tab.is_visible("For depot, South") and tab.texts(css(".figure")) == ["0 of 3 covered"]
  })
}

test "a refused change of crews saves nothing, and stays in the form" {
  play(() => {
    firm = Firm.for_north()
    tab = firm.open_briefing("Mo", "/edit")
    tab.click("North")
    tab.click("Save")
    expect tab.is_visible("Choose at least one crew.")

    tab.click("South")
    tab.type(due_label, "2027-03-08")
    firm.tell("Mo?Fay")
    if each(false, true) { wait_for_screens() }
    tab.click("Save")
    expect tab.is_visible(cannot_shrink)
    expect firm.details() == Details { ..details("Ties"), scope: only([firm.north]) }
    expect ticked(tab) == ["South"] and tab.value(due_label) == "2027-03-08"

    tab.click("The whole firm")
    tab.click("Save")
    expect firm.details() == details("Ties", "2027-03-08")
  })
}

test "a form that's out of date doesn't take off a crew that was added elsewhere" {
  play(() => {
    firm = Firm.for_north()
    tab = firm.open_briefing("Mo", "/edit")
    tab.type(due_label, "2027-03-08")
    both = only([firm.north, firm.south])
    firm.choose(both)
    if each(false, true) { wait_for_screens() }
    tab.click("Save")  // This press is stopped, to show the other change.
    expect ticked(tab) == ["North", "South"]
    tab.click("Save")
    expect firm.details() == Details { ..details("Ties", "2027-03-08"), scope: both }
  })
}

test "a removed crew stays on its briefing, isn't its namesake, and is left out of a copy" {
  set_time_limit(120s)
  play(() => {
    firm = Firm.for_north()
    east = firm.add_crew("East")
    firm.choose(only([firm.north, east]))
    firm.tell(north_briefed)
    firm.remove_crew(east)
    firm.rename_crew(firm.north, "Mill Lane")
    firm.move("Hal", firm.add_crew("East"))

    tab = firm.open_briefing("Mo", "/edit")
    expect boxes(tab) == ["East", "East (removed)", "Mill Lane", "South"]
    expect ticked(tab) == ["East (removed)", "Mill Lane"]
    tab.type(due_label, "2027-03-08")
    tab.click("Save")
    expect tab.is_visible("For East (removed), Mill Lane") and firm.figure() == "3 of 3"
    expect firm.details().due == details("Ties", "2027-03-08").due

    tab.click("Edit")
    tab.click("write a corrected copy")
    expect boxes(tab) == ["East", "Mill Lane", "South"] and ticked(tab) == ["Mill Lane"]
    for target in ["Mill Lane", "South", "Put it on the board", "Briefings"] { tab.click(target) }
    expect tab.texts(css(".for-whom, .figure")) == ["For South", "0 of 3 covered"]
    tab.click("Closed")
    expect tab.texts(css(".for-whom, .figure"))
      == ["For East (removed), Mill Lane", "3 of 3 covered"]
  })
}

test "a copy whose crews have all been removed doesn't turn into one for the whole firm" {
  play(() => {
    firm = Firm()
    east = firm.add_crew("East")
    firm.choose(only([east]))
    firm.remove_crew(east)
    tab = firm.open("Mo", "/write?from={firm.briefing}")
    tab.click("Put it on the board")
    expect tab.is_visible("Choose at least one crew.")
  })
}
