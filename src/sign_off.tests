import test_tabs { css }
import server/scenarios { wait }
import ./firm { Firm, north_briefed }
import ./main { play }

with scenarios

test "the sheet has a row for everyone, with the chain that covers them" with test_tabs {
  play(() => {
    firm = Firm("Mo>Ann Ann>Bo Ann>Fay Mo>Cy Cy>Di Ann?Ed")
    firm.cancel("Mo", firm.telling("Mo", "Cy"))
    wait(1h)
    firm.tell("Mo>Bo")

    tab = firm.open_briefing("Mo")
    tab.click("Sign-off sheet")
    sheet = tab.downloads()[0].text()

    // The times are cut off after the hour.
    rows = sheet.lines()[1..]
    expect rows.map(row => Text(row.cut_text(":00:").0)) == [
      "Ties,Ann,North,Covered,1,Mo > Ann,2027-03-01T09",
      "Ties,Bo,North,Covered,1,Mo > Bo,2027-03-01T10",
      "Ties,Cy,South,Not covered: not told,,,,,Yes",
      "Ties,Di,South,Not covered: chain broken,,,,,Yes",
      "Ties,Ed,South,Not covered: yet to confirm,,,,,Yes",
      "Ties,Fay,North,Covered,2,Mo > Ann > Fay,2027-03-01T09",
    ]
  })
}

test "the sheet's time is when the listener confirmed, and not when it was recorded" {
  play(() => {
    firm = Firm("Mo?Ann")
    wait(2h)
    firm.confirm("Ann", firm.telling("Mo", "Ann"))
    expect firm.sheet()[0]
      .join(",")
      .starts_with("Ties,Ann,North,Covered,1,Mo > Ann,2027-03-01T11:00:")
  })
}

test "a name can't shift the sheet's columns, or run as a formula" {
  play(() => {
    (firm, name) = (Firm(), "=1,North,Covered")
    firm.rename("Ann", name)
    expect firm.sheet()[0]
      == ["Ties", "'{name}", "North", "Not covered: not told", "", "", "", "", "Yes"]
  })
}

test "only a manager can download it" {
  play(() => {
    firm = Firm()
    expect firm.client("Fay").send(Server.sign_off.sheet(firm.briefing)) fails e
      and e.kind is :forbidden
  })
}

// ## People who have left

fn names_on_sheet(firm: Firm) -> List<Text> { firm.sheet().map(row => row[1]) }

test "someone who was briefed and has left keeps their row through a reopening" with test_tabs {
  play(() => {
    firm = Firm.of_one_crew()
    confirmed_at = firm.history()[2].confirmed_at else panic("Bo has confirmed")
    firm.close()
    firm.mark_left("Bo")
    firm.reopen()
    expect firm.open("Mo", "/").is_visible("2 of 3 covered")
    expect names_on_sheet(firm) == ["Ann", "Bo", "Fay", "Gus"]
    rows = firm.sheet()
    expect rows[1][2..]
      == ["Left the firm", "Covered", "3", "Mo > Fay > Ann > Bo", "{confirmed_at}", "", "No"]

    firm.close()
    expect firm.sheet() == rows
  })
}

test "a leaver has a row for just as long as a telling that they confirmed stands" with test_tabs {
  play(() => {
    firm = Firm.of_one_crew()
    firm.tell("Fay?Gus")
    for name in ["Gus", "Bo"] { firm.mark_left(name) }
    expect names_on_sheet(firm) == ["Ann", "Bo", "Fay"]

    tab = firm.open_briefing("Mo", "?tab=record")
    tab.click("Cancel Fay to Ann")
    expect tab.texts(css(".impact li")) == ["Ann"]
    tab.click("Cancel the telling")
    expect firm.sheet()[1][1..4] == ["Bo", "Left the firm", "Not covered: chain broken"]

    firm.cancel("Mo", firm.telling("Ann", "Bo"))
    expect names_on_sheet(firm) == ["Ann", "Fay"]
  })
}

test "a briefed leaver who comes back after the closing keeps their row" {
  play(() => {
    var firm = Firm.of_one_crew()
    firm.mark_left("Bo")
    firm.close()
    firm.bring_back("Bo")
    expect firm.sheet()[1][1..4] == ["Bo", "No crew", "Covered"]
  })
}

// ## Renaming

// Returns each row's name and its "Confirmed as".
fn names_confirmed(firm: Firm) -> List<Text> { firm.sheet().map(row => "{row[1]}:{row[7]}") }

test "swapping two names shows on the sheet and in the record" with test_tabs {
  is_closed = each(false, true)
  play(() => {
    firm = Firm.of_one_crew()
    if is_closed { firm.close() }
    firm.rename("Bo", "Gus")
    firm.rename("Gus", "Bo")
    tab = firm.open_briefing("Mo", "?tab=record")
    listeners = css("tbody td:nth-child(1)")
    expect tab.texts(listeners) == ["Gus (confirmed as Bo)", "Ann", "Fay"]
    tab.click("Sign-off sheet")
    expect tab.downloads()[0]
      .text()
      .lines()[0]
      .ends_with(",Confirmed (UTC),Confirmed as,Had to hear it")
    expect names_confirmed(firm) == ["Ann:", "Bo:", "Fay:", "Gus:Bo"]
    rows = firm.sheet()
    expect rows[1][3] == "Not covered: not told" and rows[3][3..5] == ["Covered", "3"]

    firm.rename("Bo", "Bo")
    firm.rename("Gus", "Gus")
    expect names_confirmed(firm) == ["Ann:", "Bo:", "Fay:", "Gus:"]
    tab.reload()
    expect tab.texts(listeners) == ["Bo", "Ann", "Fay"]
  })
}

test "the sheet has the name from the confirmation that it dates, and the record has each"
    with test_tabs {
  play(() => {
    firm = Firm("Mo>Ann Ann>Bo Mo?Bo")
    firm.rename("Bo", "=Rob")
    firm.confirm("Bo", firm.telling("Mo", "Bo"))
    firm.rename("Bo", "Bob")
    firm.confirm("Bo", firm.telling("Mo", "Bo"))    // A second press changes nothing.
    expect names_confirmed(firm)[1] == "Bob:'=Rob"  // The quote stops it running as a formula.

    firm.cancel("Mo", firm.telling("Mo", "Bo"))
    expect names_confirmed(firm)[1] == "Bob:Bo"
    firm.cancel("Mo", firm.telling("Mo", "Ann"))
    expect names_confirmed(firm)[1] == "Bob:"
    expect firm.open_briefing("Di", "?tab=record").texts(css("tbody td:nth-child(1)"))
      == ["Bob (confirmed as =Rob)", "Bob (confirmed as Bo)", "Ann"]
  })
}

// ## Chosen crews

// Returns each row's name, crew, status, step and "Had to hear it".
fn short_rows(firm: Firm) -> List<Text> {
  firm.sheet().map(row => "{row[1..5].join(",")},{row[8]}")
}

test "someone who isn't counted has a row once they've confirmed, until that's canceled" {
  play(() => {
    firm = Firm.for_north("Mo>Cy Cy>Fay Fay>Ann Cy?Di")
    expect short_rows(firm) == [
      "Ann,North,Covered,3,Yes",
      "Bo,North,Not covered: not told,,Yes",
      "Cy,South,Covered,1,No",
      "Fay,North,Covered,2,Yes",
    ]

    firm.cancel("Mo", firm.telling("Mo", "Cy"))
    expect names_on_sheet(firm) == ["Ann", "Bo", "Fay"]
  })
}

test "the sheet doesn't follow moves between crews until the briefing is reopened" {
  play(() => {
    firm = Firm.for_north(north_briefed)
    briefed = short_rows(firm)
    expect briefed
      == ["Ann,North,Covered,2,Yes", "Bo,North,Covered,2,Yes", "Fay,North,Covered,1,Yes"]
    firm.close()
    firm.move("Bo", firm.south)
    firm.move("Di", firm.north)
    expect short_rows(firm) == briefed

    firm.reopen()
    expect short_rows(firm) == [
      "Ann,North,Covered,2,Yes",
      "Bo,South,Covered,2,No",
      "Di,North,Not covered: not told,,Yes",
      "Fay,North,Covered,1,Yes",
    ]
  })
}
