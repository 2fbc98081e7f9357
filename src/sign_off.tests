import test_tabs
import server/scenarios { wait }
import ./firm { Firm }
import ./main { play }

with scenarios

test "the sheet has a row for everyone, with the chain that covers them" with test_tabs {
  play(() => {
    firm = Firm("Mo>Ann Ann>Bo Ann>Fay Mo>Cy Cy>Di Ann?Ed")
    firm.cancel("Mo", firm.telling("Mo", "Cy"))
    wait(1h)
    firm.tell("Mo>Bo")

    tab = firm.open_briefing("Mo")
    tab.click("Sign-off sheet")
    sheet = tab.downloads()[0].text()

    // The times are cut off after the hour.
    rows = sheet.lines()[1..]
    expect rows.map(row => Text(row.cut_text(":00:").0)) == [
      "Ties,Ann,North,Covered,1,Mo > Ann,2027-03-01T09",
      "Ties,Bo,North,Covered,1,Mo > Bo,2027-03-01T10",
      "Ties,Cy,South,Not covered: not told,,,",
      "Ties,Di,South,Not covered: chain broken,,,",
      "Ties,Ed,South,Not covered: yet to confirm,,,",
      "Ties,Fay,North,Covered,2,Mo > Ann > Fay,2027-03-01T09",
    ]
  })
}

test "only a manager can download it" {
  play(() => {
    firm = Firm()
    expect firm.client("Fay").send(Server.sign_off.sheet(firm.briefing)) fails e
      and e.kind is :forbidden
  })
}
