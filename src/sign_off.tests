import calls { Edit }
import test_tabs
import server/scenarios { wait }
import ./firm { Firm }
import ./main { play }
import ./people { Profile, account_of }

with scenarios

test "the sheet has a row for everyone, with the chain that covers them" with test_tabs {
  play(() => {
    firm = Firm("Mo>Ann Ann>Bo Ann>Fay Mo>Cy Cy>Di Ann?Ed")
    firm.cancel("Mo", firm.telling("Mo", "Cy"))
    wait(1h)
    firm.tell("Mo>Bo")

    tab = firm.open_briefing("Mo")
    tab.click("Sign-off sheet")
    sheet = tab.downloads()[0].text()

    // The times are cut off after the hour.
    rows = sheet.lines()[1..]
    expect rows.map(row => Text(row.cut_text(":00:").0)) == [
      "Ties,Ann,North,Covered,1,Mo > Ann,2027-03-01T09",
      "Ties,Bo,North,Covered,1,Mo > Bo,2027-03-01T10",
      "Ties,Cy,South,Not covered: not told,,,",
      "Ties,Di,South,Not covered: chain broken,,,",
      "Ties,Ed,South,Not covered: yet to confirm,,,",
      "Ties,Fay,North,Covered,2,Mo > Ann > Fay,2027-03-01T09",
    ]
  })
}

test "the sheet's time is when the listener confirmed, and not when it was recorded" {
  play(() => {
    firm = Firm("Mo?Ann")
    wait(2h)
    firm.confirm("Ann", firm.telling("Mo", "Ann"))
    sheet = firm.client("Mo").send(Server.sign_off.sheet(firm.briefing))
    expect sheet.lines()[1].starts_with("Ties,Ann,North,Covered,1,Mo > Ann,2027-03-01T11:00:")
  })
}

test "a name can't shift the sheet's columns, or run as a formula" {
  play(() => {
    firm = Firm()
    (mo, name) = (firm.client("Mo"), "=1,North,Covered")
    ann = account_of(mo, "Ann").profile
    _ = mo.send(Server.people.update(firm.id("Ann"), Edit.of(ann, Profile { ..ann, name })))
    sheet = mo.send(Server.sign_off.sheet(firm.briefing))
    rows = csv.rows(sheet, ',') catch _ { panic("the sheet is well formed") }
    expect rows[1] == ["Ties", "'{name}", "North", "Not covered: not told", "", "", ""]
  })
}

test "only a manager can download it" {
  play(() => {
    firm = Firm()
    expect firm.client("Fay").send(Server.sign_off.sheet(firm.briefing)) fails e
      and e.kind is :forbidden
  })
}
