// The example in README.md, step by step.
import test_tabs { open_tab }
import server/scenarios { checkpoint }
import ./helpers { mailed_code, script_label, sign_in_by_form, wait_for_screens }
import ./main { play }

test "the README's example ends with a confirmed telling on the sheet" with scenarios, test_tabs {
  set_time_limit(120s)
  play(() => {
    (manager, since) = (open_tab("/"), checkpoint())
    sign_in_by_form(manager, "admin", "a-password")
    for target in ["People", "Invite someone"] { manager.click(target) }
    manager.type("Full name", "Ann")
    manager.type("Email", "ann@example.com")
    for target in ["Send the invitation", "Briefings", "Write a briefing"] { manager.click(target) }
    manager.type("Title", "Ties")
    manager.type(script_label, "Clip on above four meters.")
    for target in ["Put it on the board", "Give this briefing", "Ann", "Record who listened"] {
      manager.click(target)
    }

    expect manager.is_visible("0 of 1 covered")

    ann = open_tab("/reset#{mailed_code("ann", since)}", browser: "private")
    ann.type("Password", "a-password")
    for target in ["Set password", "Sign in with it"] { ann.click(target) }
    sign_in_by_form(ann, "ann", "a-password")
    ann.click("Yes, I heard Ties from Safety manager")

    wait_for_screens()
    expect manager.is_visible("1 of 1 covered")
    manager.click("Sign-off sheet")
    [headings, row] = manager.downloads()[0].text().lines() else panic("the sheet has one row")
    expect headings.ends_with(
      "Briefing,Name,Crew,Status,Step,Shortest chain,Confirmed (UTC),Confirmed as,Had to hear it"
    )
    expect row.starts_with("Ties,Ann,No crew,Covered,1,Safety manager > Ann,2027-03-01T09:")
    expect row.ends_with("Z,,Yes")
  })
}
