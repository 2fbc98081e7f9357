import test_tabs { css }
import server/scenarios { TestClient, anonymous, checkpoint, wait }
import ./account
import ./firm { Firm }
import ./helpers {
  account_of, added_crew, invited, invited_manager, mailed_code, signed_in, wait_for_retries,
  wait_for_screens, wait_out_double_press,
}
import ./main { play }
import ./people
import ./reset

test "a worker can't invite, promote, move or disable anyone" with scenarios {
  play(() => {
    ((ann, ann_id), (_, bo_id)) = (invited("ann"), invited("bo"))
    renaming = Edit.of(Profile { name: "bo" }, Profile { name: "ann" })
    expect ann.send(Server.people.invite("cy@example.com", Profile { name: "cy" })) fails e
      and e.kind is :forbidden
    expect ann.send(Server.people.set_role(ann_id, :manager)) fails e and e.kind is :forbidden
    expect ann.send(Server.people.update(bo_id, renaming)) fails e and e.kind is :forbidden
    expect ann.send(Server.people.mark_left(bo_id)) fails e and e.kind is :forbidden
  })
}

test "a manager can disable another, even the first, but not themselves" with scenarios {
  play(() => {
    ((ann, ann_id), first) = (invited_manager("ann"), signed_in("admin"))
    ann.send(Server.people.mark_left(account_of(ann, "admin").id))
    expect first.send(Server.people.list()) fails e and e.kind is :signed_out
    expect ann.send(Server.people.mark_left(ann_id)) fails e and e.kind is :forbidden
  })
}

test "someone who has left can't sign in until they're brought back" with scenarios {
  play(() => {
    ((_, ann_id), manager) = (invited("ann"), signed_in("admin"))
    signing_in = Server.account.sign_in("ann@example.com", "a-password")
    manager.send(Server.people.mark_left(ann_id))
    expect anonymous().send(signing_in) fails e and e.kind is :forbidden
    expect invited("ann") fails e and e.code == "taken"
    manager.send(Server.people.bring_back(ann_id))
    anonymous().send(signing_in)
  })
}

test "a new invitation ends the old link, and is only for someone who hasn't accepted"
    with scenarios {
  play(() => {
    (mo, since) = (signed_in("admin"), checkpoint())
    mo.send(Server.people.invite("gus@example.com", Profile { name: "Gus" }))
    (old_code, again) =
      (mailed_code("gus", since), Server.people.invite_again(account_of(mo, "gus").id))
    since_first = checkpoint()
    mo.send(again)
    expect anonymous().send(Server.reset.set_password(old_code, "a-password")) fails e
      and e.code == "bad-link"
    anonymous().send(Server.reset.set_password(mailed_code("gus", since_first), "a-password"))
    expect mo.send(again) fails e and e.code == "taken"
    expect signed_in("gus").send(again) fails e and e.kind is :forbidden
  })
}

test "a foreman needs a crew, and it has to exist" with scenarios {
  play(() => {
    expect invited("ann", is_foreman: true) fails e
      and e.message == "Choose the crew that they're foreman of."
    expect invited("ann", crew_id: "gone") fails e and e.message == "That crew has been removed."
  })
}

// ## Through the page

test "a manager sets up a crew, invites its foreman, and later sees them out"
    with scenarios, test_tabs {
  play(() => {
    (office, since) = (signed_in("admin").open_tab("/crews"), checkpoint())
    office.click("Add a crew")
    office.type("Crew's name", "North")
    office.type("Site", "Mill Lane")
    office.click("Add")
    office.click("People")
    office.click("Invite someone")
    office.type("Full name", "Ann")
    office.type("Their crew", "North")
    office.click("Foreman of that crew")
    office.type("Email", "ann@example.com")
    office.click("Send the invitation")
    expect office.texts(css("tbody tr:first-child td"))[1..4] == ["North", "Foreman", "Invited"]
    office.click("Crews")
    expect office.has_text(css(".crews"), "Mill Lane · Led by Ann")
    expect office.has_text(css(".crews"), "1 person")

    anonymous().send(Server.reset.set_password(mailed_code("ann", since), "a-password"))
    ann = signed_in("ann")
    office.click("People")
    office.click("Change Ann")
    office.click("Make a safety manager")
    office.click("Make them a manager")
    expect ann.send(Server.people.list()).size == 2
    office.click("Change Ann")
    office.click("Make a worker")
    expect ann.send(Server.people.list()) fails e and e.kind is :forbidden

    office.click("Change Ann")
    office.click("Mark as left")
    office.click("They've left")
    expect ann.send(Server.account.me()) fails e and e.kind is :signed_out
    expect office.texts(css("tbody tr:first-child td"))[1..4] == ["No crew", "Worker", "Has left"]
    office.click("Change Ann")
    office.click("Bring them back")
    expect signed_in("ann").send(Server.account.me()).name == "Ann"
  })
}

test "a manager puts in their own name" with scenarios, test_tabs {
  play(() => {
    office = signed_in("admin").open_tab("/people")
    office.click("Change Safety manager")
    expect not office.is_visible("Mark as left")
    office.click("Edit name and crew")
    office.type("Full name", "Mo Reed")
    office.click("Save")
    expect office.is_visible("Account: Mo Reed")
  })
}

// README.md gives this among the limits.
test "a foreman's tick is merged with another manager's move, after one stopped press"
    with scenarios, test_tabs {
  play(() => {
    var firm = Firm()
    firm.hire_manager("Kim")
    kim = firm.open("Kim", "/people")
    for target in ["Change Bo", "Edit name and crew", "Foreman of that crew"] { kim.click(target) }
    firm.move("Bo", firm.south)
    wait_for_screens()
    kim.click("Save")
    moved = Profile { name: "Bo", crew_id: firm.south }
    expect account_of(firm.client("Mo"), "Bo").profile == moved
    expect kim.texts(css("dialog option:checked")) == ["South"]

    wait_out_double_press()
    kim.click("Save")
    expect account_of(firm.client("Mo"), "Bo").profile == Profile { ..moved, is_foreman: true }
  })
}

test "someone who has been invited is counted, until the invitation is withdrawn"
    with scenarios, test_tabs {
  play(() => {
    firm = Firm()
    firm.client("Mo").send(Server.people.invite("gus@example.com", Profile { name: "Gus" }))
    office = firm.open("Mo", "/")
    expect office.is_visible("0 of 7 covered")
    office.click("People")
    office.click("Change Gus")
    office.click("Withdraw the invitation")
    expect not office.is_visible("Change Gus")
    office.click("Briefings")
    expect office.is_visible("0 of 6 covered")
  })
}

test "an address that's been invited can't be given to someone else" with scenarios, test_tabs {
  play(() => {
    (mo, since) = (signed_in("admin"), checkpoint())
    mo.send(Server.people.invite("smiths@example.com", Profile { name: "Gus" }))
    gus_code = mailed_code("smiths", since)
    office = mo.open_tab("/people")
    office.click("Invite someone")
    office.type("Full name", "Hal")
    office.type("Email", each("smiths@example.com", "Smiths@Example.com"))
    office.click("Send the invitation")
    expect account_of(mo, "smiths").profile.name == "Gus"
    expect office.is_visible("Gus has already been invited at that address.")
    anonymous().send(Server.reset.set_password(gus_code, "a-password"))
  })
}

test "an invitation whose reply is lost isn't refused as a second one" with scenarios, test_tabs {
  play(() => {
    office = signed_in("admin").open_tab("/people")
    office.click("Invite someone")
    office.type("Full name", "Gus")
    office.type("Email", "gus@example.com")
    office.set_network(:lost_reply(1))
    office.click("Send the invitation")
    wait_for_retries()
    expect office.is_visible("Change Gus") and not office.is_visible("Send the invitation")
  })
}

// Mo sends Gus a new invitation, and the request is held up while `meanwhile` runs.
fn invite_again_slowly(mo: TestClient, meanwhile: fn(Account)) {
  mo.send(Server.people.invite("gus@example.com", Profile { name: "Gus" }))
  office = mo.open_tab("/people")
  office.click("Change Gus")
  office.set_network(:late_request(5s))
  office.click("Send a new invitation")
  meanwhile(account_of(mo, "gus"))
  wait(20s)
}

test "a new invitation doesn't undo a move to a crew" with scenarios, test_tabs {
  play(() => {
    mo = signed_in("admin")
    moved = Profile { name: "Gus", crew_id: added_crew(mo, "North") }
    invite_again_slowly(mo, gus => {
      _ = mo.send(Server.people.update(gus.id, Edit.of(gus.profile, moved)))
    })

    expect account_of(mo, "gus").profile == moved
  })
}

test "a new invitation doesn't undo a withdrawal" with scenarios, test_tabs {
  play(() => {
    mo = signed_in("admin")
    invite_again_slowly(mo, gus => mo.send(Server.people.withdraw(gus.id)))
    expect mo.send(Server.people.list()).map(it => it.email) == ["admin@example.com"]
  })
}

test "People says who has to hear which briefings" with scenarios, test_tabs {
  play(() => {
    expect signed_in("admin").open_tab("/people").texts(css("hgroup p")) == [
      "A briefing is for the whole firm or for chosen crews. Someone on no crew only has to hear those for the whole firm.",
    ]
  })
}
