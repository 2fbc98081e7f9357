import test_tabs { css }
import server/scenarios
import ./helpers { added_crew, invited, signed_in }
import ./main { play }
import ./people

test "no two crews have the same name" with scenarios {
  play(() => {
    manager = signed_in("admin")
    _ = added_crew(manager, "North")
    expect added_crew(manager, "north") fails e and e.message == "Another crew has that name."
  })
}

test "a crew can be removed only once nobody is on it" with scenarios {
  play(() => {
    manager = signed_in("admin")
    north = added_crew(manager, "North")
    (_, ann_id) = invited("ann", crew_id: north)
    removing = Server.crews.remove(north, Seen.of(Details { name: "North", site: "" }))
    expect manager.send(removing) fails e and e.message == "Move everyone off this crew first."

    manager.send(Server.people.mark_left(ann_id))
    manager.send(removing)
    expect manager.send(Server.crews.list()).is_empty()
  })
}

test "a manager renames a crew, and removes an empty one" with scenarios, test_tabs {
  play(() => {
    manager = signed_in("admin")
    for name in ["West", "North"] { _ = added_crew(manager, name) }
    tab = manager.open_tab("/crews")
    tab.click("Edit North")
    tab.type("Crew's name", "West")
    tab.click("Save")
    expect tab.is_visible("Another crew has that name.")
    tab.type("Crew's name", "Yard")
    tab.click("Save")
    expect tab.texts(css(".crews a")) == ["West", "Yard"]
    tab.click("Remove West")
    expect tab.texts(css(".crews a")) == ["Yard"]
  })
}
