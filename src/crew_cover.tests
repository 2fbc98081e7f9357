import test_tabs { BrowserTab, css }
import server/scenarios { becomes_true }
import ./firm { Firm }
import ./main { play }

with scenarios, test_tabs

fn tellers(tab: BrowserTab) -> List<Text> { tab.texts(css(".tellers .tag")) }

test "a foreman sees who on the crew is uncovered, and who on it could tell them" {
  play(() => {
    // Ann is covered but is at step 3, and Cy could pass it on but is on another crew.
    var firm = Firm("Mo>Cy Cy>Fay Fay>Ann Fay?Bo")
    firm.hire("Gus", firm.north)
    tab = firm.open("Fay", "/")
    expect tab.has_text(css(".crew-alert"), "2 people on your crew are still uncovered.")
    tab.click("My crew")
    expect tab.is_visible("Mill Lane · Led by Fay") and tab.is_visible("2 of 4 covered")
    expect tab.texts(css(".gaps b")) == ["Bo", "Gus"]
    expect tab.texts(css(".gaps li > .tag")) == ["Yet to confirm", "Not told"]
    expect tab.is_visible("Told by Fay, and only needs to confirm")
    expect tellers(tab) == ["Fay step 2"] and tab.is_visible("Give Ties")

    firm.tell("Mo>Ann")
    expect becomes_true(15s, () => tellers(tab) == ["Ann step 1", "Fay step 2"])
  })
}

test "if nobody on the crew can pass it on, others are suggested, but not anyone who has left" {
  play(() => {
    firm = Firm("Mo>Ann Mo>Bo Bo>Fay Mo>Cy Cy>Di")
    firm.cancel("Mo", firm.telling("Mo", "Cy"))
    firm.mark_left("Ann")
    tab = firm.open("Cy", "/crews/{firm.south}")
    expect tab.texts(css(".gaps b")) == ["Cy", "Di", "Ed"]
    expect tab.texts(css(".gaps li > .tag")) == ["Not told", "Chain broken", "Not told"]
    expect tab.texts(css(".gaps .person small")) == ["Their teller is too far from the manager now"]
    expect tellers(tab) == ["Mo manager", "Bo step 1, North", "Fay step 2, North"]
    expect not tab.is_visible("Give Ties")
  })
}

test "only the eight nearest the manager are suggested from other crews" {
  set_time_limit(120s)
  play(() => {
    var firm = Firm("Mo>Fay Fay>Ann Mo>Bo")
    for name in ["Gus", "Hal", "Ivy", "Jo", "Kit"] {
      firm.hire(name, none)
      firm.tell("Mo>{name}")
    }

    tab = firm.open("Cy", "/crews/{firm.south}")
    expect tellers(tab).map(tag => Text(tag.cut(' ').0))
      == ["Mo", "Bo", "Fay", "Gus", "Hal", "Ivy", "Jo", "Kit"]
    expect tab.is_visible("and 1 more")
  })
}

test "a briefing that the whole crew has heard comes last, even if it's the newest" {
  play(() => {
    var firm = Firm()
    ties = copy firm.briefing
    firm.briefing = firm.write("Ties")
    firm.tell("Mo>Fay Mo>Ann Mo>Bo")
    shown = firm.client("Fay").send(Server.crew_cover.show(firm.north))
    expect shown.briefings.map(it => it.id) == [ties, firm.briefing]
  })
}

test "a crew's page is for its own foreman and the managers" {
  play(() => {
    firm = Firm()
    for name in ["Ann", "Cy"] {
      expect firm.client(name).send(Server.crew_cover.show(firm.north)) fails e
        and e.message == "Only this crew's foreman and the safety managers can open its page."
    }

    expect firm.client("Ann").send(Server.crew_cover.overview()).is_empty()
    expect not firm.open("Ann", "/").is_visible("My crew")
  })
}

test "a manager sees how many on each crew are missing any open briefing" {
  play(() => {
    var firm = Firm("Mo>Fay Mo>Ann Mo>Bo Mo>Cy")
    tab = firm.open("Mo", "/crews")
    expect tab.texts(css(".crews .badge")) == ["All covered", "2 uncovered"]

    firm.briefing = firm.write("Wind")
    tab.reload()
    expect tab.texts(css(".crews .badge")) == ["3 uncovered", "3 uncovered"]

    firm.close()
    tab.click("North")
    expect tab.texts(css("article h2")) == ["Ties"] and tab.is_visible("Everyone covered")
  })
}

test "a crew's page says so when its foreman has left, and nobody could tell it" {
  play(() => {
    var firm = Firm()
    firm.hire_manager("Kim")
    firm.mark_left("Fay")
    firm.mark_left("Mo", manager: "Kim")
    tab = firm.open("Kim", "/crews/{firm.north}")
    expect tab.is_visible("Mill Lane · No foreman") and tab.is_visible("0 of 2 covered")
    expect tab.texts(css(".gaps b")) == ["Ann", "Bo"]
    expect tab.texts(css(".tellers")) == ["Nobody is near enough to the manager to pass it on."]
    expect not tab.screen().contains("Give it yourself")
  })
}
