import test_tabs { BrowserTab, css }
import server/scenarios
import ./firm { Firm }
import ./main { play }

with scenarios, test_tabs

// Reads a person's column back from where their box is drawn.
fn column_of(tab: BrowserTab, label: Str) -> Int? {
  transform = try tab.attribute(label, "transform")
  (x, _) = (try transform.strip_prefix("translate(")).cut(' ')
  (try x.to_int()) / 228
}

// Says whether the arrows of this kind are just these.
fn has_arrows(tab: BrowserTab, kind: Str, labels: [Str]) -> Bool {
  tab.count(css(".map .arrow{kind}")) == labels.size
    and labels.all(label => tab.count(css(".map .arrow{kind}[aria-label='{label}']")) == 1)
}

test "the drawing has each telling that stands, and puts each person at their step" {
  play(() => {
    firm = Firm("Mo>Ann Ann>Bo Bo>Cy Mo>Bo Mo>Ed Cy?Di")
    firm.cancel("Mo", firm.telling("Mo", "Ed"))
    tab = firm.open_briefing("Fay")
    for (label, column) in [
      ("Mo: Wrote it", 0),
      ("Ann: Step 1", 1),
      ("Bo: Step 1", 1),
      ("Cy: Step 2", 2),
      ("Di: Yet to confirm", 3),
    ] {
      expect column_of(tab, label) == column
    }

    expect has_arrows(tab, ".branch:not(.waiting)", ["Mo told Ann", "Bo told Cy", "Mo told Bo"])
    expect has_arrows(tab, ":not(.branch)", ["Ann told Bo"])
    expect has_arrows(tab, ".waiting", ["Cy told Di"])
    expect tab.texts(css(".untold .tag")) == ["Ed South", "Fay North"]
  })
}

test "a telling is canceled from the drawing, and those who lose their chain move past the limit" {
  play(() => {
    tab = Firm("Mo>Ann Ann>Bo Bo>Cy Mo>Cy Cy>Di Di>Ed").open_briefing("Cy")
    tab.click("Cy: Step 1")
    expect tab.texts(css(".heard b")) == ["Bo", "Mo"] and tab.texts(css(".told b")) == ["Di"]
    tab.click("Cancel Mo to Cy")
    tab.click("Cancel the telling")
    expect tab.texts(css("dialog .chain li")) == ["Mo", "Ann", "Bo", "Cy"]
    tab.click("Close")
    expect column_of(tab, "Cy: Step 3") == 3
    expect column_of(tab, each("Di: Chain broken", "Ed: Chain broken")) == 4
    expect has_arrows(tab, ":not(.branch)", ["Di told Ed"])
  })
}

test "a chain still runs through someone who has left" {
  play(() => {
    firm = Firm("Mo>Ann Mo>Ed Ann>Bo")
    for name in ["Ann", "Ed"] { firm.mark_left(name) }
    tab = firm.open_briefing("Bo")
    expect tab.texts(css(".map .name")) == ["Mo", "Ann", "Bo"]
    expect tab.texts(css(".map .note")) == ["Wrote the briefing", "Has left", "North"]
    expect tab.is_visible("1 of 4 covered")
  })
}

test "a phone gets the tree as an outline, whose rows open a person's tellings" {
  play(() => {
    tab = Firm("Mo>Ann Ann>Bo Mo?Cy").open_briefing("Ann")
    tab.resize(390, 2000)
    for (level, names) in [(1, "Mo"), (2, "Ann Cy"), (3, "Bo")] {
      expect tab.texts(css("[aria-level='{level}'] .outline-name")).join(" ") == names
    }

    for _ in 0..2 {
      tab.click(css(".outline-name", text: "Ann"))
      expect tab.texts(css(".told b")) == ["Bo"]
      tab.click("Close")
    }

    expect not tab.overflows_horizontally(css("html"))
  })
}

test "someone on another crew carries a briefing, and is drawn as not counted" {
  set_time_limit(120s)
  play(() => {
    firm = Firm.for_north("Mo>Cy Cy>Fay Fay>Ann")
    crew = firm.open("Fay", "/crews/{firm.north}")
    expect crew.texts(css(".gaps b")) == ["Bo"]
    expect crew.texts(css(".tellers .tag")) == ["Fay step 2"]

    tab = firm.open_briefing("Mo")
    expect firm.figure() == "2 of 3" and column_of(tab, "Ann: Step 3") == 3
    expect tab.texts(css(".map .name")) == ["Mo", "Cy", "Fay", "Ann"]
    expect tab.texts(css(".map .note"))
      == ["Wrote the briefing", "Not counted · South", "North", "North"]
    expect tab.texts(css(".untold .tag")) == ["Bo North"]

    tab.resize(390, 2000)
    expect tab.texts(css("[role=tree] .badge")) == ["Not counted"]
    tab.click(css(".outline-name", text: "Cy"))
    expect tab.texts(css("dialog .badge")) == ["Not counted"]
    tab.click("Cancel Mo to Cy")
    expect tab.texts(css(".impact li")) == ["Ann", "Cy", "Fay"]
    tab.click("Cancel the telling")
    expect firm.figure() == "0 of 3"
  })
}

test "someone who isn't counted is drawn for just as long as they're in a telling" {
  play(() => {
    firm = Firm.for_north("Mo?Hal Mo>Di")
    firm.cancel("Mo", firm.telling("Mo", "Di"))
    expect firm.open_briefing("Ed").texts(css(".map .name")) == ["Mo", "Hal"]
  })
}

test "a box cuts a name after 19 characters, and Enter opens the whole of it" {
  play(() => {
    (firm, long_name) = (Firm("Mo>Ann Mo>Bo"), "Bohuslava Dvořáčková")
    firm.rename("Ann", "Annabel Fotheringay")
    firm.rename("Bo", long_name)
    tab = firm.open_briefing("Mo")
    expect tab.texts(css(".map .name")) == ["Mo", "Annabel Fotheringay", "Bohuslava Dvořáčko…"]
    tab.press_in("{long_name}: Step 1", "enter")
    expect tab.texts(css("dialog :is(h2, .tag)")) == [long_name, "Step 1"]
    expect tab.texts(css("dialog .chain li")) == ["Mo", long_name]
  })
}

test "a leaver whom a closed briefing counts is marked, and goes when it's reopened" {
  set_time_limit(120s)
  play(() => {
    firm = Firm("Mo>Fay Fay>Ann")
    firm.close()
    firm.mark_left("Ann")
    tab = firm.open_briefing("Mo")
    expect tab.is_visible("2 of 6 covered") and column_of(tab, "Ann: Step 2") == 2
    expect tab.texts(css(".map .note")) == ["Wrote the briefing", "North", "Has left"]

    tab.resize(390, 2000)
    expect tab.texts(css("[aria-level='3'] .outline-row > *")) == ["Ann", "Step 2", "Has left"]

    tab.resize(1280, 2000)
    tab.click("Reopen")
    expect tab.is_visible("1 of 5 covered") and tab.texts(css(".map .name")) == ["Mo", "Fay"]
    expect tab.texts(css(".untold .tag")) == ["Bo North", "Cy South", "Di South", "Ed South"]
  })
}
