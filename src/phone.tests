// What a phone shows of who told whom.
import calls { Seen }
import test_tabs { BrowserTab, css }
import server/scenarios { wait }
import ./firm { Firm }
import ./main { play }
import ./people { Profile }
import ./tellings

with scenarios, test_tabs

const one_word = "W".repeat(100)

fn row_of(name: Str) -> Text { css("[role=treeitem]", showing: name) }

fn are_apart(tab: BrowserTab, target: Str) -> Bool {
  boxes = tab.bounding_boxes(target)
  every i in 0..boxes.size { boxes[..i].all(earlier => not earlier.overlaps(boxes[i])) }
}

// Every word of every row is drawn inside that row, and clear of the others.
fn expect_readable_rows(tab: BrowserTab) {
  (rows, parts) =
    (css("[role=treeitem]"), "[role=treeitem] :is(.outline-name, .tag, .badge, small)")
  expect are_apart(tab, rows) and are_apart(tab, css(parts))
  for name in tab.texts(css(".outline-name")) {
    row = tab.bounding_box(row_of(name))
    part = tab.bounding_box(css(".outline-name", text: name))
    expect row.y <= part.y and part.y + part.height <= row.y + row.height
  }

  right = tab.bounding_box(css("[role=tree]")).x + tab.bounding_box(css("[role=tree]")).width
  expect tab.bounding_boxes(css(parts)).all(part => part.x + part.width <= right)
  for target in ["html", "[role=tree]", "[role=tree] *"] {
    expect not tab.overflows_horizontally(css(target))
  }
}

test "long names can be read whole on a phone, with their marks, and a leaver is marked" {
  set_time_limit(120s)
  width = each(360, 390)
  play(() => {
    firm = Firm.for_north("Mo>Fay Fay>Ann Ann?Cy Ann?Di Ann?Ed")
    names: List<Text> = [
      "José Antonio Fernández García",
      "María del Carmen Rodríguez López",
      one_word,
    ]
    for i, name in ["Cy", "Di", "Ed"] { firm.rename(name, names[i]) }
    firm.mark_left("Fay")
    tab = firm.open_briefing("Mo")
    tab.resize(width, 2400)
    expect_readable_rows(tab)
    for name in names {
      for words in ["Yet to confirm", "Not counted", "South"] {
        expect tab.has_text(row_of(name), words)
      }
    }

    for name in ["Fay", "Ann"] {
      expect tab.has_text(row_of(name), "Has left") == (name == "Fay")
      tab.click(css(".outline-name", text: name))
      expect tab.has_text(css("dialog"), "Has left") == (name == "Fay")
      tab.click("Close")
    }
  })
}

// ## The longest names, on every screen

type Shape = unbroken | words

fn longest(start: Str, size: Size, shape: Shape) -> Text {
  filler = if shape is :unbroken { "W".repeat(size) } else { " Wmwm".repeat(size) }
  "{(start + filler).first_bytes(size - 1)}m"
}

// It has every standing and mark, and a branch that's as deep as one can be.
fn firm_with_longest_names(shape: Shape) -> Firm {
  var firm = Firm.for_north("Mo>Fay Fay>Cy Mo>Ann Cy>Ann Ann>Di Ann?Hal Mo?Ed")
  firm.hire("Gus", firm.north)
  firm.cancel("Mo", firm.telling("Mo", "Ann"))
  firm.tell("Cy?Bo")
  firm.ask("Ann", "Why?")
  firm.mark_left("Cy")
  for name in ["Mo", "Fay", "Ann", "Bo", "Cy", "Di", "Ed", "Gus", "Hal"] {
    firm.rename(name, longest(name, 100, shape))
  }

  firm.rename_crew(firm.north, longest("North", 60, shape))
  firm.rename_crew(firm.south, longest("South", 60, shape))
  firm
}

test "each row and dialog on a phone says all that the wide drawing does, and can be read" {
  set_time_limit(120s)
  (shape, width) = (each(Shape.all), each(360, 600))
  play(() => {
    tab = firm_with_longest_names(shape).open_briefing("Fay")
    (notes, count) = (tab.texts(css(".map .note")), tab.count(css(".person-box")))
    labels = List.filled_by(count, i => tab.name_of(css(":nth-child({i + 1} of .person-box)")))
    tab.resize(width, 5000)
    expect_readable_rows(tab)
    expect tab.count(css("[role=treeitem]")) == 8 and count == 8
    for i, label in labels {
      (name, rest) = label.cut_text(": ")
      status = (rest else panic("a box gives a status")).cut(',').0
      tab.click(css(".outline-name", text: name))
      for place in [row_of(name), css("dialog .row")] {
        expect tab.has_text(place, name) and tab.has_text(place, status)
        for mark in ["Has left", "Not counted"] {
          expect tab.has_text(place, mark) == notes[i].contains(mark)
        }
      }

      expect not tab.overflows_horizontally(css("dialog"))
      tab.click("Close")
    }
  })
}

// The tree draws only the rows near the screen, and has to guess the others' heights.
test "scrolling a long outline reaches every row, though their heights differ" {
  set_time_limit(120s)
  play(() => {
    firm = Firm()
    mo = firm.client("Mo")
    for number in 0..100 {
      name = longest("{number}", 5 + number % 20 * 5, :words)
      mo.send(Server.people.invite("{number}@example.com", Profile { name }))
    }

    others = mo.send(Server.people.list()).filter(it => not it.is_me)
    said = Seen.of(firm.details().wording)
    mo.send(Server.tellings.record(firm.briefing, said, Set.of(others.map(it => it.id))))
    tab = firm.open_briefing("Mo")
    tab.resize(360, 800)
    var seen = Set<Text>()
    for _ in 0..20 {
      tab.scroll_by(css("html"), 0.0, 600.0)
      wait(1s)
      seen.extend(tab.texts(css(".outline-name")))
      expect are_apart(tab, css("[role=treeitem]"))
    }

    expect seen.size == others.size + 1
  })
}

test "no screen scrolls sideways on a phone, however long the names are" {
  set_time_limit(120s)
  reader = each("Mo", "Fay", "Bo", "Di", "Gus")
  play(() => {
    firm = firm_with_longest_names(:unbroken)
    briefing = "/briefings/{firm.briefing}"
    tab = firm.open(reader, "/")
    tab.resize(360, 800)
    for address in [
      "/",
      briefing,
      "{briefing}?tab=questions",
      "{briefing}?tab=record",
      "{briefing}/tell",
      "{briefing}/edit",
      "/crews",
      "/crews/{firm.north}",
      "/people",
    ] {
      tab.visit(address)
      expect not tab.overflows_horizontally(css("html"))
    }
  })
}
