// What a phone shows of who told whom.
import test_tabs { BrowserTab, css }
import server/scenarios
import ./firm { Firm }
import ./main { play }

with scenarios, test_tabs

const one_word = "W".repeat(100)

fn row_of(name: Str) -> Text { css("[role=treeitem]", showing: name) }

fn are_apart(tab: BrowserTab, target: Str) -> Bool {
  boxes = tab.bounding_boxes(target)
  every i in 0..boxes.size { boxes[..i].all(earlier => not earlier.overlaps(boxes[i])) }
}

// Every word of every row is drawn inside that row, and clear of the others.
fn expect_readable_rows(tab: BrowserTab) {
  (rows, parts) =
    (css("[role=treeitem]"), "[role=treeitem] :is(.outline-name, .tag, .badge, small)")
  expect are_apart(tab, rows) and are_apart(tab, css(parts))
  for name in tab.texts(css(".outline-name")) {
    row = tab.bounding_box(row_of(name))
    part = tab.bounding_box(css(".outline-name", text: name))
    expect row.y <= part.y and part.y + part.height <= row.y + row.height
  }

  right = tab.bounding_box(css("[role=tree]")).x + tab.bounding_box(css("[role=tree]")).width
  expect tab.bounding_boxes(css(parts)).all(part => part.x + part.width <= right)
  for target in ["html", "[role=tree]", "[role=tree] *"] {
    expect not tab.overflows_horizontally(css(target))
  }
}

test "long names can be read whole on a phone, with their marks, and a leaver is marked" {
  set_time_limit(120s)
  width = each(360, 390)
  play(() => {
    firm = Firm.for_north("Mo>Fay Fay>Ann Ann?Cy Ann?Di Ann?Ed")
    names: List<Text> = [
      "José Antonio Fernández García",
      "María del Carmen Rodríguez López",
      one_word,
    ]
    for i, name in ["Cy", "Di", "Ed"] { firm.rename(name, names[i]) }
    firm.mark_left("Fay")
    tab = firm.open_briefing("Mo")
    tab.resize(width, 2400)
    expect_readable_rows(tab)
    for name in names {
      for words in ["Yet to confirm", "Not counted"] { expect tab.has_text(row_of(name), words) }
    }

    for name in ["Fay", "Ann"] {
      expect tab.has_text(row_of(name), "Has left") == (name == "Fay")
      tab.click(css(".outline-name", text: name))
      expect tab.has_text(css("dialog"), "Has left") == (name == "Fay")
      tab.click("Close")
    }
  })
}
