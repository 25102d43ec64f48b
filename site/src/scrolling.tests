import test_tabs { BrowserTab, css, open_tab }
import ./steps { give_finding, open_round }

with test_tabs

// A box may be a fraction of a pixel over the edge.
fn is_in_view(tab: BrowserTab, selector: Str, height: Int) -> Bool {
  tab.bounding_boxes(css(selector))
    .all(box => box.y > -1.0 and box.y + box.height < F64(height + 1))
}

test "on a phone, Show the true curves goes to the chart, and Next village to the story" {
  tab = open_tab("/")
  tab.resize(390, 800)
  give_finding(tab, ["Wedding on Sun 7 March"])
  tab.click("Show the true curves")
  expect is_in_view(tab, ".days i, path.first-wave", 800)

  tab.click("See what happened")
  tab.click("Next village")
  expect tab.has_text(css(".story"), "Kiln Hill") and is_in_view(tab, ".story", 800)
}

test "on a phone, Next village goes to the next round's story" {
  tab = open_round(20)
  tab.resize(390, 800)
  give_finding(tab, ["None of them"])
  tab.click("Next village")
  expect tab.has_text(css(".story"), "Practice round 21.") and is_in_view(tab, ".story", 800)
}
