import test_tabs { BrowserTab, css, open_tab }
import ./steps { give_and_close, give_finding, open_round, open_village }

with test_tabs

// A box may be a fraction of a pixel over the edge.
fn is_in_view(tab: BrowserTab, selector: Str, height: Int) -> Bool {
  tab.bounding_boxes(css(selector))
    .all(box => box.y > -1.0 and box.y + box.height < F64(height + 1))
}

test "on a phone, Show the true curves goes to the chart, and Next village to the story" {
  tab = open_tab("/")
  tab.resize(390, 800)
  give_finding(tab, ["Wedding on Sun 7 March"])
  tab.click("Show the true curves")
  expect is_in_view(tab, ".days i, path.first-wave", 800)

  tab.click("See what happened")
  tab.click("Next village")
  expect tab.has_text(css(".story"), "Kiln Hill") and is_in_view(tab, ".story", 800)
}

test "on a phone, Next village goes to the next round's story" {
  tab = open_round(20)
  tab.resize(390, 800)
  give_finding(tab, ["None of them"])
  tab.click("Next village")
  expect tab.has_text(css(".story"), "Practice round 21.") and is_in_view(tab, ".story", 800)
}

fn top_of_page(tab: BrowserTab) -> F64 { tab.bounding_box(css("main")).y }

// The page is scrolled as far down as it goes with the debrief's button still showing.
fn open_debrief(tab: BrowserTab) {
  tab.focus("See what happened")
  tab.scroll_by("See what happened", 0.0, tab.bounding_box("See what happened").y - 10.0)
  tab.press("enter")
}

test "at any size, each way out of a debrief leaves the page where it should" {
  set_time_limit(120s)
  (width, height) = each((320, 480), (390, 800), (800, 360), (1024, 600), (1920, 1080))
  tab = open_village("Stony Field")
  tab.resize(width, height)
  give_and_close(tab, ["None of them"])

  for way_out in ["escape", "outside", "back out"] {
    open_debrief(tab)
    before = top_of_page(tab)
    match way_out {
      "escape" => tab.press("escape")
      "outside" => {
        tab.point_at(css("dialog"), -5.0, 20.0)
        tab.pointer_down()
        tab.pointer_up()
      }
      else => {
        tab.click("Change my finding")
        tab.click("Keep looking")
      }
    }

    expect tab.count(css("dialog")) == 0 and before < 0.0 and top_of_page(tab) == before
  }

  // The second time, the true curves are there already.
  for _ in 0..2 {
    open_debrief(tab)
    tab.click("Show the true curves")
    expect is_in_view(tab, ".chart", height)
  }

  // The first time opens Practice, and the second goes on from one round to the next.
  for round in 1..=2 {
    open_debrief(tab)
    tab.press_in("Next village", "enter")
    expect tab.has_text(css(".story"), "round {round}.") and is_in_view(tab, ".story", height)
    give_and_close(tab, ["None of them"])
  }
}
