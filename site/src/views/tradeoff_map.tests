import test_tabs { css, open_tab }
import ../steps { open_village }

with test_tabs

test "a square on the diagonal moves both curves, and fits just as well" {
  tab = open_tab("/")
  tab.click("Wedding, Sun 7 March")
  tab.type("Incubation from the handbook", "Campylobacter")
  expect tab.attribute(css(".map .current"), "data-tip") == "Sun 7 March + 3 days: misfit 15"

  // The peak is on the 10th, which can be reached from the 1st to the 8th.
  expect tab.count(css(".map .close")) == 8
  tab.click(css(`[data-tip="Wed 3 March + 7 days: misfit 15"]`))
  expect tab.is_visible("People caught it on Wed 3 March.")
  expect tab.is_visible("Symptoms begin 6 to 10 days (usually 7) after exposure.")
}

test "the true square is where its gathering's line crosses the clinic's row" {
  tab = open_tab("/")
  tab.click("Wedding, Sun 7 March")
  tab.type("Incubation from the handbook", "Campylobacter")
  square = tab.bounding_box(css(".map .current"))
  expect square.overlaps(tab.bounding_box(css(".clinic-row")))
  expect square.overlaps(tab.bounding_boxes(css(".map .gathering"))[1])
}

test "as Kiln Hill opens, the map says why Shigella's row is empty, until that's picked" {
  tab = open_tab("/")
  expect tab.count(css(".empty-row")) == 0
  tab.click("Kiln Hill")
  expect tab.texts(css(".empty-row")) == [
    "The Shigella row is empty, because your incubation curve is too wide to slide there. With its "
      + "peak at 2 days, it would start less than a day after exposure. Drag its start nearer to "
      + "its peak, or pick Shigella from the handbook, under Incubation.",
  ]

  if each(false, true) {
    tab.type("Incubation from the handbook", "Shigella")
  } else {
    tab.press_in("Incubation: start", "right")
  }

  expect tab.count(css(".empty-row")) == 0
}

// The curve opens as 3, 5 and 7 days, and Cryptosporidium's row is at 7.
test "a row that's empty because the curve's tail is too long says so, just while it's empty" {
  set_time_limit(120s)
  tab = open_village("Two Bridges")
  for end in 8..=14 {
    tab.press_in("Incubation: end", "right")
    expect (tab.count(css(`.map [data-tip*="+ 7 days"]`)) == 0) == (end > 12)
    expect tab.count(css(".empty-row")) == if end > 12 { 1 } else { 0 }
  }

  expect tab.has_text(css(".empty-row"), "more than 14 days after exposure. Drag its end nearer")
}
