import test_tabs { css, open_tab }

with test_tabs

test "a square on the diagonal moves both curves, and fits just as well" {
  tab = open_tab("/")
  tab.click("Wedding, Sun 7 March")
  tab.type("Incubation from the handbook", "Campylobacter")
  expect tab.attribute(css(".map .current"), "data-tip") == "Sun 7 March + 3 days: misfit 15"

  // The peak is on the 10th, which can be reached from the 1st to the 8th.
  expect tab.count(css(".map .close")) == 8
  tab.click(css(`[data-tip="Wed 3 March + 7 days: misfit 15"]`))
  expect tab.is_visible("People caught it on Wed 3 March.")
  expect tab.is_visible("Symptoms begin 6 to 10 days (usually 7) after exposure.")
}

test "the true square is where its gathering's line crosses the clinic's row" {
  tab = open_tab("/")
  tab.click("Wedding, Sun 7 March")
  tab.type("Incubation from the handbook", "Campylobacter")
  square = tab.bounding_box(css(".map .current"))
  expect square.overlaps(tab.bounding_box(css(".clinic-row")))
  expect square.overlaps(tab.bounding_boxes(css(".map .gathering"))[1])
}
