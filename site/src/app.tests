import test_tabs { css, open_tab }

with test_tabs

test "the chart has a number for each day, and a block for each person" {
  tab = open_tab("/")
  expect tab.is_visible("37 people fell ill")
  expect tab.texts(css(".days b")).join(" ")
    == "0 0 0 0 0 1 0 0 1 13 13 6 1 0 0 1 1 0 0 0 0 0 0 0 0 0 0 0"
  expect tab.count(css(".days i")) == 37
  expect tab.count(css(".days li:nth-child(12) i")) == 6
}

test "the first guess begins after everyone fell ill, and so explains nobody" {
  tab = open_tab("/")
  expect tab.count(css(".days .unexplained")) == 37

  // Exposure begins on the 15th, and the shortest incubation is three days.
  expect (tab.attribute(css("path.first-wave"), "d") else "").starts_with("M17,0 ")
}
