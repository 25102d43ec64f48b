import test_tabs { BrowserTab, css, open_tab }
import ../steps { curve_of }

with test_tabs

// The day on which a wave leaves the ground, where 0 is 1 March.
fn start_of(tab: BrowserTab, wave: Str) -> Text {
  path = tab.attribute(css("path.{wave}"), "d") else ""
  path[1..].cut(',').0
}

test "the handbook sets the incubation, until the curve is changed by hand" {
  tab = open_tab("/")
  tab.type("Incubation from the handbook", "Shigella")
  expect curve_of(tab, "Incubation") == "1 day, 2 days, 4 days"
  expect tab.value("Incubation from the handbook") == "shigella"
  expect start_of(tab, "first-wave") == "15"

  tab.press_in("Incubation: peak", "right")
  expect tab.is_visible("Symptoms begin 1 to 4 days (usually 3) after exposure.")
  expect tab.value("Incubation from the handbook") == ""
}

test "incubation stays between 1 and 14 days" {
  tab = open_tab("/")
  tab.press_in("Incubation: start", "home")
  tab.press_in("Incubation: end", "end")
  expect curve_of(tab, "Incubation") == "1 day, 5 days, 14 days"
}

test "a second wave can be added, and keeps its settings while it's off" {
  tab = open_tab("/")
  tab.click("Add a second wave")
  tab.press_in("Household gap: start", "right")
  tab.type("Housemates for every 10 first cases", "8")
  expect (start_of(tab, "first-wave"), start_of(tab, "second-wave")) == ("17", "21")

  tab.click("Add a second wave")
  expect tab.count(css("path.second-wave")) == 0
  tab.click("Add a second wave")
  expect tab.is_visible("Housemates fall ill 4 to 8 days (usually 5) later.")
  expect tab.is_visible("8 for every 10 first cases")
}
