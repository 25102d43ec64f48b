import test_tabs { BrowserTab, css, open_tab }
import ./steps { give_finding, open_round, open_village }

with test_tabs

const untouched = "People caught it from 15 to 18 March."

test "a double click on Show the true curves shows them" {
  tab = open_tab("/")
  tab.resize(1366, 768)
  give_finding(tab, ["Wedding on Sun 7 March"])
  tab.double_click("Show the true curves")
  for _ in 0..2 {
    expect tab.texts(css(".window")) == ["People caught it on Sun 7 March."]
    expect tab.texts(css(".score span")) == ["3 unexplained", "Misfit 15, a close fit"]
    tab.reload()
  }
}

test "a double click on Next village opens the next round, untouched" {
  tab = open_round(20)
  tab.resize(1366, 768)
  give_finding(tab, ["None of them"])
  tab.double_click("Next village")
  expect tab.has_text(css(".story"), "Practice round 21.") and tab.is_visible(untouched)
}

test "a double click on Undo brings the work back as it was" {
  tab = open_village("Kiln Hill")
  tab.resize(1366, 768)
  tab.click("Naming feast, Sat 6 March")
  tab.type("Incubation from the handbook", "Shigella")
  tab.click("Add a second wave")
  button = tab.bounding_box("Start over")
  tab.scroll_by(css(".days"), 0.0, button.y + button.height - 768.0)
  tab.click("Start over")
  tab.double_click("Undo")
  expect tab.texts(css(".spread p b")) == ["3 to 8 days (usually 5)"]
  expect tab.has_text(css(".score"), "Misfit 31,")
  expect tab.texts(css(".verdict b")) == ["Naming feast fits best,"]
}

test "a double click on Keep looking leaves the curves alone" {
  tab = open_village("Stony Field")
  tab.resize(1920, 1080)
  tab.click("Give your finding")
  tab.double_click("Keep looking")
  expect tab.count(css("dialog")) == 0 and tab.is_visible(untouched)
}
