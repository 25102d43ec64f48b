import test_tabs { BrowserTab, css, open_tab, wait }
import ./steps { give_finding, lane, open_round, open_village, untouched, x_of }

with test_tabs

test "a double click on Show the true curves shows them" {
  tab = open_tab("/")
  tab.resize(1366, 768)
  give_finding(tab, ["Wedding on Sun 7 March"])
  tab.double_click("Show the true curves")
  for _ in 0..2 {
    expect tab.texts(css(".window")) == ["People caught it on Sun 7 March."]
    expect tab.texts(css(".score span")) == ["3 unexplained", "Misfit 15, a close fit"]
    tab.reload()
  }
}

test "a double click on Next village opens the next round, untouched" {
  tab = open_round(20)
  tab.resize(1366, 768)
  give_finding(tab, ["None of them"])
  tab.double_click("Next village")
  expect tab.has_text(css(".story"), "Practice round 21.") and tab.is_visible(untouched)
}

test "a double click on Undo brings the work back as it was" {
  tab = open_village("Kiln Hill")
  tab.resize(1366, 768)
  tab.click("Naming feast, Sat 6 March")
  tab.type("Incubation from the handbook", "Shigella")
  tab.click("Add a second wave")
  button = tab.bounding_box("Start over")
  tab.scroll_by(css(".days"), 0.0, button.y + button.height - 768.0)
  tab.click("Start over")
  tab.double_click("Undo")
  expect tab.texts(css(".spread p b")) == ["3 to 8 days (usually 5)"]
  expect tab.has_text(css(".score"), "Misfit 31,")
  expect tab.texts(css(".verdict b")) == ["Naming feast fits best,"]
}

// At this size the exposure's lane is behind the form's buttons.
fn open_form_over_lane() -> BrowserTab {
  tab = open_village("Stony Field")
  tab.resize(1920, 1080)
  tab.click("Give your finding")
  tab
}

test "a double click on Keep looking leaves the curves alone" {
  tab = open_form_over_lane()
  tab.double_click("Keep looking")
  expect tab.count(css("dialog")) == 0 and tab.is_visible(untouched)
}

test "a separate click or drag where the button was works at once" {
  tab = open_form_over_lane()
  button = tab.bounding_box("Keep looking")
  y = button.y + button.height / 2.0 - tab.bounding_box(lane).y
  if each(false, true) { tab.double_click("Keep looking") } else { tab.click("Keep looking") }
  tab.point_at(lane, x_of(tab, 23.0), y)
  tab.pointer_down()
  is_drag = each(false, true)
  if is_drag { tab.point_at(lane, x_of(tab, 13.0), y) }
  tab.pointer_up()
  expect tab.texts(css(".window b"))
    == [if is_drag { "from 12 to 15 March" } else { "from 22 to 25 March" }]
}

test "a double click on a curve's lane still brings the peak there" {
  tab = open_tab("/")
  tab.click("Give your finding")
  tab.click("Keep looking")
  tab.point_at(lane, x_of(tab, 7.0), 45.0)
  tab.double_click(lane)
  expect tab.is_visible("People caught it from 6 to 9 March.")
}

test "a double click on a toast's button leaves the other toast, and an open form, alone" {
  tab = open_tab("/")
  for gathering in ["Council, Wed 3 March", "Wedding, Sun 7 March"] {
    tab.click(gathering)
    tab.click("Start over")
  }

  forms = each(0, 1)
  if forms == 1 { tab.press_in("Give your finding", "enter") }
  (toast, button) = (each("first", "last"), each("Undo", "×"))
  tab.double_click(css(".toast:{toast}-child button", text: button))
  wait(1s)
  expect tab.count(css(".toast")) == 1 and tab.count(css("dialog")) == forms
}
