import test_tabs { BrowserTab, css, open_tab }
import ./saved_text { store_text }
import ./steps { curve_of, lane, x_of }

with test_tabs

const at_first = "Mon 15 March, Tue 16 March, Thu 18 March"

// How far down the lane the knobs and the body of a curve are, in pixels.
const peak_y = 14.0
const body_y = 45.0
const foot_y = 68.0

fn hold_and_move(tab: BrowserTab, from: F64, to: F64, y: F64) {
  tab.point_at(lane, x_of(tab, from), y)
  tab.pointer_down()
  tab.point_at(lane, x_of(tab, to), y)
}

fn drag(tab: BrowserTab, from: F64, to: F64, y: F64) {
  hold_and_move(tab, from, to, y)
  tab.pointer_up()
}

test "dragging the body slides the window, and the expected cases follow" {
  tab = open_tab("/")
  drag(tab, 17.0, 6.0, body_y)
  expect curve_of(tab, "Exposure") == "Thu 4 March, Fri 5 March, Sun 7 March"
  expect (tab.attribute(css("path.first-wave"), "d") else "").starts_with("M6,0 ")
  expect tab.attribute(css(".exposure path"), "d")
    == "M3,0 C3.50,0.00 4.00,1.00 4.50,1.00 C5.33,1.00 6.17,0.00 7.00,0.00"

  // The drag is over, so the curve no longer follows the pointer.
  tab.point_at(lane, x_of(tab, 20.0), body_y)
  expect curve_of(tab, "Exposure") == "Thu 4 March, Fri 5 March, Sun 7 March"
}

test "each knob moves its own part of the curve" {
  tab = open_tab("/")
  drag(tab, 14.5, 9.5, foot_y)
  drag(tab, 18.5, 20.5, foot_y)
  drag(tab, 16.0, 12.0, peak_y)
  expect curve_of(tab, "Exposure") == "Wed 10 March, Fri 12 March, Sat 20 March"
}

test "a click on bare ground brings the peak there" {
  tab = open_tab("/")
  drag(tab, 7.0, 7.0, body_y)
  expect curve_of(tab, "Exposure") == "Sat 6 March, Sun 7 March, Tue 9 March"
}

test "a curve that's dragged off the calendar stops at its edge, and Escape puts it back" {
  tab = open_tab("/")
  hold_and_move(tab, 16.0, 28.8, body_y)
  expect curve_of(tab, "Exposure") == "Thu 25 March, Fri 26 March, Sun 28 March"
  tab.press("escape")
  tab.pointer_up()
  expect curve_of(tab, "Exposure") == at_first
}

test "a second finger doesn't take over a drag, and an interrupted touch is undone" {
  tab = open_tab("/")
  tab.finger_down(lane, x_of(tab, 16.0), body_y)
  tab.finger_move(lane, x_of(tab, 10.0), body_y)
  tab.finger_down(lane, x_of(tab, 25.0), body_y, finger: 2)
  tab.finger_up(finger: 2)
  expect curve_of(tab, "Exposure") == "Tue 9 March, Wed 10 March, Fri 12 March"
  tab.cancel_touch()
  expect curve_of(tab, "Exposure") == at_first
}

test "the keys move each handle" {
  tab = open_tab("/")
  tab.press_in("Exposure: whole curve", "home")
  tab.press("right")
  tab.press_in("Exposure: end", "right")
  tab.press_in("Exposure: peak", "left")
  expect curve_of(tab, "Exposure") == "Tue 2 March, Tue 2 March, Sat 6 March"
}

test "an arrow key with Alt leaves the curve alone" {
  tab = open_tab("/")
  tab.press_in("Exposure: whole curve", "alt+right")
  expect curve_of(tab, "Exposure") == at_first
}

test "a click above a number on the incubation's scale brings the peak to that number" {
  tab = open_tab("/")
  incubation = css(".lane.incubation")
  nine = tab.bounding_box(css(".scale span", text: "9"))
  tab.point_at(incubation, nine.x + nine.width / 2.0 - tab.bounding_box(incubation).x, body_y)
  tab.pointer_down()
  tab.pointer_up()
  expect curve_of(tab, "Incubation") == "7 days, 9 days, 11 days"
}

test "a drag goes on when its first move takes away the notice of damaged work" {
  tab = open_tab("/")
  store_text(tab, "damaged")
  tab.reload()
  expect tab.count(css(".alert")) == 1
  top = tab.bounding_box(lane).y
  hold_and_move(tab, 17.0, 15.0, body_y)
  expect tab.count(css(".alert")) == 0

  // The lane has moved up, and the pointer hasn't.
  tab.point_at(lane, x_of(tab, 6.0), body_y + top - tab.bounding_box(lane).y)
  tab.pointer_up()
  expect curve_of(tab, "Exposure") == "Thu 4 March, Fri 5 March, Sun 7 March"
}
