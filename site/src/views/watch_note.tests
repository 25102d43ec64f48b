import test_tabs { BrowserTab, css }
import ../steps { ask_neighbors, give_and_close, give_finding, open_round, open_village }

with test_tabs

const over = "It can be called over"

// The answer, the latest case's day, the days with no new case, and the days that are needed.
fn note(tab: BrowserTab) -> List<Text> { tab.texts(css(".watch b")) }

test "Kiln Hill can be called over, and the note says why the wait is that long" {
  expect open_village("Kiln Hill").texts(css(".watch :is(h2, .answer, p)")) == [
    "Is it over?",
    over,
    "The latest case fell ill on Wed 17 March. Today, Sun 28 March, makes 11 days in a row with no "
      + "new case, and 8 are needed.",
    "Shigella can take up to 4 days to show. The wait is twice that, in case an illness went "
      + "unnoticed and was passed on.",
  ]
}

test "the note follows the village, and Alder Ford and Stony Field are a day short" {
  tab = open_village("Alder Ford")
  expect note(tab) == ["Keep watching for 1 more day", "Wed 17 March", "11 days", "12"]
  tab.click("Stony Field")
  expect note(tab) == ["Keep watching for 1 more day", "Fri 19 March", "9 days", "10"]
  tab.click("Reed Crossing")
  expect note(tab) == ["Keep watching for 16 more days", "Sun 28 March", "0 days", "16"]
}

test "the curves, an interview and a finding leave Two Bridges' note as it is" {
  set_time_limit(120s)
  tab = open_village("Two Bridges")
  expect note(tab) == ["Keep watching for 14 more days", "Mon 22 March", "6 days", "20"]
  words = tab.texts(css(".watch"))

  tab.type("Incubation from the handbook", "Norovirus")
  expect tab.texts(css(".watch")) == words
  tab.click("Add a second wave")
  expect tab.texts(css(".watch")) == words
  ask_neighbors(tab, 1)
  expect tab.texts(css(".watch")) == words
  give_and_close(tab, ["Bridge feast on Sun 7 March"])
  expect tab.texts(css(".watch")) == words
  tab.click("See what happened")
  tab.click("Show the true curves")
  expect tab.texts(css(".watch")) == words
}

test "a case today leaves the whole wait to come" {
  expect note(open_round(1)) == ["Keep watching for 16 more days", "Sun 28 March", "0 days", "16"]
}

test "just as many days as are needed is enough" {
  expect note(open_round(21)) == [over, "Wed 24 March", "4 days", "4"]
}

test "one day with no new case is 1 day" {
  expect note(open_round(23)) == ["Keep watching for 9 more days", "Sat 27 March", "1 day", "10"]
}

test "the note follows the next practice round" {
  tab = open_round(20)
  expect note(tab)[0] == "Keep watching for 9 more days"
  give_finding(tab, ["None of them"])
  tab.click("Next village")
  expect note(tab) == [over, "Wed 24 March", "4 days", "4"]
}

test "a missing day isn't taken for a day with no new case, and the note names it" {
  tab = open_round(39)
  expect note(tab)[0] == "Keep watching for 1 more day"
  expect tab.texts(css(".watch .figures")) == [
    "The latest case fell ill on Sat 20 March. But nobody was counting on Thu 25 March, so the "
      + "wait started again. Today, Sun 28 March, makes 3 days in a row with no new case, and 4 "
      + "are needed.",
  ]
}

test "it can be called over once the whole wait has passed since a missing day" {
  expect note(open_round(37)) == [over, "Sat 20 March", "4 days", "4"]
}

// Round 43 has a case on Sun 14 March whose second report is on the 15th.
test "the latest case is given on the day that the tally counts it" {
  expect note(open_round(43)) == ["Keep watching for 2 more days", "Sun 14 March", "10 days", "12"]
}

fn expect_a_legible_note(tab: BrowserTab) {
  for width in [360, 390, 600, 1024, 1280] {
    tab.resize(width, 740)
    expect not tab.overflows_horizontally(css("html"))
    expect not tab.overflows_horizontally(css(".watch"))
    (panel, chart) = (tab.bounding_box(css(".watch")), tab.bounding_box(css(".panel:has(.chart)")))
    expect panel.x >= 0.0 and panel.x + panel.width <= F64(width)
    expect 0.0 <= chart.y - (panel.y + panel.height) <= 16.0

    parts = tab.bounding_boxes(css(".watch :is(h2, .answer, p)"))
    for i, part in parts {
      expect panel.x <= part.x and part.x + part.width <= panel.x + panel.width
      expect not parts[..i].any(other => part.overlaps(other))
    }
  }
}

// Round 24 has the longest words: Cryptosporidium, a missing day, and 17 more days.
test "all of the note shows, just above the chart, from 360 pixels up" {
  set_time_limit(120s)
  expect_a_legible_note(if each(true, false) { open_village("Kiln Hill") } else { open_round(24) })
}

// Someone who drags the incubation curve on a phone has to see the chart's wave move. This is the
// height in pixels of what belongs between them, which is mainly the calendar and the exposure.
const room_below_the_dates = 365.2

test "on a phone, the note takes no room between the chart and the incubation curve" {
  tab = open_village("Kiln Hill")
  tab.resize(360, 740)
  dates = tab.bounding_box(css(".dates"))
  expect tab.bounding_box(css(".lane.incubation")).y - (dates.y + dates.height)
    <= room_below_the_dates
}

test "on a laptop, the note leaves the curves and the finding's button on the first screen" {
  tab = open_village("Kiln Hill")
  tab.resize(1440, 900)
  for box in [tab.bounding_box(css(".lane.incubation")), tab.bounding_box("Give your finding")] {
    expect box.y + box.height <= 900.0
  }
}
