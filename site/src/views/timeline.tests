import test_tabs { BrowserTab, css, open_tab }
import ../rules/calendar { Gathering }
import ../rules/places { Place }
import ../steps {
  at_the_wedding, open_round, open_sparse_round, set_incubation_to_one_day, untouched,
}

with test_tabs

test "a gathering on the calendar takes the exposure to its day" {
  tab = open_tab("/")
  expect tab.is_visible(untouched)
  tab.click("Wedding, Sun 7 March")
  expect tab.is_visible(at_the_wedding)
  expect tab.texts(css(".pin.exposed")) == ["Wedding"]
}

test "the right theory leaves only the strays unexplained" {
  tab = open_tab("/")
  tab.click("Wedding, Sun 7 March")
  tab.type("Incubation from the handbook", "Campylobacter")
  expect tab.texts(css(".score span")) == ["3 unexplained", "Misfit 15, a close fit"]
  for date in [6, 16, 17] {
    expect tab.count(css(".days li:nth-child({date}) .unexplained")) == 1
  }

  expect tab.name_of(css(".days li:nth-child(10)"))
    == "Wed 10 March: 13 fell ill, 13.3 expected, 0 unexplained"
  expect tab.name_of(css(".days li:nth-child(6)"))
    == "Sat 6 March: 1 fell ill, 0.0 expected, 1 unexplained"
}

test "the limit for a close fit leaves out the missing days, and a fit right at it is close" {
  tab = open_sparse_round()
  set_incubation_to_one_day(tab)
  tab.click("Wedding, Thu 4 March")
  expect tab.texts(css(".score span")) == ["7 unexplained", "Misfit 36, aim for 31 or less"]
  tab.click("Cattle market, Fri 5 March")
  expect tab.texts(css(".score span")) == ["7 unexplained", "Misfit 31, a close fit"]
}

test "a gathering, the exposure and the arrow line up with the tally's days" {
  tab = open_tab("/")
  expect tab.is_visible(css(".invitation"))
  tab.click("Wedding, Sun 7 March")
  expect not tab.is_visible(css(".invitation"))
  expect tab.texts(css(".arrow")) == ["+5 days"]

  middles = tab.bounding_boxes(css(".days li")).map(box => box.x + box.width / 2.0)
  for box in tab.bounding_boxes(css(".pin.exposed, .exposure .peak")) {
    expect (box.x + box.width / 2.0).is_near(middles[6], 1.0)
  }

  arrow = tab.bounding_box(css(".arrow"))
  expect (arrow.x + arrow.width).is_near(middles[11], 1.0)
}

test "the names of gatherings that are two days apart aren't printed over each other" {
  tab = open_round(43)
  tab.resize(360, 740)
  football = tab.bounding_box(css(".pin span", text: "Football final"))
  expect not football.overlaps(tab.bounding_box(css(".pin span", text: "Cattle market")))
}

// The widths include the narrowest at which each of the calendar's layouts is used.
fn expect_a_legible_calendar(tab: BrowserTab, gatherings: [Gathering]) {
  for width in [320, 360, 600, 860, 1024, 1280] {
    tab.resize(width, 800)
    (panel, days) =
      (tab.bounding_box(css(".panel:has(.chart)")), tab.bounding_boxes(css(".days li")))
    (pins, names) = (tab.bounding_boxes(css(".pin")), tab.bounding_boxes(css(".pin span")))
    for i, gathering in gatherings {
      day = days[gathering.day]
      for box in [pins[i], names[i]] {
        expect (box.x + box.width / 2.0).is_near(day.x + day.width / 2.0, 1.0)
        expect panel.x <= box.x and box.x + box.width <= panel.x + panel.width
        expect not (pins[..i] + names[..i]).any(other => box.overlaps(other))
      }
    }
  }
}

test "each village's gatherings are under their days and clear of each other, at any width" {
  set_time_limit(120s)
  tab = open_tab("/")
  for place in Place.all {
    tab.click(place.title)
    expect_a_legible_calendar(tab, place.village().gatherings)
  }
}

// These have from two to five gatherings on days in a row.
test "a crowded round's gatherings are under their days and clear of each other, at any width" {
  set_time_limit(120s)
  round = each(4, 24, 27, 43)
  expect_a_legible_calendar(open_round(round), Place.practice.village(round: round).gatherings)
}

// This is about the width of a space, at the size that a phone draws the counts.
const least_gap = 3.0

test "Alder Ford's two counts of 13 don't run together on a phone" {
  tab = open_tab("/")
  tab.resize(each(360, 390), 740)
  expect tab.texts(css(".days b"))[9..11] == ["13", "13"]
  counts = tab.bounding_boxes(css(".days b"))
  expect counts[10].x - (counts[9].x + counts[9].width) >= least_gap
}

// Each count leaves half of the gap on either side of its own day, so no two can run together,
// whatever their heights.
fn expect_legible_counts(tab: BrowserTab) {
  for width in [360, 375, 390, 430, 480, 500, 530, 600, 1024, 1280] {
    tab.resize(width, 800)
    days = tab.bounding_boxes(css(".days li"))
    for i, count in tab.bounding_boxes(css(".days b")) {
      expect (count.x + count.width / 2.0).is_near(days[i].x + days[i].width / 2.0, 0.5)
      expect count.width + least_gap <= days[i].width
    }
  }
}

test "each village's counts are over their own days and clear of the next, at any width" {
  set_time_limit(120s)
  tab = open_tab("/")
  for place in Place.all {
    tab.click(place.title)
    expect_legible_counts(tab)
  }
}

// These have 19 beside 10, 10 beside 10, and 11, 10 and 10 in a row.
test "a steep round's counts are over their own days and clear of the next, at any width" {
  set_time_limit(120s)
  expect_legible_counts(open_round(each(2, 57, 2814)))
}

test "all of the arrow's label shows on a phone, with the exposure at the calendar's right end" {
  tab = open_tab("/")
  tab.resize(each(360, 390), 740)
  tab.press_in("Exposure: whole curve", "end")
  expect tab.is_visible("People caught it from 25 to 28 March.")
  (panel, label) = (
    tab.bounding_box(css(".panel:has(.chart)")),
    tab.bounding_box(css(".arrow span", text: "+5 days")),
  )
  expect label.x + label.width <= panel.x + panel.width
}

test "the arrow's label is inside the calendar and clear of the peak's dot, wherever that is" {
  set_time_limit(120s)
  tab = open_tab("/")
  tab.resize(each(360, 600, 1280), 800)
  set_incubation_to_one_day(tab)
  tab.press_in("Exposure: start", "end")
  lane = tab.bounding_box(css(".exposure-row"))
  var incubation = 1
  for days in [1, 5, 14] {
    for _ in incubation..days { tab.press_in("Incubation: whole curve", "right") }
    incubation = days
    tab.press_in("Exposure: whole curve", "home")
    for day in 0..day_count {
      label = tab.bounding_box(css(".arrow span", text: "+{days.with_noun("day", "days")}"))
      dot = lane.x + lane.width * percent_across(day) / 100.0
      expect lane.x <= label.x and label.x + label.width <= lane.x + lane.width + 0.5
      expect label.x >= dot + 8.0 or label.x + label.width <= dot - 8.0
      tab.press("right")
    }
  }
}

test "the dates run from Monday 1 to Sunday 28" {
  dates = open_tab("/").texts(css(".dates span")).map(text => text.replace(" ", ""))
  expect (dates.size, dates[0], dates[4], dates[27]) == (28, "1M", "5F", "28S")
}
