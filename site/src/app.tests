import test_tabs { css, open_tab, role, wait }
import ./steps { debrief, give_finding }

with test_tabs

// This is README.md's example.
test "Alder Ford can be worked from start to finding" {
  tab = open_tab("/")
  tab.type("Incubation from the handbook", "Campylobacter")
  tab.click("Wedding, Sun 7 March")
  expect tab.texts(css(".score span")) == ["3 unexplained", "Misfit 15, a close fit"]
  expect tab.texts(css(".verdict b")) == ["Wedding fits best,"]
  give_finding(tab, ["Wedding on Sun 7 March"])
  expect debrief(tab) == ["A sound finding", "Wedding", "Wedding"]
}

test "the legend names the expected wave, or with household spread, each wave and both" {
  tab = open_tab("/")
  blocks: List<Text> = ["Explained", "Unexplained", "Not counted"]
  expect tab.texts(css(".legend li")) == blocks + ["Expected"]
  tab.click("Add a second wave")
  expect tab.texts(css(".legend li")) == blocks + ["First wave", "At home", "Both"]
}

test "the chart has a number for each day, and a block for each person" {
  tab = open_tab("/")
  expect tab.is_visible("37 reported cases")
  expect tab.texts(css(".days b")).join(" ")
    == "0 0 0 0 0 1 0 0 1 13 13 6 1 0 0 1 1 0 0 0 0 0 0 0 0 0 0 0"
  expect tab.count(css(".days i")) == 37
  expect tab.count(css(".days li:nth-child(12) i")) == 6
}

test "the first guess begins after everyone fell ill, and so explains nobody" {
  tab = open_tab("/")
  expect tab.count(css(".days .unexplained")) == 37

  // Exposure begins on the 15th, and the shortest incubation is three days.
  expect (tab.attribute(css("path.first-wave"), "d") else "").starts_with("M17,0 ")
}

test "a missing day looks and reads differently from a day with no cases" {
  tab = open_tab("/")
  tab.click("Reed Crossing")
  tab.click("Cattle market, Tue 9 March")
  tab.type("Incubation from the handbook", "E. coli O157")
  expect tab.texts(css(".days b"))[9..16] == ["0", "1", "5", "?", "?", "7", "5"]
  expect tab.count(css(".days .missing")) == 3
  expect tab.name_of(css(".days li:nth-child(10)")) == "Wed 10 March: nobody fell ill, 0.0 expected"
  expect tab.name_of(css(".days li:nth-child(13)")) == "Sat 13 March: not counted, 11.1 expected"
}

test "the keys can bring up a day's expected cases" {
  tab = open_tab("/")
  tab.click("Wedding, Sun 7 March")
  tab.type("Incubation from the handbook", "Campylobacter")
  tab.press_in("Council, Wed 3 March", "shift+tab")
  for _ in 0..9 { tab.press("right") }
  wait(1s)
  expect tab.texts(role(:tooltip)) == ["Wed 10 March: 13 fell ill, 13.3 expected, 0 unexplained"]
}

test "the keys stop at the chart's ends, and only move along it, without Alt" {
  tab = open_tab("/")
  (first, last) = (css(".days li:first-child"), css(".days li:last-child"))
  tab.focus(first)
  expect tab.name_of(first).starts_with("Mon 1 March")
  expect tab.name_of(last).starts_with("Sun 28 March")
  for (key, day) in [
    ("left", first), ("down", first), ("alt+right", first),
    ("end", last), ("right", last), ("home", first),
  ] {
    tab.press(key)
    expect tab.is_focused(day)
  }
}

// The map is left out, since sliding the curves gives each square's misfit.
test "Tab and the right arrow reach every tooltip that the pointer does" {
  set_time_limit(120s)
  tab = open_tab("/")
  tab.click("Reed Crossing")
  tab.click("Add a second wave")
  tab.focus("Search")
  var shown = Set<Text>()
  loop {
    tab.press("tab")
    if tab.is_focused("Search") { break }
    while tab.count(css("[data-tip]:focus")) == 1 {
      wait(1s)
      tip = tab.attribute(css(":focus"), "data-tip") else ""
      if shown.has(tip) { break }
      expect tab.texts(role(:tooltip)) == [tip]
      shown.add(tip)
      tab.press("right")
    }
  }

  expect shown.size == tab.count(css("[data-tip]")) - tab.count(css(".map [data-tip]"))
}

test "household spread explains Kiln Hill's second wave, and each wave is drawn at its height" {
  tab = open_tab("/")
  tab.click("Kiln Hill")
  tab.click("Naming feast, Sat 6 March")
  tab.type("Incubation from the handbook", "Shigella")
  expect tab.count(css(".days .unexplained")) == 22

  tab.click("Add a second wave")
  tab.press_in("Household gap: whole curve", "right")
  tab.type("Housemates for every 10 first cases", "7")
  expect tab.texts(css(".score span")) == ["2 unexplained", "Misfit 17, a close fit"]
  for (wave, point) in [
    ("first-wave", " 8.50,8.46 "), ("second-wave", " 13.50,4.99 "),
    ("both-waves", " 8.50,8.46 "), ("both-waves", " 13.50,4.99 "),
  ] {
    expect (tab.attribute(css("path.{wave}"), "d") else "").contains(point)
  }
}

test "the blocks and the wave are drawn to the same scale" {
  tab = open_tab("/")
  tab.click("Wedding, Sun 7 March")
  tab.type("Incubation from the handbook", "Campylobacter")
  (block, wave) = (tab.bounding_boxes(css(".days i"))[0], tab.bounding_box(css("path.first-wave")))
  expect (wave.height / block.height).is_near(13.27, 0.05)
  expect (wave.y + wave.height).is_near(block.y + block.height, 1.0)
}

test "every village fits a phone" {
  tab = open_tab("/")
  tab.resize(360, 740)
  for _ in 0..6 {
    tab.click("Add a second wave")
    expect not tab.overflows_horizontally(css("html"))
    tab.press_in(css("[role=tab][aria-selected=true]"), "right")
  }
}

test "nothing goes wrong under random use" {
  set_time_limit(120s)
  open_tab("/").run_random_steps(60)
}
