import test_tabs { BrowserTab, css, open_tab }

with test_tabs

fn tell(tab: BrowserTab, choices: [Str]) {
  for choice in choices { tab.click(choice) }
  tab.click("Tell them")
}

fn debrief(tab: BrowserTab) -> List<Text> { tab.texts(css("dialog h2, dialog dd")) }

test "a sound finding ticks the village, and leads to the next" {
  tab = open_tab("/")
  tab.click("Give your finding")
  tell(tab, ["Wedding on Sun 7 March"])
  expect debrief(tab) == ["A sound finding", "Wedding", "Wedding"]
  tab.click("Next village")
  expect tab.is_visible("48 reported cases") and tab.is_visible("Give your finding")
  expect tab.count(css(".solved")) == 1
}

test "naming the true source alone is too sure when the tally can't single it out" {
  tab = open_tab("/")
  tab.click("Two Bridges")
  tab.click("Give your finding")
  tell(tab, ["Bridge feast on Sun 7 March"])
  expect debrief(tab)
    == ["Surer than the tally allows", "Bridge feast", "Saturday market and Bridge feast"]
  expect tab.count(css(".solved")) == 0
  tab.click("Change my finding")
  tell(tab, ["Bridge feast on Sun 7 March", "Saturday market on Sat 6 March"])
  expect debrief(tab)[0] == "A sound finding"
}

test "a finding can't be blank, or name both a gathering and none" {
  tab = open_tab("/")
  tab.click("Give your finding")
  tab.click("Wedding on Sun 7 March")
  tab.click("None of them")
  expect not tab.is_checked("Wedding on Sun 7 March")
  tab.click("Council on Wed 3 March")
  expect not tab.is_checked("None of them")
  tab.click("Council on Wed 3 March")
  expect tab.is_disabled("Tell them")
}

test "a form that's left half filled doesn't follow to another village" {
  tab = open_tab("/")
  tab.click("Give your finding")
  tab.click("Wedding on Sun 7 March")
  tab.press("escape")
  tab.click("Two Bridges")
  tab.click("Give your finding")
  expect tab.is_disabled("Tell them")
}

test "the true curves of a lasting source fit, though no gathering does" {
  tab = open_tab("/")
  tab.click("Stony Field")
  tab.click("Give your finding")
  tell(tab, ["None of them"])
  expect debrief(tab) == ["A sound finding", "No gathering", "No gathering"]
  tab.click("Show the true curves")
  expect tab.is_visible("People caught it from 5 to 20 March.")
  expect tab.has_text(css(".score"), "a close fit")
  expect tab.texts(css(".verdict b")) == ["No gathering fits"]
}

test "each practice round starts afresh, and starting over stays in the round" {
  tab = open_tab("/")
  tab.click("Practice")
  tab.type(css("input[type=search]"), "Osei")
  first_tally = tab.texts(css(".days b"))
  tab.click("Give your finding")
  tell(tab, ["None of them"])
  tab.click("Next village")
  expect tab.texts(css(".days b")) != first_tally and tab.is_visible("Give your finding")
  expect tab.value(css("input[type=search]")) == ""
  tab.click("Add a second wave")
  tab.click("Start over")
  expect tab.has_text(css(".story"), "Practice round 2.")
}

const wedding = "Wedding on Mon 8 March"

// Practice round 1 came from a water tank, and its true curves' misfit is 23.
fn open_round_one() -> BrowserTab {
  tab = open_tab("/")
  tab.click("Practice")
  tab.type("Incubation from the handbook", "E. coli O157")
  tab
}

test "a finding that fits as well as the truth isn't told that the tally points elsewhere" {
  tab = open_round_one()
  tab.click("Add a second wave")
  expect tab.texts(css(".verdict b")) == ["Wedding fits best,"]
  tab.click("Give your finding")
  tell(tab, [wedding])
  expect debrief(tab) == ["The tally can't tell these apart", "Wedding", "21", "23"]
  expect tab.has_text(css("dialog"), "It came from a water tank")
  expect tab.has_text(css("dialog"), "the sick and the well where they went and what they drank")
  expect not tab.has_text(css("dialog"), "The tally supports")
  expect tab.count(css(".solved")) == 1
}
