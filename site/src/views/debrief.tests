// The finding's form, the debrief's account of what happened, and the ways on from it. The marks
// are in marks.tests and kept_marks.tests.
import test_tabs { BrowserTab, css, open_tab }
import ../saved_text { open_saved }
import ../steps {
  ask_the_usual_30, bridge_feast, change_finding, debrief, give_finding, open_round, open_village,
  saturday_market, ticks,
}

with test_tabs

const juice =
  "The juice at the bridge feast was mixed with river water, but this tally could never "
    + "have shown that. With few cases and a long incubation, two days side by side fit alike."

const next_step = "The next step is to ask the sick and the well which one they went to."

fn headline_and_what_happened(tab: BrowserTab) -> List<Text> {
  tab.texts(css("dialog h2, .happened"))
}

// The form

test "a finding can't be blank, or name both a gathering and none" {
  tab = open_tab("/")
  tab.click("Give your finding")
  tab.click("Wedding on Sun 7 March")
  tab.click("None of them")
  expect not tab.is_checked("Wedding on Sun 7 March")
  tab.click("Council on Wed 3 March")
  expect not tab.is_checked("None of them")
  tab.click("Council on Wed 3 March")
  expect tab.is_disabled("Tell them")
}

test "a form that's left half filled doesn't follow to another village" {
  tab = open_tab("/")
  tab.click("Give your finding")
  tab.click("Wedding on Sun 7 March")
  tab.press("escape")
  tab.click("Two Bridges")
  tab.click("Give your finding")
  expect tab.is_disabled("Tell them")
}

// What happened

test "a practice round's debrief says where it began, and whether it spread at home" {
  (round, happened) = each(
    (1, "It came from a water tank that stayed dirty for two weeks, and didn't spread"),
    (3, "It began with food at the wedding, and didn't spread"),
    (10, "It began with food at the wedding, and then spread"),
  )

  tab = open_round(round)
  give_finding(tab, ["None of them"])
  expect tab.texts(css(".happened")) == ["{happened} within households."]
}

test "Two Bridges' debrief says to ask the sick and the well, unless the interviews settle it" {
  set_time_limit(120s)
  tab = open_village("Two Bridges")
  ask_the_usual_30(tab)
  give_finding(tab, [bridge_feast])
  expect headline_and_what_happened(tab) == ["The interviews settle it", juice]
  expect not tab.texts(css("dialog")).join(" ").lower_ascii().contains("ask")

  in_full = "{juice} {next_step}"
  change_finding(tab, [saturday_market, bridge_feast])
  expect headline_and_what_happened(tab) == ["A sound finding", in_full]
  change_finding(tab, [saturday_market])
  expect headline_and_what_happened(tab) == ["Surer than the tally allows", in_full]
  change_finding(tab, [saturday_market, bridge_feast, "Council on Thu 18 March"])
  expect headline_and_what_happened(tab) == ["The tally can narrow it down further", in_full]
  change_finding(tab, ["None of them"])
  expect headline_and_what_happened(tab) == ["The tally points elsewhere", in_full]
}

test "Two Bridges' debrief keeps its next step when the tally can't tell" {
  tab = open_saved(:two_bridges, `{"named":[5],"misfits":{"named":20,"truth":20}}`)
  tab.click("See what happened")
  expect headline_and_what_happened(tab)
    == ["The tally can't tell these apart", "{juice} {next_step}"]
}

// The ways on

test "the true curves of a lasting source fit, though no gathering does" {
  tab = open_village("Stony Field")
  give_finding(tab, ["None of them"])
  expect debrief(tab) == ["A sound finding", "No gathering", "No gathering"]
  tab.click("Show the true curves")
  expect tab.is_visible("People caught it from 5 to 20 March.")
  expect tab.has_text(css(".score"), "a close fit")
  expect tab.texts(css(".verdict b")) == ["No gathering fits"]
}

test "a sound finding ticks the village, and leads to the next" {
  tab = open_tab("/")
  give_finding(tab, ["Wedding on Sun 7 March"])
  expect debrief(tab) == ["A sound finding", "Wedding", "Wedding"]
  tab.click("Next village")
  expect tab.is_visible("48 reported cases") and tab.is_visible("Give your finding")
  expect ticks(tab) == 1
}

test "each practice round starts afresh, and starting over stays in the round" {
  tab = open_village("Practice")
  tab.type(css("input[type=search]"), "Osei")
  first_tally = tab.texts(css(".days b"))
  give_finding(tab, ["None of them"])
  tab.click("Next village")
  expect tab.texts(css(".days b")) != first_tally and tab.is_visible("Give your finding")
  expect tab.value(css("input[type=search]")) == ""
  tab.click("Add a second wave")
  tab.click("Start over")
  expect tab.has_text(css(".story"), "Practice round 2.")
}
