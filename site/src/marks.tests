// The mark that the page gives a finding, and the figures that it shows with it.
import test_tabs { css, open_tab }
import ./steps {
  ask_the_usual_30, both_suspects, bridge_feast, change_finding, debrief, give_finding,
  open_round_121, open_round_one, open_round_with, open_village, round_one_wedding, saturday_market,
  set_exposure, ticks, wedding_fits_as_well,
}

with test_tabs

const naming_feast = "Naming feast on Sun 7 March"

// By what the tally supports

test "naming the true source alone is too sure when the tally can't single it out" {
  tab = open_village("Two Bridges")
  give_finding(tab, [bridge_feast])
  expect debrief(tab) == ["Surer than the tally allows", "Bridge feast", both_suspects]
  expect ticks(tab) == 0
  change_finding(tab, [bridge_feast, saturday_market])
  expect debrief(tab)[0] == "A sound finding"
}

test "naming an innocent gathering beside the source is too broad, and earns no tick" {
  tab = open_tab("/")
  give_finding(tab, ["Tuesday market on Tue 9 March", "Wedding on Sun 7 March"])
  expect debrief(tab)
    == ["The tally can narrow it down further", "Wedding and Tuesday market", "Wedding"]
  expect ticks(tab) == 0
}

test "with the clinic's incubation, Two Bridges' other marks are given without misfits" {
  tab = open_village("Two Bridges")
  tab.type("Incubation from the handbook", "Cryptosporidium")
  give_finding(tab, [bridge_feast])
  expect debrief(tab) == ["Surer than the tally allows", "Bridge feast", both_suspects]
  change_finding(tab, [bridge_feast, saturday_market])
  expect debrief(tab) == ["A sound finding", both_suspects, both_suspects]
}

test "naming more than the ranking supports is still mistaken, and naming none is still sound" {
  tab = open_round_one()
  give_finding(tab, [round_one_wedding, "Cattle market on Thu 4 March"])
  expect debrief(tab) == ["The tally points elsewhere", "Cattle market and Wedding", "No gathering"]
  change_finding(tab, ["None of them"])
  expect debrief(tab) == ["A sound finding", "No gathering", "No gathering"]
}

test "a good fit with an incubation that isn't the clinic's is still mistaken" {
  tab = open_tab("/")
  tab.type("Incubation from the handbook", "Campylobacter")
  for _ in 0..4 { tab.press_in("Incubation: whole curve", "right") }
  expect tab.texts(css(".verdict b")) == ["Council fits best,"]
  expect tab.texts(css(".ranking .misfit"))[0] == "misfit 15"
  give_finding(tab, ["Council on Wed 3 March"])
  expect debrief(tab) == ["The tally points elsewhere", "Council", "Wedding"]
}

test "naming none in Stony Field is sound, and shows no misfits, however the curves fit" {
  tab = open_village("Stony Field")
  tab.type("Incubation from the handbook", each("Cholera", "Norovirus"))
  if each(false, true) { set_exposure(tab, 5, 11, 20) }
  give_finding(tab, ["None of them"])
  expect debrief(tab) == ["A sound finding", "No gathering", "No gathering"]
}

// When the tally can't tell, and gatherings are named

test "a finding that fits as well as the truth isn't told that the tally points elsewhere" {
  tab = open_round_one()
  expect tab.texts(css(".verdict b")) == ["Wedding fits best,"]
  give_finding(tab, [round_one_wedding])
  expect debrief(tab) == wedding_fits_as_well
  expect tab.has_text(css("dialog"), "It came from a water tank")
  expect tab.has_text(css("dialog"), "the sick and the well where they went and what they drank")
  expect not tab.has_text(css("dialog"), "The tally supports")
  expect ticks(tab) == 1
}

test "six points above the truth can't be told apart from it, and seven can" {
  tab = open_round_one()
  tab.press_in("Household gap: whole curve", "right")
  tab.type("Housemates for every 10 first cases", "11")
  give_finding(tab, [round_one_wedding])
  expect tab.texts(css("dialog dt"))
    == ["You named", "Your finding's misfit", "The true curves' misfit"]
  expect debrief(tab) == ["The tally can't tell these apart", "Wedding", "29", "23"]

  tab.press("escape")
  tab.type("Housemates for every 10 first cases", "12")
  tab.click("See what happened")
  change_finding(tab, [round_one_wedding])
  expect debrief(tab) == ["The tally points elsewhere", "Wedding", "No gathering", "30", "23"]
  expect tab.has_text(css("dialog"), "the true curves fit better by more than 6 points")
  expect ticks(tab) == 0
}

test "naming the ranking's best fit isn't too sure, unless the truth fits clearly better" {
  tab = open_round_with(49, "E. coli O157", has_spread: true)
  expect tab.texts(css(".verdict b")) == ["Naming feast fits best,"]
  give_finding(tab, [naming_feast])
  expect debrief(tab) == ["The tally can't tell these apart", "Naming feast", "27", "21"]
  expect ticks(tab) == 1

  tab.press("escape")
  tab.type("Housemates for every 10 first cases", "4")
  tab.click("See what happened")
  expect debrief(tab) == ["The tally can't tell these apart", "Naming feast", "27", "21"]
  change_finding(tab, [naming_feast])
  both = "Naming feast and Cattle market"
  expect debrief(tab) == ["Surer than the tally allows", "Naming feast", both, "29", "21"]
  expect tab.has_text(css("dialog"), "the true curves fit better by more than 6 points")
  expect ticks(tab) == 0
}

test "naming both that the ranking leaves unresolved isn't too broad" {
  tab = open_round_with(41, "E. coli O157", has_spread: true)
  give_finding(tab, ["Wedding on Thu 11 March", "Football final on Fri 12 March"])
  expect debrief(tab)
    == ["The tally can't tell these apart", "Wedding and Football final", "23", "17"]
  expect ticks(tab) == 1
  expect tab.texts(css(".candidate:has(.warning) .similar")).sorted()
    == ["Unresolved against Football final", "Unresolved against Wedding"]
}

// When the tally can't tell, and none is named

test "naming none earns the tick if a lasting source fits as well as the truth, and keeps it" {
  tab = open_round_121()
  set_exposure(tab, 12, 12, 23)
  give_finding(tab, ["None of them"])
  expect debrief(tab) == ["The tally can't tell these apart", "No gathering", "16", "16"]
  expect tab.has_text(css("dialog"), "the sick and the well where they went and what they drank")
  expect ticks(tab) == 1

  tab.click("Show the true curves")
  tab.reload()
  tab.click("See what happened")
  expect debrief(tab) == ["The tally can't tell these apart", "No gathering", "16", "16"]
  expect ticks(tab) == 1
}

test "naming none is weighed by the misfit above the chart, up to six points over the truth's" {
  tab = open_round_121()
  set_exposure(tab, 7, 15, 23)
  expect tab.has_text(css(".score"), "Misfit 22,")
  give_finding(tab, ["None of them"])
  expect debrief(tab) == ["The tally can't tell these apart", "No gathering", "22", "16"]

  tab.press("escape")
  tab.press_in("Exposure: start", "left")
  tab.click("See what happened")
  expect debrief(tab) == ["The tally can't tell these apart", "No gathering", "22", "16"]
  change_finding(tab, ["None of them"])
  expect debrief(tab) == ["The tally points elsewhere", "No gathering", "Naming feast", "23", "16"]
  expect ticks(tab) == 0
}

test "naming none in Kiln Hill points elsewhere, and is shown how much better the truth fits" {
  tab = open_village("Kiln Hill")
  tab.type("Incubation from the handbook", "Shigella")
  set_exposure(tab, 4, 6, 17)
  give_finding(tab, ["None of them"])
  expect debrief(tab) == ["The tally points elsewhere", "No gathering", "Naming feast", "50", "17"]
  expect ticks(tab) == 0
}

// By the interviews

test "the interviews settle Two Bridges for the Bridge feast alone, once it's given again" {
  set_time_limit(120s)
  tab = open_village("Two Bridges")
  give_finding(tab, [bridge_feast])
  expect debrief(tab) == ["Surer than the tally allows", "Bridge feast", both_suspects]
  tab.press("escape")
  ask_the_usual_30(tab)
  tab.click("See what happened")
  expect debrief(tab) == ["Surer than the tally allows", "Bridge feast", both_suspects]
  expect ticks(tab) == 0

  change_finding(tab, [bridge_feast])
  expect debrief(tab)
    == ["The interviews settle it", "Bridge feast", both_suspects, "14 yes, 0 no", "3 yes, 11 no"]
  expect ticks(tab) == 1

  change_finding(tab, [saturday_market])
  expect debrief(tab) == ["Surer than the tally allows", "Saturday market", both_suspects]
  expect ticks(tab) == 0
  change_finding(tab, [saturday_market, bridge_feast])
  expect debrief(tab) == ["A sound finding", both_suspects, both_suspects]
}

test "naming none is still sound in Stony Field, where the interviews point to the water" {
  set_time_limit(120s)
  tab = open_village("Stony Field")
  ask_the_usual_30(tab)
  give_finding(tab, ["None of them"])
  expect debrief(tab) == ["A sound finding", "No gathering", "No gathering"]
}
