import test_tabs { BrowserTab, css, open_tab }
import ../saved_text { open_saved, saved_text, store_text, with_fields }
import ../steps {
  ask_neighbors, ask_the_usual_30, change_finding, debrief, give_finding, open_round,
  open_round_one, open_round_with, open_village, round_one_wedding, set_exposure, ticks,
  wedding_fits_as_well,
}

with test_tabs

test "a sound finding ticks the village, and leads to the next" {
  tab = open_tab("/")
  give_finding(tab, ["Wedding on Sun 7 March"])
  expect debrief(tab) == ["A sound finding", "Wedding", "Wedding"]
  tab.click("Next village")
  expect tab.is_visible("48 reported cases") and tab.is_visible("Give your finding")
  expect ticks(tab) == 1
}

test "naming the true source alone is too sure when the tally can't single it out" {
  tab = open_village("Two Bridges")
  give_finding(tab, ["Bridge feast on Sun 7 March"])
  expect debrief(tab)
    == ["Surer than the tally allows", "Bridge feast", "Saturday market and Bridge feast"]
  expect ticks(tab) == 0
  change_finding(tab, ["Bridge feast on Sun 7 March", "Saturday market on Sat 6 March"])
  expect debrief(tab)[0] == "A sound finding"
}

test "naming an innocent gathering beside the source is too broad, and earns no tick" {
  tab = open_tab("/")
  give_finding(tab, ["Tuesday market on Tue 9 March", "Wedding on Sun 7 March"])
  expect debrief(tab)
    == ["The tally can narrow it down further", "Wedding and Tuesday market", "Wedding"]
  expect ticks(tab) == 0
}

test "a finding can't be blank, or name both a gathering and none" {
  tab = open_tab("/")
  tab.click("Give your finding")
  tab.click("Wedding on Sun 7 March")
  tab.click("None of them")
  expect not tab.is_checked("Wedding on Sun 7 March")
  tab.click("Council on Wed 3 March")
  expect not tab.is_checked("None of them")
  tab.click("Council on Wed 3 March")
  expect tab.is_disabled("Tell them")
}

test "a form that's left half filled doesn't follow to another village" {
  tab = open_tab("/")
  tab.click("Give your finding")
  tab.click("Wedding on Sun 7 March")
  tab.press("escape")
  tab.click("Two Bridges")
  tab.click("Give your finding")
  expect tab.is_disabled("Tell them")
}

test "the true curves of a lasting source fit, though no gathering does" {
  tab = open_village("Stony Field")
  give_finding(tab, ["None of them"])
  expect debrief(tab) == ["A sound finding", "No gathering", "No gathering"]
  tab.click("Show the true curves")
  expect tab.is_visible("People caught it from 5 to 20 March.")
  expect tab.has_text(css(".score"), "a close fit")
  expect tab.texts(css(".verdict b")) == ["No gathering fits"]
}

test "each practice round starts afresh, and starting over stays in the round" {
  tab = open_village("Practice")
  tab.type(css("input[type=search]"), "Osei")
  first_tally = tab.texts(css(".days b"))
  give_finding(tab, ["None of them"])
  tab.click("Next village")
  expect tab.texts(css(".days b")) != first_tally and tab.is_visible("Give your finding")
  expect tab.value(css("input[type=search]")) == ""
  tab.click("Add a second wave")
  tab.click("Start over")
  expect tab.has_text(css(".story"), "Practice round 2.")
}

test "a practice round's debrief says where it began, and whether it spread at home" {
  (round, happened) = each(
    (1, "It came from a water tank that stayed dirty for two weeks, and didn't spread"),
    (3, "It began with food at the wedding, and didn't spread"),
    (10, "It began with food at the wedding, and then spread"),
  )

  tab = open_round(round)
  give_finding(tab, ["None of them"])
  expect tab.texts(css(".happened")) == ["{happened} within households."]
}

test "a finding that fits as well as the truth isn't told that the tally points elsewhere" {
  tab = open_round_one()
  expect tab.texts(css(".verdict b")) == ["Wedding fits best,"]
  give_finding(tab, [round_one_wedding])
  expect debrief(tab) == wedding_fits_as_well
  expect tab.has_text(css("dialog"), "It came from a water tank")
  expect tab.has_text(css("dialog"), "the sick and the well where they went and what they drank")
  expect not tab.has_text(css("dialog"), "The tally supports")
  expect ticks(tab) == 1
}

test "a finding keeps its mark and misfits once the true curves are shown, and after a reload" {
  tab = open_round_one()
  give_finding(tab, [round_one_wedding])
  tab.click("Show the true curves")
  expect tab.has_text(css(".score"), "Misfit 23,")
  tab.reload()
  tab.click("See what happened")
  expect debrief(tab) == wedding_fits_as_well
  expect ticks(tab) == 1

  // Giving it again weighs it against the curves as they are now, under which nothing fits.
  change_finding(tab, [round_one_wedding])
  expect debrief(tab) == ["The tally points elsewhere", "Wedding", "No gathering"]
}

test "backing out of a change keeps the finding, its misfits and its tick" {
  tab = open_round_one()
  give_finding(tab, [round_one_wedding])
  tab.click("Show the true curves")
  tab.click("See what happened")
  tab.click("Change my finding")
  tab.click("None of them")
  match each("button", "key", "reload") {
    "button" => tab.click("Keep looking")
    "key" => tab.press("escape")
    else => tab.reload()
  }

  expect ticks(tab) == 1
  tab.click("See what happened")
  expect debrief(tab) == wedding_fits_as_well
}

test "six points above the truth can't be told apart from it, and seven can" {
  tab = open_round_one()
  tab.press_in("Household gap: whole curve", "right")
  tab.type("Housemates for every 10 first cases", "11")
  give_finding(tab, [round_one_wedding])
  expect tab.texts(css("dialog dt"))
    == ["You named", "Your finding's misfit", "The true curves' misfit"]
  expect debrief(tab) == ["The tally can't tell these apart", "Wedding", "29", "23"]

  tab.press("escape")
  tab.type("Housemates for every 10 first cases", "12")
  tab.click("See what happened")
  change_finding(tab, [round_one_wedding])
  expect debrief(tab) == ["The tally points elsewhere", "Wedding", "No gathering", "30", "23"]
  expect tab.has_text(css("dialog"), "the true curves fit better by more than 6 points")
  expect ticks(tab) == 0
}

test "a finding that the ranking didn't support isn't rescued by later curves" {
  tab = open_round_with(1, "E. coli O157")
  expect tab.texts(css(".verdict b")) == ["No gathering fits"]
  give_finding(tab, [round_one_wedding])
  expect debrief(tab) == ["The tally points elsewhere", "Wedding", "No gathering"]
  tab.press("escape")
  tab.click("Add a second wave")
  tab.click("See what happened")
  expect debrief(tab) == ["The tally points elsewhere", "Wedding", "No gathering"]
  expect ticks(tab) == 0
}

test "naming more than the ranking supports is still mistaken, and naming none is still sound" {
  tab = open_round_one()
  give_finding(tab, [round_one_wedding, "Cattle market on Thu 4 March"])
  expect debrief(tab) == ["The tally points elsewhere", "Cattle market and Wedding", "No gathering"]
  change_finding(tab, ["None of them"])
  expect debrief(tab) == ["A sound finding", "No gathering", "No gathering"]
}

test "a good fit with an incubation that isn't the clinic's is still mistaken" {
  tab = open_tab("/")
  tab.type("Incubation from the handbook", "Campylobacter")
  for _ in 0..4 { tab.press_in("Incubation: whole curve", "right") }
  expect tab.texts(css(".verdict b")) == ["Council fits best,"]
  expect tab.texts(css(".ranking .misfit"))[0] == "misfit 15"
  give_finding(tab, ["Council on Wed 3 March"])
  expect debrief(tab) == ["The tally points elsewhere", "Council", "Wedding"]
}

test "with the clinic's incubation, Two Bridges' other marks are given without misfits" {
  tab = open_village("Two Bridges")
  tab.type("Incubation from the handbook", "Cryptosporidium")
  give_finding(tab, ["Bridge feast on Sun 7 March"])
  both = "Saturday market and Bridge feast"
  expect debrief(tab) == ["Surer than the tally allows", "Bridge feast", both]
  change_finding(tab, ["Bridge feast on Sun 7 March", "Saturday market on Sat 6 March"])
  expect debrief(tab) == ["A sound finding", both, both]
}

test "a finding that was saved without misfits keeps its mark, though its curves fit" {
  tab = open_saved(
    :practice,
    `{"guess":{"exposure":{"first":14,"peak":15,"last":17},`
      + `"incubation":{"first":2,"peak":4,"last":8},"has_spread":true,`
      + `"gap":{"first":3,"peak":5,"last":8},"spread_rate":3},"named":[7],"round":1}`,
  )

  expect tab.texts(css(".verdict b")) == ["Wedding fits best,"]
  tab.click("See what happened")
  expect debrief(tab) == ["The tally points elsewhere", "Wedding", "No gathering"]
  expect ticks(tab) == 0
}

// Round 121 came from a gathering and then spread at home, so with no spread, no gathering fits.
fn open_round_121() -> BrowserTab {
  tab = open_round_with(121, "Shigella")
  expect tab.texts(css(".verdict b")) == ["No gathering fits"]
  tab
}

test "naming none earns the tick if a lasting source fits as well as the truth, and keeps it" {
  tab = open_round_121()
  set_exposure(tab, 12, 12, 23)
  give_finding(tab, ["None of them"])
  expect debrief(tab) == ["The tally can't tell these apart", "No gathering", "16", "16"]
  expect tab.has_text(css("dialog"), "the sick and the well where they went and what they drank")
  expect ticks(tab) == 1

  tab.click("Show the true curves")
  tab.reload()
  tab.click("See what happened")
  expect debrief(tab) == ["The tally can't tell these apart", "No gathering", "16", "16"]
  expect ticks(tab) == 1
}

test "naming none is weighed by the misfit above the chart, up to six points over the truth's" {
  tab = open_round_121()
  set_exposure(tab, 7, 15, 23)
  expect tab.has_text(css(".score"), "Misfit 22,")
  give_finding(tab, ["None of them"])
  expect debrief(tab) == ["The tally can't tell these apart", "No gathering", "22", "16"]

  tab.press("escape")
  tab.press_in("Exposure: start", "left")
  tab.click("See what happened")
  expect debrief(tab) == ["The tally can't tell these apart", "No gathering", "22", "16"]
  change_finding(tab, ["None of them"])
  expect debrief(tab) == ["The tally points elsewhere", "No gathering", "Naming feast", "23", "16"]
  expect ticks(tab) == 0
}

test "naming none in Kiln Hill points elsewhere, and is shown how much better the truth fits" {
  tab = open_village("Kiln Hill")
  tab.type("Incubation from the handbook", "Shigella")
  set_exposure(tab, 4, 6, 17)
  give_finding(tab, ["None of them"])
  expect debrief(tab) == ["The tally points elsewhere", "No gathering", "Naming feast", "50", "17"]
  expect ticks(tab) == 0
}

test "naming none in Stony Field is sound, and shows no misfits, however the curves fit" {
  tab = open_village("Stony Field")
  tab.type("Incubation from the handbook", each("Cholera", "Norovirus"))
  if each(false, true) { set_exposure(tab, 5, 11, 20) }
  give_finding(tab, ["None of them"])
  expect debrief(tab) == ["A sound finding", "No gathering", "No gathering"]
}

test "naming none keeps its mark if it was saved without misfits, though its curves fit" {
  tab = open_round_121()
  set_exposure(tab, 12, 12, 23)
  store_text(tab, with_fields(saved_text(tab), `{"named":[]}`))
  tab.reload()
  tab.click("See what happened")
  expect debrief(tab) == ["The tally points elsewhere", "No gathering", "Naming feast"]
  expect ticks(tab) == 0
}

const naming_feast = "Naming feast on Sun 7 March"

test "naming the ranking's best fit isn't too sure, unless the truth fits clearly better" {
  tab = open_round_with(49, "E. coli O157", has_spread: true)
  expect tab.texts(css(".verdict b")) == ["Naming feast fits best,"]
  give_finding(tab, [naming_feast])
  expect debrief(tab) == ["The tally can't tell these apart", "Naming feast", "27", "21"]
  expect ticks(tab) == 1

  tab.press("escape")
  tab.type("Housemates for every 10 first cases", "4")
  tab.click("See what happened")
  expect debrief(tab) == ["The tally can't tell these apart", "Naming feast", "27", "21"]
  change_finding(tab, [naming_feast])
  both = "Naming feast and Cattle market"
  expect debrief(tab) == ["Surer than the tally allows", "Naming feast", both, "29", "21"]
  expect tab.has_text(css("dialog"), "the true curves fit better by more than 6 points")
  expect ticks(tab) == 0
}

test "naming both that the ranking leaves unresolved isn't too broad" {
  tab = open_round_with(41, "E. coli O157", has_spread: true)
  give_finding(tab, ["Wedding on Thu 11 March", "Football final on Fri 12 March"])
  expect debrief(tab)
    == ["The tally can't tell these apart", "Wedding and Football final", "23", "17"]
  expect ticks(tab) == 1
  expect tab.texts(css(".candidate:has(.warning) .similar")).sorted()
    == ["Unresolved against Football final", "Unresolved against Wedding"]
}

test "a saved finding that was too sure or too broad gains the tick only by its saved misfits" {
  set_time_limit(120s)
  (round, named, headline) = each(
    (49, `{"named":[6]}`, "Surer than the tally allows"),
    (41, `{"named":[10,11]}`, "The tally can narrow it down further"),
  )

  tab = open_round_with(round, "E. coli O157", has_spread: true)
  unweighed = with_fields(saved_text(tab), named)
  for (misfits, expected, figures, tick_count) in [
    (`{}`, headline, "", 0),
    (`{"misfits":{"named":28,"truth":21}}`, headline, "28 21", 0),
    (`{"misfits":{"named":27,"truth":21}}`, "The tally can't tell these apart", "27 21", 1),
  ] {
    store_text(tab, with_fields(unweighed, misfits))
    tab.reload()
    tab.click("See what happened")
    expect debrief(tab)[0] == expected and ticks(tab) == tick_count
    expect tab.texts(css("dialog dl + dl dd")).join(" ") == figures
  }
}

const bridge_feast = "Bridge feast on Sun 7 March"
const saturday_market = "Saturday market on Sat 6 March"
const both_suspects = "Saturday market and Bridge feast"

test "the interviews settle Two Bridges for the Bridge feast alone, once it's given again" {
  set_time_limit(120s)
  tab = open_village("Two Bridges")
  give_finding(tab, [bridge_feast])
  expect debrief(tab) == ["Surer than the tally allows", "Bridge feast", both_suspects]
  tab.press("escape")
  ask_the_usual_30(tab)
  tab.click("See what happened")
  expect debrief(tab) == ["Surer than the tally allows", "Bridge feast", both_suspects]
  expect ticks(tab) == 0

  change_finding(tab, [bridge_feast])
  expect debrief(tab)
    == ["The interviews settle it", "Bridge feast", both_suspects, "14 yes, 0 no", "3 yes, 11 no"]
  expect ticks(tab) == 1

  change_finding(tab, [saturday_market])
  expect debrief(tab) == ["Surer than the tally allows", "Saturday market", both_suspects]
  expect ticks(tab) == 0
  change_finding(tab, [saturday_market, bridge_feast])
  expect debrief(tab) == ["A sound finding", both_suspects, both_suspects]
}

const juice =
  "The juice at the bridge feast was mixed with river water, but this tally could never "
    + "have shown that. With few cases and a long incubation, two days side by side fit alike."

const next_step = "The next step is to ask the sick and the well which one they went to."

fn headline_and_what_happened(tab: BrowserTab) -> List<Text> {
  tab.texts(css("dialog h2, .happened"))
}

test "Two Bridges' debrief says to ask the sick and the well, unless the interviews settle it" {
  set_time_limit(120s)
  tab = open_village("Two Bridges")
  ask_the_usual_30(tab)
  give_finding(tab, [bridge_feast])
  expect headline_and_what_happened(tab) == ["The interviews settle it", juice]
  expect not tab.texts(css("dialog")).join(" ").lower_ascii().contains("ask")

  in_full = "{juice} {next_step}"
  change_finding(tab, [saturday_market, bridge_feast])
  expect headline_and_what_happened(tab) == ["A sound finding", in_full]
  change_finding(tab, [saturday_market])
  expect headline_and_what_happened(tab) == ["Surer than the tally allows", in_full]
  change_finding(tab, [saturday_market, bridge_feast, "Council on Thu 18 March"])
  expect headline_and_what_happened(tab) == ["The tally can narrow it down further", in_full]
  change_finding(tab, ["None of them"])
  expect headline_and_what_happened(tab) == ["The tally points elsewhere", in_full]
}

test "Two Bridges' debrief keeps its next step when the tally can't tell" {
  tab = open_saved(:two_bridges, `{"named":[5],"misfits":{"named":20,"truth":20}}`)
  tab.click("See what happened")
  expect headline_and_what_happened(tab)
    == ["The tally can't tell these apart", "{juice} {next_step}"]
}

test "a settled finding keeps its counts through more interviews, an Undo and a reload" {
  set_time_limit(120s)
  tab = open_village("Two Bridges")
  for line in 0..7 { tab.click(css("#ask-{line}")) }
  ask_neighbors(tab, 8)
  row = ".rows tbody tr:nth-child(2) .said"
  said = tab.texts(css(row))
  give_finding(tab, [bridge_feast])
  settled = debrief(tab)
  expect settled[0] == "The interviews settle it"
  expect said[0].starts_with("{settled[3]},") and said[1].starts_with("{settled[4]},")

  tab.press("escape")
  ask_neighbors(tab, 5)
  expect tab.texts(css(row)) != said
  tab.click("Start over")
  ask_neighbors(tab, 1)
  tab.click("Undo")
  tab.reload()
  tab.click("See what happened")
  expect debrief(tab) == settled and ticks(tab) == 1
}

test "naming none is still sound in Stony Field, where the interviews point to the water" {
  set_time_limit(120s)
  tab = open_village("Stony Field")
  ask_the_usual_30(tab)
  give_finding(tab, ["None of them"])
  expect debrief(tab) == ["A sound finding", "No gathering", "No gathering"]
}
