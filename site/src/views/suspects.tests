import test_tabs { css, open_tab }
import ../steps { open_round_with, open_sparse_round, open_village, set_incubation_to_one_day }

with test_tabs

// The figures in these tests were worked out separately from the page's code.
test "with the right incubation, the wedding fits best" {
  tab = open_tab("/")
  tab.type("Incubation from the handbook", "Campylobacter")
  expect tab.texts(css(".verdict"))
    == ["Wedding fits best, if your incubation and spread are right."]
  expect tab.texts(css(".ranking .name"))
    == ["Wedding", "Tuesday market", "School sports", "Council", "Harvest feast"]
  expect tab.texts(css(".ranking .badge"))
    == ["Best fit", "Poor fit", "Poor fit", "Poor fit", "Explains none"]
  expect tab.texts(css(".misfit")) == [15, 144, 242, 245, 254].map(points => "misfit {points}")
  expect tab.texts(css(".reach"))[..2]
    == ["Sun 7 March · could explain 34 of 37", "Tue 9 March · could explain 12 of 37"]
  expect tab.texts(css(".early")) == [1, 2, 34, 37].map(ill => "{ill} already ill by that day")
  expect tab.texts(css(".similar"))
    == ["Unresolved against Council", "Unresolved against School sports"]
}

test "the ranking follows the incubation curve" {
  tab = open_tab("/")
  expect tab.texts(css(".verdict b")) == ["No gathering fits"]
  tab.type("Incubation from the handbook", "Campylobacter")
  for _ in 0..4 { tab.press_in("Incubation: whole curve", "right") }
  expect tab.texts(css(".verdict b")) == ["Council fits best,"]
}

test "a row tries its gathering as the exposure" {
  tab = open_tab("/")
  tab.click(css(".candidate", showing: "Tue 9 March"))
  expect tab.is_visible("People caught it on Tue 9 March.")
  expect tab.texts(css("[aria-pressed=true] .name")) == ["Tuesday market"]
}

test "two gatherings with similar fits are both unresolved" {
  tab = open_tab("/")
  tab.click("Two Bridges")
  tab.type("Incubation from the handbook", "Cryptosporidium")
  expect tab.texts(css(".verdict"))
    == ["Unresolved. Bridge feast and Saturday market fit about equally well."]
  expect tab.texts(css(".ranking .badge"))[..3] == ["Unresolved", "Unresolved", "Poor fit"]
  expect tab.texts(css(".misfit"))[..2] == ["misfit 12", "misfit 16"]
}

test "a lone suspect isn't called the best when a gathering that explains nobody fits as well" {
  tab = open_sparse_round()
  set_incubation_to_one_day(tab)
  expect tab.texts(css(".ranking .badge"))[..2] == ["Unresolved", "Explains none"]
  expect tab.texts(css(".misfit"))[..2] == ["misfit 30", "misfit 31"]
  rivals = "Wedding, Cattle market, Fish market and Harvest feast"
  expect tab.texts(css(".verdict.several"))
    == ["Unresolved. Naming feast fits about as well as {rivals}."]
  expect tab.texts(css(".similar"))[0] == "Unresolved against {rivals}"
}

test "a close fit that's clearly beaten is less likely, and only a best fit is colored as one" {
  tab = open_sparse_round()
  tab.type("Incubation from the handbook", "Norovirus")
  expect tab.texts(css(".misfit"))[..2] == ["misfit 13", "misfit 30"]
  expect tab.texts(css(".ranking .badge"))[..2] == ["Best fit", "Less likely"]
  expect tab.texts(css(".verdict.one b, .ranking .success"))
    == ["Cattle market fits best,", "Best fit"]
  expect tab.count(css(".verdict.several")) == 0

  tab.type("Incubation from the handbook", "Shigella")
  expect tab.texts(css(".verdict.several b, .ranking .warning"))
    == ["Unresolved.", "Unresolved", "Unresolved"]
  expect tab.count(css(".verdict.one, .ranking .success")) == 0
}

test "each bar is as long as the share of cases that its gathering could explain" {
  tab = open_tab("/")
  tab.type("Incubation from the handbook", "Campylobacter")
  for index, percent in [91, 32, 5, 5, 0] {
    style = tab.attribute(css(".ranking li:nth-child({index + 1}) .bar i"), "style") else ""
    expect style.contains("width: {percent}%")
  }
}

test "a gathering that explains nobody isn't unresolved against others that aren't suspected" {
  tab = open_tab("/")
  tab.click("Kiln Hill")
  tab.type("Incubation from the handbook", "Shigella")
  tab.click("Add a second wave")
  expect tab.texts(css(".ranking .name"))
    == ["Naming feast", "Pottery fair", "Grain market", "Savings club", "Football final"]
  expect tab.texts(css(".misfit")) == [31, 186, 300, 304, 304].map(points => "misfit {points}")
  expect tab.texts(css(".similar")) == []
}

test "two poor fits that each explain some cases still name each other" {
  tab = open_round_with(121, "Shigella")
  for (name, misfit, rival) in [
    ("Harvest feast", 49, "Fish market"), ("Fish market", 50, "Harvest feast"),
  ] {
    row = tab.texts(css(".candidate", showing: "misfit {misfit}"))[0]
    expect row.starts_with(name) and row.contains("could explain 8 of")
    expect row.ends_with("Unresolved against {rival}")
  }
}

test "on a phone, the ranking's sentence is repeated by the chart, and follows the curves" {
  set_time_limit(120s)
  tab = open_village("Two Bridges")
  expect not tab.is_visible(css(".repeated"))
  tab.resize(360, 740)
  for (illness, sentence) in [
    ("Norovirus", "No gathering fits with this incubation and spread."),
    ("Cryptosporidium", "Unresolved. Bridge feast and Saturday market fit about equally well."),
  ] {
    tab.type("Incubation from the handbook", illness)
    expect tab.texts(css(".repeated, .verdict")) == [sentence, sentence]

    // One screen has room for the sentence, the chart and the curve that changes the ranking.
    (words, chart) = (tab.bounding_box(css(".repeated")), tab.bounding_box(css(".chart")))
    lane = tab.bounding_box(css(".lane.incubation"))
    expect words.x >= 0.0 and words.x + words.width <= 360.0
    expect 0.0 <= chart.y - (words.y + words.height) <= 60.0
    expect lane.y + lane.height - words.y <= 740.0
  }
}

test "on a phone, even the longest sentence doesn't move the curves" {
  tab = open_sparse_round()
  tab.resize(360, 740)
  height = tab.bounding_box(css(".repeated")).height
  set_incubation_to_one_day(tab)
  expect tab.has_text(css(".repeated"), "Wedding, Cattle market, Fish market and Harvest feast.")
  expect tab.bounding_box(css(".repeated")).height == height
}
