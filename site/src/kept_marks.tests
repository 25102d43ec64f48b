// A finding keeps the mark and the figures that it had when it was given.
import test_tabs { css }
import ./saved_text { open_saved, saved_text, sleep_through, store_text, with_fields }
import ./steps {
  Control, ask_neighbors, bridge_feast, change_finding, debrief, give_and_close, give_finding,
  open_round_121, open_round_one, open_round_with, open_village, reread_debrief, round_one_wedding,
  set_exposure, ticks, use_control, wedding_fits_as_well,
}

with test_tabs

// The ways in which a tab can disagree with what's saved.
type Trouble = nothing | asleep | storage_full

// Whatever is done next

test "no change to the curves changes a finding's mark or its misfits" {
  set_time_limit(120s)
  trouble = each(Trouble.nothing, Trouble.asleep, Trouble.storage_full)
  tab = open_round_one()
  without_finding = saved_text(tab)
  tab.set_storage_full(trouble == :storage_full)
  if trouble != :asleep { give_and_close(tab, [round_one_wedding]) }
  for control in Control.all {
    // Only a tab that has seen the finding offers the true curves.
    if trouble == :asleep and control != :truth {
      store_text(tab, without_finding)
      sleep_through(tab, () => give_and_close(tab, [round_one_wedding]))
      expect tab.is_visible("Give your finding")
    }

    curves = tab.texts(css(".curves .hint"))
    use_control(tab, control)
    expect tab.texts(css(".curves .hint")) != curves
    expect reread_debrief(tab) == wedding_fits_as_well
  }
}

test "a finding keeps its mark and misfits once the true curves are shown, and after a reload" {
  tab = open_round_one()
  give_finding(tab, [round_one_wedding])
  tab.click("Show the true curves")
  expect tab.has_text(css(".score"), "Misfit 23,")
  tab.reload()
  tab.click("See what happened")
  expect debrief(tab) == wedding_fits_as_well
  expect ticks(tab) == 1

  // Giving it again weighs it against the curves as they are now, under which nothing fits.
  change_finding(tab, [round_one_wedding])
  expect debrief(tab) == ["The tally points elsewhere", "Wedding", "No gathering"]
}

test "a finding that the ranking didn't support isn't rescued by later curves" {
  tab = open_round_with(1, "E. coli O157")
  expect tab.texts(css(".verdict b")) == ["No gathering fits"]
  give_finding(tab, [round_one_wedding])
  expect debrief(tab) == ["The tally points elsewhere", "Wedding", "No gathering"]
  tab.press("escape")
  tab.click("Add a second wave")
  tab.click("See what happened")
  expect debrief(tab) == ["The tally points elsewhere", "Wedding", "No gathering"]
  expect ticks(tab) == 0
}

test "backing out of a change keeps the finding, its misfits and its tick" {
  tab = open_round_one()
  give_finding(tab, [round_one_wedding])
  tab.click("Show the true curves")
  tab.click("See what happened")
  tab.click("Change my finding")
  tab.click("None of them")
  match each("button", "key", "reload") {
    "button" => tab.click("Keep looking")
    "key" => tab.press("escape")
    else => tab.reload()
  }

  expect ticks(tab) == 1
  tab.click("See what happened")
  expect debrief(tab) == wedding_fits_as_well
}

test "a settled finding keeps its counts through more interviews, an Undo and a reload" {
  set_time_limit(120s)
  tab = open_village("Two Bridges")
  for line in 0..7 { tab.click(css("#ask-{line}")) }
  ask_neighbors(tab, 8)
  row = ".rows tbody tr:nth-child(2) .said"
  said = tab.texts(css(row))
  give_finding(tab, [bridge_feast])
  settled = debrief(tab)
  expect settled[0] == "The interviews settle it"
  expect said[0].starts_with("{settled[3]},") and said[1].starts_with("{settled[4]},")

  tab.press("escape")
  ask_neighbors(tab, 5)
  expect tab.texts(css(row)) != said
  tab.click("Start over")
  ask_neighbors(tab, 1)
  tab.click("Undo")
  tab.reload()
  tab.click("See what happened")
  expect debrief(tab) == settled and ticks(tab) == 1
}

// Going by just the misfits that were saved

test "a finding that was saved without misfits keeps its mark, though its curves fit" {
  tab = open_saved(
    :practice,
    `{"guess":{"exposure":{"first":14,"peak":15,"last":17},`
      + `"incubation":{"first":2,"peak":4,"last":8},"has_spread":true,`
      + `"gap":{"first":3,"peak":5,"last":8},"spread_rate":3},"named":[7],"round":1}`,
  )

  expect tab.texts(css(".verdict b")) == ["Wedding fits best,"]
  tab.click("See what happened")
  expect debrief(tab) == ["The tally points elsewhere", "Wedding", "No gathering"]
  expect ticks(tab) == 0
}

test "naming none keeps its mark if it was saved without misfits, though its curves fit" {
  tab = open_round_121()
  set_exposure(tab, 12, 12, 23)
  store_text(tab, with_fields(saved_text(tab), `{"named":[]}`))
  tab.reload()
  tab.click("See what happened")
  expect debrief(tab) == ["The tally points elsewhere", "No gathering", "Naming feast"]
  expect ticks(tab) == 0
}

test "a saved finding that was too sure or too broad gains the tick only by its saved misfits" {
  set_time_limit(120s)
  (round, named, headline) = each(
    (49, `{"named":[6]}`, "Surer than the tally allows"),
    (41, `{"named":[10,11]}`, "The tally can narrow it down further"),
  )

  tab = open_round_with(round, "E. coli O157", has_spread: true)
  unweighed = with_fields(saved_text(tab), named)
  for (misfits, expected, figures, tick_count) in [
    (`{}`, headline, "", 0),
    (`{"misfits":{"named":28,"truth":21}}`, headline, "28 21", 0),
    (`{"misfits":{"named":27,"truth":21}}`, "The tally can't tell these apart", "27 21", 1),
  ] {
    store_text(tab, with_fields(unweighed, misfits))
    tab.reload()
    tab.click("See what happened")
    expect debrief(tab)[0] == expected and ticks(tab) == tick_count
    expect tab.texts(css("dialog dl + dl dd")).join(" ") == figures
  }
}
