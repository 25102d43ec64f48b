// Several tabs share the work. A sleeping tab is one that the browser froze, so that it missed what
// another saved. Undo across tabs is in undo.tests.
import json
import test_tabs { BrowserTab, css, open_tab }
import ./rules/curve { Curve }
import ./rules/theory { Theory }
import ./saved_text {
  saved_practice_curves, saved_text, sleep_through, store_text, text_for, with_fields,
}
import ./steps {
  Control, ask_neighbors, ask_the_usual_30, at_the_feast, at_the_wedding, change_finding, curve_of,
  give_and_close, give_finding, interviews_left, open_round_one, open_village, people_asked,
  reread_debrief, round_one_wedding, use_control, wedding_fits_as_well,
}

with test_tabs

// What can be saved in a tab that has missed something.
type Move = move_curve | give_finding | change_finding | start_over | next_round | ask

fn make_move(tab: BrowserTab, move: Move) {
  match move {
    :move_curve => tab.press_in("Exposure: whole curve", "left")
    :give_finding => give_and_close(tab, [round_one_wedding])
    :change_finding => {
      tab.click("See what happened")
      change_finding(tab, ["None of them"])
      tab.press("escape")
    }
    :start_over => tab.click("Start over")
    :next_round => {
      tab.click("See what happened")
      tab.click("Next village")
    }
    :ask => ask_neighbors(tab, 1)
  }
}

// Tabs that are awake

test "two tabs can work on two villages without losing either" {
  (one, other) = (open_tab("/"), open_tab("/"))
  other.click("Kiln Hill")
  one.click("Wedding, Sun 7 March")
  other.click("Naming feast, Sat 6 March")
  expect one.is_visible(at_the_wedding)
  one.click("Kiln Hill")
  expect one.is_visible("People caught it on Sat 6 March.")
}

test "tabs that take turns share one set of 30 interviews" {
  set_time_limit(120s)
  tabs = [open_village("Kiln Hill"), open_village("Kiln Hill"), open_village("Kiln Hill")]
  for turn in 0..33 {
    tabs[turn % 3].press_in("Ask the next well neighbor", "enter")
  }

  for tab in tabs {
    expect interviews_left(tab) == "0 left" and people_asked(tab) == people_asked(tabs[0])
  }

  expect Set.of(people_asked(tabs[0])).size == 30
}

test "a half-filled form doesn't follow another tab into the next round" {
  tab = open_round_one()
  tab.click("Give your finding")
  tab.click("Wedding on Mon 8 March")
  expect not tab.is_disabled("Tell them")
  store_text(tab, text_for(:practice, `{"round":2}`))
  expect tab.has_text(css(".story"), "Practice round 2.")
  expect tab.is_disabled("Tell them")
}

// Curves in a sleeping tab

test "moving the exposure in a sleeping tab keeps a newer incubation" {
  tab = open_round_one()
  sleep_through(tab, () => tab.type("Incubation from the handbook", "Shigella"))
  tab.click("Harvest feast, Fri 12 March")
  tab.reload()
  expect tab.is_visible(at_the_feast)
  expect curve_of(tab, "Incubation") == "1 day, 2 days, 4 days"
}

test "each control in a sleeping tab sets what it's for, and keeps the rest of the newer curves" {
  set_time_limit(120s)
  tab = open_round_one()
  give_and_close(tab, [round_one_wedding])
  stale = saved_text(tab)
  newer = Theory {
    exposure: Curve(20, 22, 25),
    incubation: Curve(9, 10, 12),
    has_spread: false,
    gap: Curve(1, 2, 2),
    spread_rate: 15,
  }

  missed = with_fields(stale, json.fill(`{"guess": ?}`, newer))
  for control in Control.all {
    store_text(tab, stale)
    use_control(tab, control)
    awake = saved_practice_curves(tab)

    store_text(tab, stale)
    store_text(tab, missed, is_heard: false)
    use_control(tab, control)
    expect saved_practice_curves(tab) == match control {
      :exposure | :pin | :ranking => Theory { ..newer, exposure: awake.exposure }
      :incubation | :handbook => Theory { ..newer, incubation: awake.incubation }
      :gap => Theory { ..newer, gap: awake.gap }
      :rate => Theory { ..newer, spread_rate: awake.spread_rate }
      :spread => Theory { ..newer, has_spread: awake.has_spread }
      :map => Theory { ..newer, exposure: awake.exposure, incubation: awake.incubation }
      :truth => awake
    }
  }
}

test "moving a curve in a tab that slept through a finding doesn't erase it" {
  tab = open_round_one()
  sleep_through(tab, () => give_and_close(tab, [round_one_wedding]))
  expect tab.is_visible("Give your finding")
  tab.press_in("Incubation: peak", "right")
  tab.reload()
  expect reread_debrief(tab) == wedding_fits_as_well
}

// Findings in a sleeping tab

test "a finding that's given in a sleeping tab is weighed by its curves, and keeps the newer ones" {
  tab = open_round_one()
  sleep_through(tab, () => {
    tab.click("Harvest feast, Fri 12 March")
    tab.click("Add a second wave")
  })

  expect tab.texts(css(".verdict b")) == ["Wedding fits best,"]
  give_and_close(tab, [round_one_wedding])
  tab.reload()
  expect reread_debrief(tab) == wedding_fits_as_well
  expect tab.is_visible(at_the_feast) and not tab.is_checked("Add a second wave")
}

test "changing a finding in a sleeping tab keeps the newer curves" {
  tab = open_round_one()
  give_and_close(tab, [round_one_wedding])
  sleep_through(tab, () => tab.click("Harvest feast, Fri 12 March"))
  make_move(tab, :change_finding)
  tab.reload()
  expect tab.is_visible(at_the_feast)
  expect reread_debrief(tab)[0] == "A sound finding"
}

test "a finding in a sleeping tab goes by the interviews on its screen, and keeps the saved ones" {
  set_time_limit(120s)
  tab = open_village("Two Bridges")
  are_on_screen = each(false, true)
  if are_on_screen {
    ask_the_usual_30(tab)
    sleep_through(tab, () => tab.click("Start over"))
  } else {
    sleep_through(tab, () => ask_the_usual_30(tab))
  }

  give_and_close(tab, ["Bridge feast on Sun 7 March"])
  expect (reread_debrief(tab)[0], interviews_left(tab))
    == if are_on_screen {
      ("The interviews settle it", "30 left")
    } else {
      ("Surer than the tally allows", "0 left")
    }
}

// Interviews and rounds in a sleeping tab

test "a sleeping tab asks nobody twice, and goes on to the next neighbor" {
  tab = open_village("Two Bridges")
  sleep_through(tab, () => {
    tab.click("Ask Malia Moyo")
    ask_neighbors(tab, 1)
  })

  tab.click("Ask Malia Moyo")
  expect tab.is_visible("Malia Moyo has already been asked in another tab.")
  expect tab.texts(css("#interview h3")) == ["Malia Moyo, ill on Wed 10 March"]
  expect interviews_left(tab) == "28 left"

  sleep_through(tab, () => ask_neighbors(tab, 1))
  ask_neighbors(tab, 1)
  expect Set.of(people_asked(tab)).size == 4
}

test "a tab that slept through the 30th interview catches up" {
  set_time_limit(120s)
  tab = open_village("Two Bridges")
  ask_neighbors(tab, 29)
  sleep_through(tab, () => tab.click("Ask Malia Moyo"))
  expect interviews_left(tab) == "1 left"
  tab.click(each("Ask Rosa Vega", "Ask the next well neighbor"))
  expect tab.is_visible("No interviews are left.") and interviews_left(tab) == "0 left"
  thirty = people_asked(tab)
  expect thirty.size == 30 and thirty[29] == "Malia Moyo, ill on Wed 10 March"
}

test "a curve or a finding in a sleeping tab keeps the interviews, and the next round clears them" {
  tab = open_round_one()
  sleep_through(tab, () => ask_neighbors(tab, 2))
  make_move(tab, each(Move.move_curve, Move.give_finding))
  expect interviews_left(tab) == "28 left"
  if tab.is_visible("Give your finding") { give_and_close(tab, ["None of them"]) }
  make_move(tab, :next_round)
  expect interviews_left(tab) == "30 left"
}

test "a tab that slept through a new round catches up, and leaves that round's work alone" {
  set_time_limit(120s)
  move = Move.all[each(0..6)]
  tab = open_round_one()
  if move != :give_finding { give_and_close(tab, [round_one_wedding]) }
  sleep_through(tab, () => {
    if move == :give_finding { give_and_close(tab, [round_one_wedding]) }
    make_move(tab, :next_round)
    make_move(tab, :move_curve)
    give_and_close(tab, ["None of them"])
  })

  newer = saved_text(tab)
  expect tab.has_text(css(".story"), "Practice round 1.")
  make_move(tab, move)
  expect saved_text(tab) == newer
  expect tab.has_text(css(".story"), "Practice round 2.")
  expect tab.is_visible("Practice is now on round 2, so nothing was changed.")
}
