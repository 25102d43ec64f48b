import json
import test_tabs { BrowserTab, css, open_blank_tab, open_tab, role, wait }
import ./rules/theory { Theory }
import ./saved_text {
  open_saved, saved_book, saved_text, sleep_through, store_text, text_for, with_fields,
}
import ./steps {
  ask_neighbors, ask_the_usual_30, at_the_wedding, change_finding, curve_of, give_and_close,
  interviews_left, kept_newer, open_round_one, open_village, people_asked, reread_debrief,
  round_one_wedding, untouched, wedding_fits_as_well,
}

with test_tabs

test "each village keeps its own work, even after a reload" {
  tab = open_tab("/")
  tab.click("Wedding, Sun 7 March")
  tab.click("Kiln Hill")
  tab.reload()
  expect tab.texts(css(".clinic"))
    == ["The clinic suspects Shigella, which takes 1 to 4 days (usually 2) to show."]
  expect tab.is_visible(untouched)
  tab.click("Alder Ford")
  expect tab.is_visible(at_the_wedding)
}

test "the saved text keeps its form, with each field's name and place" {
  tab = open_village("Two Bridges")
  tab.type("Incubation from the handbook", "Cryptosporidium")
  tab.click("Ask Malia Moyo")
  give_and_close(tab, ["Saturday market on Sat 6 March", "Bridge feast on Sun 7 March"])
  tab.click("Start over")
  tab.click("Undo")
  expect saved_text(tab)
    == `{"work":[["two_bridges",{"guess":{"exposure":{"first":14,"peak":15,"last":17},`
      + `"incubation":{"first":2,"peak":7,"last":10},"has_spread":false,`
      + `"gap":{"first":3,"peak":5,"last":8},"spread_rate":3},`
      + `"named":[5,6],"misfits":{"named":12,"truth":12},"round":1,`
      + `"asked":{"people":["Malia Moyo"]},"ever_asked":1,"ever_named":1,"named_at":1,"asked_at":1}]]}`
}

test "saved work that Undo had brought back opens as it was, and its counts carry on" {
  tab = open_saved(
    :two_bridges,
    `{"named":[6],"backing":{"sick_yes":14,"sick_no":0,"well_yes":3,"well_no":11},`
      + `"asked":{"people":["Malia Moyo"]},"ever_asked":31,"ever_named":2,"named_at":1,"asked_at":31}`,
  )

  expect not tab.is_visible(unreadable) and interviews_left(tab) == "29 left"
  expect tab.texts(css("[role=tab]:has(.solved)")) == ["Two Bridges"]
  both = "Saturday market and Bridge feast"
  expect reread_debrief(tab)
    == ["The interviews settle it", "Bridge feast", both, "14 yes, 0 no", "3 yes, 11 no"]

  ask_neighbors(tab, 1)
  expect tab.texts(css("#interview h3")) == ["Paulo Waweru, well"]
  text = saved_text(tab)
  expect text.contains(`"ever_asked":32,"ever_named":2,"named_at":1`)
  expect text.contains(`"backing":{"sick_yes":14,"sick_no":0,"well_yes":3,"well_no":11}`)
  expect not text.contains("asked_at")
}

test "undoing a fresh start restores the village that was cleared, and not the open one" {
  tab = open_tab("/")
  expect tab.is_disabled("Start over")
  tab.click("Wedding, Sun 7 March")
  tab.click("Start over")
  expect tab.is_visible(untouched)
  tab.click("Kiln Hill")
  tab.click("Undo")
  expect tab.is_visible(untouched)
  tab.click("Alder Ford")
  expect tab.is_visible(at_the_wedding)
}

test "starting over in a second village leaves the first one's Undo" {
  tab = open_tab("/")
  tab.click("Wedding, Sun 7 March")
  tab.click("Start over")
  tab.click("Kiln Hill")
  tab.click("Naming feast, Sat 6 March")
  tab.click("Start over")
  expect tab.texts(css(".toast"))
    == ["Kiln Hill", "Alder Ford"].map(title => "Your work on {title} was cleared. Undo ×")
  tab.click(css(".toast:last-child button", text: "Undo"))
  expect tab.is_visible(untouched)
  tab.click("Alder Ford")
  expect tab.is_visible(at_the_wedding)
}

test "each of several fresh starts can be undone, in one village or in several" {
  set_time_limit(120s)
  visits = [Place.kiln_hill, Place.all[each(0, 1)], Place.all[each(0, 1, 5)]]
  tab = open_tab("/")
  var cleared = List<(Place, Text)>()
  for i, visited in visits {
    tab.click(visited.title)
    for _ in 0..=i { tab.press_in("Exposure: whole curve", "left") }
    cleared.push((visited, curve_of(tab, "Exposure")))
    tab.press_in("Start over", "enter")
  }

  for (visited, exposure) in reverse cleared {
    tab.press_in(css(".toast:first-child button", text: "Undo"), "enter")
    tab.click(visited.title)
    expect curve_of(tab, "Exposure") == exposure
  }
}

test "two tabs can work on two villages without losing either" {
  (one, other) = (open_tab("/"), open_tab("/"))
  other.click("Kiln Hill")
  one.click("Wedding, Sun 7 March")
  other.click("Naming feast, Sat 6 March")
  expect one.is_visible(at_the_wedding)
  one.click("Kiln Hill")
  expect one.is_visible("People caught it on Sat 6 March.")
}

test "a saved incubation that breaks the rules is set aside" {
  tab = open_tab("/")
  tab.click("Wedding, Sun 7 March")
  text = saved_text(tab)
  store_text(tab, text.replace(`"incubation":{"first":3`, `"incubation":{"first":0`))
  tab.reload()
  expect tab.is_visible(untouched)
}

const unreadable = "Your saved work couldn't be read, so the villages start afresh."

test "the page says that it couldn't read work that was cut off, until new work is saved" {
  tab = open_tab("/")
  expect not tab.is_visible(unreadable)
  tab.click("Wedding, Sun 7 March")
  text = saved_text(tab)
  store_text(tab, text.first_bytes(text.size / 2))
  tab.reload()
  expect tab.is_visible(unreadable) and tab.is_visible(untouched)

  tab.press_in("Exposure: whole curve", "left")
  tab.reload()
  expect tab.is_visible("People caught it from 14 to 17 March.")
  expect not tab.is_visible(unreadable)
}

test "however saved work is damaged, the page says so and keeps the text" {
  set_time_limit(120s)
  tab = open_round_one()
  give_and_close(tab, [round_one_wedding])
  text = saved_text(tab)
  cut_off = [0, 1, text.size / 3, text.size - 1].map(size => Text(text.first_bytes(size)))
  altered = [
    text.replace(`"practice"`, `"atlantis"`),
    text.replace(`"incubation":{"first":2`, `"incubation":{"first":0`),
    text.replace(`"named":[7]`, `"named":[28]`),
    text.replace(`"round":1`, `"round":"one"`),
    text + text,
    "null",
    "[]",
  ]

  for i, damaged in cut_off + altered {
    store_text(tab, damaged)
    tab.reload()
    expect tab.texts(role(:alert)).has(unreadable)

    // Neither waiting nor looking around saves any work.
    wait(1m)
    tab.click("Alder Ford")
    expect tab.is_visible(unreadable) and saved_text(tab) == damaged

    tab.click("Wedding, Sun 7 March")
    kept_under = if i == 0 { "casebook.unread" } else { "casebook.unread.{i + 1}" }
    expect not tab.is_visible(unreadable) and tab.stored(:local, kept_under) == damaged
    tab.reload()
    expect not tab.is_visible(unreadable) and tab.is_visible(at_the_wedding)
  }
}

test "a field whose name is garbled reads as never saved, and the other fields are kept" {
  tab = open_round_one()
  give_and_close(tab, [round_one_wedding])
  text = saved_text(tab)
  store_text(tab, text.replace(`"named":[7]`, `"nam3d":[7]`))
  tab.reload()
  expect not tab.is_visible(unreadable) and tab.is_visible("Give your finding")
  tab.click("Add a second wave")
  tab.click("Add a second wave")
  expect saved_text(tab) == text.replace(`"named":[7],`, "")
}

test "the notice of damaged work goes when another tab saves, and isn't for the open village" {
  (one, other) = (open_tab("/"), open_tab("/"))
  store_text(one, "damaged")
  one.reload()
  expect one.is_visible(unreadable)
  other.click("Wedding, Sun 7 March")
  expect not one.is_visible(unreadable)
  one.store(:session, "village", "damaged")
  one.reload()
  expect not one.is_visible(unreadable) and one.is_visible(at_the_wedding)
}

test "the curves still move when nothing can be saved" {
  tab = open_blank_tab()
  tab.set_storage_full(true)
  tab.visit("/")
  tab.click("Kiln Hill")
  tab.click("Naming feast, Sat 6 March")
  expect tab.is_visible("People caught it on Sat 6 March.")
}

test "moving a curve in a tab that slept through a finding doesn't erase it" {
  tab = open_round_one()
  sleep_through(tab, () => give_and_close(tab, [round_one_wedding]))
  expect tab.is_visible("Give your finding")
  tab.press_in("Incubation: peak", "right")
  tab.reload()
  expect reread_debrief(tab) == wedding_fits_as_well
}

// The controls that change the curves, and the ways in which a tab can disagree with what's saved.
type Control = exposure | incubation | gap | handbook | rate | spread | pin | ranking | map | truth
type Trouble = nothing | asleep | storage_full

fn use_control(tab: BrowserTab, control: Control) {
  match control {
    :exposure => tab.press_in("Exposure: whole curve", "left")
    :incubation => tab.press_in("Incubation: whole curve", "right")
    :gap => tab.press_in("Household gap: whole curve", "right")
    :handbook => tab.type("Incubation from the handbook", "Shigella")
    :rate => tab.type("Housemates for every 10 first cases", "12")
    :spread => tab.click("Add a second wave")
    :pin => tab.click("Harvest feast, Fri 12 March")
    :ranking => tab.click(css(".ranking li:last-child button"))
    :map => tab.click(css(`[data-tip^="Wed 3 March + 7 days"]`))
    :truth => {
      tab.click("See what happened")
      tab.click("Show the true curves")
    }
  }
}

test "no change to the curves changes a finding's mark or its misfits" {
  set_time_limit(120s)
  trouble = each(Trouble.nothing, Trouble.asleep, Trouble.storage_full)
  tab = open_round_one()
  without_finding = saved_text(tab)
  tab.set_storage_full(trouble == :storage_full)
  if trouble != :asleep { give_and_close(tab, [round_one_wedding]) }
  for control in Control.all {
    // Only a tab that has seen the finding offers the true curves.
    if trouble == :asleep and control != :truth {
      store_text(tab, without_finding)
      sleep_through(tab, () => give_and_close(tab, [round_one_wedding]))
      expect tab.is_visible("Give your finding")
    }

    curves = tab.texts(css(".curves .hint"))
    use_control(tab, control)
    expect tab.texts(css(".curves .hint")) != curves
    expect reread_debrief(tab) == wedding_fits_as_well
  }
}

const at_the_feast = "People caught it on Fri 12 March."

// What can be saved in a tab that has missed something.
type Move = move_curve | give_finding | change_finding | start_over | next_round | ask

fn make_move(tab: BrowserTab, move: Move) {
  match move {
    :move_curve => tab.press_in("Exposure: whole curve", "left")
    :give_finding => give_and_close(tab, [round_one_wedding])
    :change_finding => {
      tab.click("See what happened")
      change_finding(tab, ["None of them"])
      tab.press("escape")
    }
    :start_over => tab.click("Start over")
    :next_round => {
      tab.click("See what happened")
      tab.click("Next village")
    }
    :ask => ask_neighbors(tab, 1)
  }
}

test "a finding that's given in a sleeping tab is weighed by its curves, and keeps the newer ones" {
  tab = open_round_one()
  sleep_through(tab, () => {
    tab.click("Harvest feast, Fri 12 March")
    tab.click("Add a second wave")
  })

  expect tab.texts(css(".verdict b")) == ["Wedding fits best,"]
  give_and_close(tab, [round_one_wedding])
  tab.reload()
  expect reread_debrief(tab) == wedding_fits_as_well
  expect tab.is_visible(at_the_feast) and not tab.is_checked("Add a second wave")
}

test "moving the exposure in a sleeping tab keeps a newer incubation" {
  tab = open_round_one()
  sleep_through(tab, () => tab.type("Incubation from the handbook", "Shigella"))
  tab.click("Harvest feast, Fri 12 March")
  tab.reload()
  expect tab.is_visible(at_the_feast)
  expect curve_of(tab, "Incubation") == "1 day, 2 days, 4 days"
}

fn saved_curves(tab: BrowserTab) -> Theory { saved_book(tab).work_on(:practice).guess }

test "each control in a sleeping tab sets what it's for, and keeps the rest of the newer curves" {
  set_time_limit(120s)
  tab = open_round_one()
  give_and_close(tab, [round_one_wedding])
  stale = saved_text(tab)
  newer = Theory {
    exposure: Curve(20, 22, 25),
    incubation: Curve(9, 10, 12),
    has_spread: false,
    gap: Curve(1, 2, 2),
    spread_rate: 15,
  }

  missed = with_fields(stale, json.fill(`{"guess": ?}`, newer))
  for control in Control.all {
    store_text(tab, stale)
    use_control(tab, control)
    awake = saved_curves(tab)

    store_text(tab, stale)
    store_text(tab, missed, is_heard: false)
    use_control(tab, control)
    expect saved_curves(tab) == match control {
      :exposure | :pin | :ranking => Theory { ..newer, exposure: awake.exposure }
      :incubation | :handbook => Theory { ..newer, incubation: awake.incubation }
      :gap => Theory { ..newer, gap: awake.gap }
      :rate => Theory { ..newer, spread_rate: awake.spread_rate }
      :spread => Theory { ..newer, has_spread: awake.has_spread }
      :map => Theory { ..newer, exposure: awake.exposure, incubation: awake.incubation }
      :truth => awake
    }
  }
}

test "changing a finding in a sleeping tab keeps the newer curves" {
  tab = open_round_one()
  give_and_close(tab, [round_one_wedding])
  sleep_through(tab, () => tab.click("Harvest feast, Fri 12 March"))
  make_move(tab, :change_finding)
  tab.reload()
  expect tab.is_visible(at_the_feast)
  expect reread_debrief(tab)[0] == "A sound finding"
}

test "a tab that slept through a new round catches up, and leaves that round's work alone" {
  set_time_limit(120s)
  move = Move.all[each(0..6)]
  tab = open_round_one()
  if move != :give_finding { give_and_close(tab, [round_one_wedding]) }
  sleep_through(tab, () => {
    if move == :give_finding { give_and_close(tab, [round_one_wedding]) }
    make_move(tab, :next_round)
    make_move(tab, :move_curve)
    give_and_close(tab, ["None of them"])
  })

  newer = saved_text(tab)
  expect tab.has_text(css(".story"), "Practice round 1.")
  make_move(tab, move)
  expect saved_text(tab) == newer
  expect tab.has_text(css(".story"), "Practice round 2.")
  expect tab.is_visible("Practice is now on round 2, so nothing was changed.")
}

test "undoing a fresh start in a sleeping tab brings back the finding that it had missed" {
  tab = open_round_one()
  sleep_through(tab, () => give_and_close(tab, [round_one_wedding]))
  tab.click("Start over")
  expect tab.is_visible("Give your finding")
  tab.click("Undo")
  expect reread_debrief(tab) == wedding_fits_as_well
}

test "undoing a fresh start brings back the curves, but doesn't replace a newer finding" {
  tab = open_round_one()
  tab.click("Harvest feast, Fri 12 March")
  give_and_close(tab, [round_one_wedding])
  tab.click("Start over")
  give_and_close(tab, ["None of them"])
  tab.click("Undo")
  expect tab.is_visible(at_the_feast)
  expect reread_debrief(tab)[0] == "A sound finding"
}

test "undoing a fresh start doesn't erase the curves that another tab has set since" {
  (one, other) = (open_tab("/"), open_tab("/"))
  one.click("Wedding, Sun 7 March")
  one.click("Start over")

  // A toast stays while the pointer is on it.
  one.hover("Undo")
  one.hide()
  other.type("Incubation from the handbook", "Shigella")
  wait(5m)
  one.show()
  one.click("Undo")
  expect curve_of(other, "Incubation") == "1 day, 2 days, 4 days"
}

type OtherTab = idle | heard | slept_through | in_another_village

test "Undo brings back the finding, and the curves unless another tab has set them since" {
  set_time_limit(120s)
  (other_tab, moves_here_too) = (OtherTab.all[each(0..4)], each(false, true))
  tab = open_round_one()
  give_and_close(tab, [round_one_wedding])
  cleared = saved_curves(tab)
  tab.click("Start over")

  var book = saved_book(tab)
  if other_tab != :idle {
    at = if other_tab == :in_another_village { Place.kiln_hill } else { Place.practice }
    _ = book.apply(at, 1, :move_curves(:incubation(Curve.on(9))))
    store_text(tab, json.encode(book), is_heard: other_tab != :slept_through)
  }

  if moves_here_too { use_control(tab, :exposure) }
  newest = saved_curves(tab)
  tab.click("Undo")
  has_newer_curves = other_tab is :heard | :slept_through
  expect saved_curves(tab) == if has_newer_curves { newest } else { cleared }
  expect tab.is_visible("Another tab has set the curves on Practice since, so they were kept.")
    == has_newer_curves
  expect reread_debrief(tab) == wedding_fits_as_well
}

test "undoing a fresh start doesn't go back a round" {
  tab = open_round_one()
  tab.click("Start over")
  give_and_close(tab, ["None of them"])
  make_move(tab, :next_round)
  tab.click("Undo")
  expect tab.has_text(css(".story"), "Practice round 2.") and tab.is_visible(untouched)
}

test "a half-filled form doesn't follow another tab into the next round" {
  tab = open_round_one()
  tab.click("Give your finding")
  tab.click("Wedding on Mon 8 March")
  expect not tab.is_disabled("Tell them")
  store_text(tab, text_for(:practice, `{"round":2}`))
  expect tab.has_text(css(".story"), "Practice round 2.")
  expect tab.is_disabled("Tell them")
}

test "a tab that slept through the 30th interview catches up, and Undo keeps newer interviews" {
  set_time_limit(120s)
  tab = open_village("Two Bridges")
  ask_neighbors(tab, 29)
  sleep_through(tab, () => tab.click("Ask Malia Moyo"))
  expect interviews_left(tab) == "1 left"
  tab.click(each("Ask Rosa Vega", "Ask the next well neighbor"))
  expect tab.is_visible("No interviews are left.") and interviews_left(tab) == "0 left"
  thirty = people_asked(tab)
  expect thirty.size == 30 and thirty[29] == "Malia Moyo, ill on Wed 10 March"

  tab.click("Start over")
  expect interviews_left(tab) == "30 left"
  tab.click("Undo")
  expect people_asked(tab) == thirty and not tab.is_visible(kept_newer("Two Bridges"))

  tab.click("Start over")
  tab.click("Ask Dalia Lopes")
  tab.click("Undo")
  expect people_asked(tab) == ["Dalia Lopes, ill on Fri 12 March"]
    and tab.is_visible(kept_newer("Two Bridges"))
}

test "a sleeping tab asks nobody twice, and goes on to the next neighbor" {
  tab = open_village("Two Bridges")
  sleep_through(tab, () => {
    tab.click("Ask Malia Moyo")
    ask_neighbors(tab, 1)
  })

  tab.click("Ask Malia Moyo")
  expect tab.is_visible("Malia Moyo has already been asked in another tab.")
  expect tab.texts(css("#interview h3")) == ["Malia Moyo, ill on Wed 10 March"]
  expect interviews_left(tab) == "28 left"

  sleep_through(tab, () => ask_neighbors(tab, 1))
  ask_neighbors(tab, 1)
  expect Set.of(people_asked(tab)).size == 4
}

test "Undo in a sleeping tab keeps an interview that it had missed" {
  tab = open_village("Two Bridges")
  ask_neighbors(tab, 2)
  tab.click("Start over")
  sleep_through(tab, () => tab.click("Ask Dalia Lopes"))
  tab.click("Undo")
  expect people_asked(tab) == ["Dalia Lopes, ill on Fri 12 March"]
    and tab.is_visible(kept_newer("Two Bridges"))
}

test "a curve or a finding in a sleeping tab keeps the interviews, and the next round clears them" {
  tab = open_round_one()
  sleep_through(tab, () => ask_neighbors(tab, 2))
  make_move(tab, each(Move.move_curve, Move.give_finding))
  expect interviews_left(tab) == "28 left"
  if tab.is_visible("Give your finding") { give_and_close(tab, ["None of them"]) }
  make_move(tab, :next_round)
  expect interviews_left(tab) == "30 left"
}

test "tabs that take turns share one set of 30 interviews" {
  set_time_limit(120s)
  tabs = [open_village("Kiln Hill"), open_village("Kiln Hill"), open_village("Kiln Hill")]
  for turn in 0..33 {
    tabs[turn % 3].press_in("Ask the next well neighbor", "enter")
  }

  for tab in tabs {
    expect interviews_left(tab) == "0 left" and people_asked(tab) == people_asked(tabs[0])
  }

  expect Set.of(people_asked(tabs[0])).size == 30
}

test "a finding in a sleeping tab goes by the interviews on its screen, and keeps the saved ones" {
  set_time_limit(120s)
  tab = open_village("Two Bridges")
  are_on_screen = each(false, true)
  if are_on_screen {
    ask_the_usual_30(tab)
    sleep_through(tab, () => tab.click("Start over"))
  } else {
    sleep_through(tab, () => ask_the_usual_30(tab))
  }

  give_and_close(tab, ["Bridge feast on Sun 7 March"])
  expect (reread_debrief(tab)[0], interviews_left(tab))
    == if are_on_screen {
      ("The interviews settle it", "30 left")
    } else {
      ("Surer than the tally allows", "0 left")
    }
}
