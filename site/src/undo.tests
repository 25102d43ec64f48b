// Start over, and its Undo.
import json
import test_tabs { BrowserTab, css, open_tab, wait }
import ./rules/curve { Curve }
import ./rules/places { Place }
import ./saved_text { open_saved, saved_book, saved_practice_curves, sleep_through, store_text }
import ./steps {
  ask_neighbors, at_the_feast, at_the_wedding, curve_of, give_and_close, give_finding,
  interviews_left, kept_newer, open_round_one, open_village, people_asked, reread_debrief,
  round_one_wedding, ticks, untouched, use_control, wedding_fits_as_well,
}

with test_tabs

const council = "Council on Wed 3 March"
const wedding = "Wedding on Sun 7 March"

fn undo(tab: BrowserTab, is_oldest_first: Bool) {
  from_oldest = if is_oldest_first { 1 } else { tab.count(css(".toast", showing: "Undo")) }
  tab.press_in(css(".toast:nth-last-child({from_oldest}) button", text: "Undo"), "enter")
}

fn names_asked(tab: BrowserTab) -> List<Text> { people_asked(tab).map(it => Text(it.cut(',').0)) }

// One fresh start

test "a finding alone ends the invitation to drag, and gives Start over something to clear" {
  invitation = "← Drag until the wave covers the cases"
  tab = open_tab("/")
  expect tab.is_visible(invitation) and tab.is_disabled("Start over")
  give_and_close(tab, [council])
  expect not tab.is_visible(invitation) and not tab.is_disabled("Start over")
  tab.click("Start over")
  expect tab.is_visible(invitation) and tab.is_disabled("Start over")
}

test "the toast after Start over stays clear of the ranking's buttons" {
  tab = open_tab("/")
  tab.resize(each(1024, 1280, 1920), 800)
  tab.click("Wedding, Sun 7 March")
  tab.click("Start over")
  toast = tab.bounding_box(css(".toast"))
  expect toast.x >= 0.0 and toast.x + toast.width <= tab.bounding_box("Start over").x
}

test "undoing a fresh start restores the village that was cleared, and not the open one" {
  tab = open_tab("/")
  expect tab.is_disabled("Start over")
  tab.click("Wedding, Sun 7 March")
  tab.click("Start over")
  expect tab.is_visible(untouched)
  tab.click("Kiln Hill")
  tab.click("Undo")
  expect tab.is_visible(untouched)
  tab.click("Alder Ford")
  expect tab.is_visible(at_the_wedding)
}

test "undoing a fresh start doesn't go back a round" {
  tab = open_round_one()
  tab.click("Start over")
  give_finding(tab, ["None of them"])
  tab.click("Next village")
  tab.click("Undo")
  expect tab.has_text(css(".story"), "Practice round 2.") and tab.is_visible(untouched)
}

test "Undo brings back all 30 interviews, unless someone has been asked since" {
  set_time_limit(120s)
  tab = open_village("Two Bridges")
  ask_neighbors(tab, 29)
  tab.click("Ask Malia Moyo")
  thirty = people_asked(tab)
  expect thirty.size == 30

  tab.click("Start over")
  expect interviews_left(tab) == "30 left"
  tab.click("Undo")
  expect people_asked(tab) == thirty and not tab.is_visible(kept_newer("Two Bridges"))

  tab.click("Start over")
  tab.click("Ask Dalia Lopes")
  tab.click("Undo")
  expect people_asked(tab) == ["Dalia Lopes, ill on Fri 12 March"]
    and tab.is_visible(kept_newer("Two Bridges"))
}

// Work that's been done since

test "undoing a fresh start brings back the curves, but doesn't replace a newer finding" {
  tab = open_round_one()
  tab.click("Harvest feast, Fri 12 March")
  give_and_close(tab, [round_one_wedding])
  tab.click("Start over")
  give_and_close(tab, ["None of them"])
  tab.click("Undo")
  expect tab.is_visible(at_the_feast)
  expect reread_debrief(tab)[0] == "A sound finding"
}

test "an Undo that cleared no interviews brings back the curves, and says that it kept a newer one" {
  tab = open_tab("/")
  tab.click("Wedding, Sun 7 March")
  tab.click("Start over")
  tab.click("Ask Sami Toure")
  tab.click("Undo")
  expect tab.is_visible(at_the_wedding) and tab.is_visible(kept_newer("Alder Ford"))
  expect names_asked(tab) == ["Sami Toure"] and interviews_left(tab) == "29 left"
}

test "Undo keeps a finding and an interview that came after the fresh start" {
  tab = open_tab("/")
  give_and_close(tab, [council])
  tab.press_in("Ask Sami Toure", "enter")
  tab.press_in("Start over", "enter")
  give_and_close(tab, [wedding])
  tab.press_in("Ask Amara Lopes", "enter")
  undo(tab, true)
  expect names_asked(tab) == ["Amara Lopes"] and tab.is_visible(kept_newer("Alder Ford"))
  expect reread_debrief(tab) == ["A sound finding", "Wedding", "Wedding"]
}

// Several fresh starts

test "starting over in a second village leaves the first one's Undo" {
  tab = open_tab("/")
  tab.click("Wedding, Sun 7 March")
  tab.click("Start over")
  tab.click("Kiln Hill")
  tab.click("Naming feast, Sat 6 March")
  tab.click("Start over")
  expect tab.texts(css(".toast"))
    == ["Kiln Hill", "Alder Ford"].map(title => "Your work on {title} was cleared. Undo ×")
  tab.click(css(".toast:last-child button", text: "Undo"))
  expect tab.is_visible(untouched)
  tab.click("Alder Ford")
  expect tab.is_visible(at_the_wedding)
}

test "each of several fresh starts can be undone, in one village or in several" {
  set_time_limit(120s)
  visits = [Place.kiln_hill, Place.all[each(0, 1)], Place.all[each(0, 1, 5)]]
  tab = open_tab("/")
  var cleared = List<(Place, Text)>()
  for i, visited in visits {
    tab.click(visited.title)
    for _ in 0..=i { tab.press_in("Exposure: whole curve", "left") }
    cleared.push((visited, curve_of(tab, "Exposure")))
    tab.press_in("Start over", "enter")
  }

  for (visited, exposure) in reverse cleared {
    tab.press_in(css(".toast:first-child button", text: "Undo"), "enter")
    tab.click(visited.title)
    expect curve_of(tab, "Exposure") == exposure
  }
}

test "two fresh starts that are undone in either order leave the later finding" {
  is_oldest_first = each(true, false)
  tab = open_tab("/")
  for choice in [council, wedding] {
    give_and_close(tab, [choice])
    tab.press_in("Start over", "enter")
  }

  earlier: (List<Text>, Int) = (["The tally points elsewhere", "Council", "Wedding"], 0)
  later: (List<Text>, Int) = (["A sound finding", "Wedding", "Wedding"], 1)
  undo(tab, is_oldest_first)
  expect (reread_debrief(tab), ticks(tab)) == if is_oldest_first { earlier } else { later }
  undo(tab, is_oldest_first)
  expect (reread_debrief(tab), ticks(tab)) == later
  tab.reload()
  expect (reread_debrief(tab), ticks(tab)) == later
}

test "three fresh starts that are undone in either order leave the latest interview" {
  is_oldest_first = each(true, false)
  people: List<Text> = ["Sami Toure", "Amara Lopes", "Asha Costa"]
  tab = open_tab("/")
  for person in people {
    tab.press_in("Ask {person}", "enter")
    tab.press_in("Start over", "enter")
  }

  for i, person in people {
    undo(tab, is_oldest_first)
    expect names_asked(tab) == [if is_oldest_first { person } else { "Asha Costa" }]
    expect interviews_left(tab) == "29 left"
    has_notice = i > 0 and not is_oldest_first
    expect tab.is_visible(kept_newer("Alder Ford")) == has_notice
    if has_notice { tab.press_in(css(".toast:first-child button"), "enter") }
  }
}

test "work that was saved with no count of findings is older than what's done next" {
  is_oldest_first = each(true, false)
  tab = open_saved(
    :alder_ford,
    `{"named":[2],"round":1,"asked":{"people":["Sami Toure"]},"ever_asked":4}`,
  )
  expect reread_debrief(tab)[1] == "Council" and names_asked(tab) == ["Sami Toure"]

  tab.press_in("Start over", "enter")
  give_and_close(tab, [wedding])
  tab.press_in("Ask Amara Lopes", "enter")
  tab.press_in("Start over", "enter")
  for _ in 0..2 { undo(tab, is_oldest_first) }
  expect reread_debrief(tab)[1] == "Wedding" and names_asked(tab) == ["Amara Lopes"]
}

// Other tabs

test "undoing a fresh start doesn't erase the curves that another tab has set since" {
  (one, other) = (open_tab("/"), open_tab("/"))
  one.click("Wedding, Sun 7 March")
  one.click("Start over")

  // A toast stays while the pointer is on it.
  one.hover("Undo")
  one.hide()
  other.type("Incubation from the handbook", "Shigella")
  wait(5m)
  one.show()
  one.click("Undo")
  expect curve_of(other, "Incubation") == "1 day, 2 days, 4 days"
}

type OtherTab = idle | heard | slept_through | in_another_village

test "Undo brings back the finding, and the curves unless another tab has set them since" {
  set_time_limit(120s)
  (other_tab, moves_here_too) = (OtherTab.all[each(0..4)], each(false, true))
  tab = open_round_one()
  give_and_close(tab, [round_one_wedding])
  cleared = saved_practice_curves(tab)
  tab.click("Start over")

  var book = saved_book(tab)
  if other_tab != :idle {
    at = if other_tab == :in_another_village { Place.kiln_hill } else { Place.practice }
    _ = book.apply(at, 1, :move_curves(:incubation(Curve.on(9))))
    store_text(tab, json.encode(book), is_heard: other_tab != :slept_through)
  }

  if moves_here_too { use_control(tab, :exposure) }
  newest = saved_practice_curves(tab)
  tab.click("Undo")
  has_newer_curves = other_tab is :heard | :slept_through
  expect saved_practice_curves(tab) == if has_newer_curves { newest } else { cleared }
  expect tab.is_visible("Another tab has set the curves on Practice since, so they were kept.")
    == has_newer_curves
  expect reread_debrief(tab) == wedding_fits_as_well
}

test "undoing a fresh start in a sleeping tab brings back the finding that it had missed" {
  tab = open_round_one()
  sleep_through(tab, () => give_and_close(tab, [round_one_wedding]))
  tab.click("Start over")
  expect tab.is_visible("Give your finding")
  tab.click("Undo")
  expect reread_debrief(tab) == wedding_fits_as_well
}

test "Undo in a sleeping tab keeps an interview that it had missed" {
  tab = open_village("Two Bridges")
  ask_neighbors(tab, 2)
  tab.click("Start over")
  sleep_through(tab, () => tab.click("Ask Dalia Lopes"))
  tab.click("Undo")
  expect people_asked(tab) == ["Dalia Lopes, ill on Fri 12 March"]
    and tab.is_visible(kept_newer("Two Bridges"))
}
