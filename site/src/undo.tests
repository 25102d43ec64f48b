import test_tabs { BrowserTab, css, open_tab }
import ./saved_text { open_saved }
import ./steps {
  at_the_wedding, give_and_close, interviews_left, kept_newer, people_asked, reread_debrief, ticks,
}

with test_tabs

const council = "Council on Wed 3 March"
const wedding = "Wedding on Sun 7 March"

fn undo(tab: BrowserTab, is_oldest_first: Bool) {
  from_oldest = if is_oldest_first { 1 } else { tab.count(css(".toast", showing: "Undo")) }
  tab.press_in(css(".toast:nth-last-child({from_oldest}) button", text: "Undo"), "enter")
}

test "a finding alone ends the invitation to drag, and gives Start over something to clear" {
  invitation = "← Drag until the wave covers the cases"
  tab = open_tab("/")
  expect tab.is_visible(invitation) and tab.is_disabled("Start over")
  give_and_close(tab, [council])
  expect not tab.is_visible(invitation) and not tab.is_disabled("Start over")
  tab.click("Start over")
  expect tab.is_visible(invitation) and tab.is_disabled("Start over")
}

test "two fresh starts that are undone in either order leave the later finding" {
  is_oldest_first = each(true, false)
  tab = open_tab("/")
  for choice in [council, wedding] {
    give_and_close(tab, [choice])
    tab.press_in("Start over", "enter")
  }

  earlier: (List<Text>, Int) = (["The tally points elsewhere", "Council", "Wedding"], 0)
  later: (List<Text>, Int) = (["A sound finding", "Wedding", "Wedding"], 1)
  undo(tab, is_oldest_first)
  expect (reread_debrief(tab), ticks(tab)) == if is_oldest_first { earlier } else { later }
  undo(tab, is_oldest_first)
  expect (reread_debrief(tab), ticks(tab)) == later
  tab.reload()
  expect (reread_debrief(tab), ticks(tab)) == later
}

fn names_asked(tab: BrowserTab) -> List<Text> { people_asked(tab).map(it => Text(it.cut(',').0)) }

test "three fresh starts that are undone in either order leave the latest interview" {
  is_oldest_first = each(true, false)
  people: List<Text> = ["Sami Toure", "Amara Lopes", "Asha Costa"]
  tab = open_tab("/")
  for person in people {
    tab.press_in("Ask {person}", "enter")
    tab.press_in("Start over", "enter")
  }

  for i, person in people {
    undo(tab, is_oldest_first)
    expect names_asked(tab) == [if is_oldest_first { person } else { "Asha Costa" }]
    expect interviews_left(tab) == "29 left"
    has_notice = i > 0 and not is_oldest_first
    expect tab.is_visible(kept_newer("Alder Ford")) == has_notice
    if has_notice { tab.press_in(css(".toast:first-child button"), "enter") }
  }
}

test "Undo keeps a finding and an interview that came after the fresh start" {
  tab = open_tab("/")
  give_and_close(tab, [council])
  tab.press_in("Ask Sami Toure", "enter")
  tab.press_in("Start over", "enter")
  give_and_close(tab, [wedding])
  tab.press_in("Ask Amara Lopes", "enter")
  undo(tab, true)
  expect names_asked(tab) == ["Amara Lopes"] and tab.is_visible(kept_newer("Alder Ford"))
  expect reread_debrief(tab) == ["A sound finding", "Wedding", "Wedding"]
}

test "an Undo that cleared no interviews brings back the curves, and says that it kept a newer one" {
  tab = open_tab("/")
  tab.click("Wedding, Sun 7 March")
  tab.click("Start over")
  tab.click("Ask Sami Toure")
  tab.click("Undo")
  expect tab.is_visible(at_the_wedding) and tab.is_visible(kept_newer("Alder Ford"))
  expect names_asked(tab) == ["Sami Toure"] and interviews_left(tab) == "29 left"
}

test "work that was saved with no count of findings is older than what's done next" {
  is_oldest_first = each(true, false)
  tab = open_saved(
    :alder_ford,
    `{"named":[2],"round":1,"asked":{"people":["Sami Toure"]},"ever_asked":4}`,
  )
  expect reread_debrief(tab)[1] == "Council" and names_asked(tab) == ["Sami Toure"]

  tab.press_in("Start over", "enter")
  give_and_close(tab, [wedding])
  tab.press_in("Ask Amara Lopes", "enter")
  tab.press_in("Start over", "enter")
  for _ in 0..2 { undo(tab, is_oldest_first) }
  expect reread_debrief(tab)[1] == "Wedding" and names_asked(tab) == ["Amara Lopes"]
}
