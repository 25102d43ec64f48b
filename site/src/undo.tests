import test_tabs { BrowserTab, css, open_tab }
import ./steps { give_finding }

with test_tabs

const council = "Council on Wed 3 March"
const wedding = "Wedding on Sun 7 March"

fn give(tab: BrowserTab, choice: Str) {
  give_finding(tab, [choice])
  tab.press("escape")
}

fn undo(tab: BrowserTab, is_oldest_first: Bool) {
  from_oldest = if is_oldest_first { 1 } else { tab.count(css(".toast", showing: "Undo")) }
  tab.press_in(css(".toast:nth-last-child({from_oldest}) button", text: "Undo"), "enter")
}

// The debrief, and how many villages have a tick.
fn finding_of(tab: BrowserTab) -> (List<Text>, Int) {
  tab.press_in("See what happened", "enter")
  shown = tab.texts(css("dialog h2, dialog dd"))
  tab.press("escape")
  (shown, tab.count(css(".solved")))
}

test "two fresh starts that are undone in either order leave the later finding" {
  is_oldest_first = each(true, false)
  tab = open_tab("/")
  for choice in [council, wedding] {
    give(tab, choice)
    tab.press_in("Start over", "enter")
  }

  earlier: (List<Text>, Int) = (["The tally points elsewhere", "Council", "Wedding"], 0)
  later: (List<Text>, Int) = (["A sound finding", "Wedding", "Wedding"], 1)
  undo(tab, is_oldest_first)
  expect finding_of(tab) == if is_oldest_first { earlier } else { later }
  undo(tab, is_oldest_first)
  expect finding_of(tab) == later
  tab.reload()
  expect finding_of(tab) == later
}
