import test_tabs { BrowserTab, css }
import ../steps { ask_neighbors, ask_on_line, interviews_left, open_village, people_asked }

with test_tabs

fn interview(tab: BrowserTab) -> List<Text> { tab.texts(css("#interview :is(h3, dd)")) }

fn lines_of(tab: BrowserTab, person: Str) -> List<Text> {
  tab.texts(css(".reports tbody tr")).filter(line => line.starts_with(person))
}

test "someone who's asked by their repeat is asked once, and both of their lines show it" {
  tab = open_village("Two Bridges")
  expect interviews_left(tab) == "30 left" and interview(tab) == []
  ask_on_line(tab, "Nadia Lama", "14 Mar")
  expect interviews_left(tab) == "29 left"
  expect lines_of(tab, "Nadia Lama")
    == ["Nadia Lama 13 Mar Counted Asked", "Nadia Lama 14 Mar Repeat Asked"]
  expect tab.count(css(".asked")) == 2

  ask_on_line(tab, "Nadia Lama", "13 Mar")
  expect interviews_left(tab) == "29 left"
  expect people_asked(tab) == ["Nadia Lama, ill on Sat 13 March"]
}

test "an interview has an answer for each gathering and the water, and can be read again" {
  tab = open_village("Two Bridges")
  tab.click("Ask Dalia Lopes")
  expect tab.texts(css("#interview dt")) == [
    "Went to the Saturday market?", "Went to the Bridge feast?", "Went to the Swimming race?",
    "Went to the Council?", "Went to the Wedding?", "Drank the shared water?",
  ]

  dalia: List<Text> = [
    "Dalia Lopes, ill on Fri 12 March",
    "Yes",
    "Yes",
    "No",
    "Can't remember",
    "Yes",
    "No",
  ]
  expect interview(tab) == dalia
  ask_neighbors(tab, 1)
  neighbor = interview(tab)
  expect neighbor[0].ends_with(", well") and neighbor.size == 7
  tab.click("Asked Dalia Lopes, read again")
  expect interview(tab) == dalia

  ask_neighbors(tab, 1)
  expect interview(tab)[0] == people_asked(tab)[2]
  tab.reload()
  tab.type("Read again", neighbor[0])
  expect interview(tab) == neighbor and interviews_left(tab) == "27 left"
}

test "each village has its own 30, and after those nobody more can be asked" {
  tab = open_village("Two Bridges")
  tab.click("Ask Malia Moyo")
  expect not tab.is_disabled("Ask the next well neighbor") and not tab.is_disabled("Ask Rosa Vega")
  ask_neighbors(tab, 29)
  expect tab.is_disabled("Ask the next well neighbor") and tab.is_disabled("Ask Rosa Vega")
  tab.press("enter")
  expect tab.is_visible("No interviews are left.")
  expect interviews_left(tab) == "0 left" and Set.of(people_asked(tab)).size == 30

  tab.click("Asked Malia Moyo, read again")
  expect interview(tab)[0] == "Malia Moyo, ill on Wed 10 March"
  tab.click("Kiln Hill")
  expect interviews_left(tab) == "30 left" and interview(tab) == []
}

test "an interview leaves the invitation to drag, and gives Start over something to clear" {
  tab = open_village("Alder Ford")
  ask_neighbors(tab, 1)
  expect tab.count(css(".invitation")) == 1 and not tab.is_disabled("Start over")
}

test "the keys can ask anyone in the longest notebook, and Tab goes straight on to the well" {
  tab = open_village("Stony Field")
  tab.press_in(css("#ask-0"), "enter")
  tab.press("down")
  tab.press("space")
  tab.press("end")
  expect tab.is_focused(css(".reports tbody tr:last-child button"))
  expect tab.count(css(".ask")) == 68
  tab.press("enter")
  tab.press("tab")
  expect tab.is_focused("Ask the next well neighbor")
  tab.press("enter")
  expect interviews_left(tab) == "26 left"
  tab.press("tab")
  expect tab.is_focused("Read again")
}

test "the keys stop at the notebook's top, and only move up and down it, without Alt" {
  tab = open_village("Alder Ford")
  tab.focus("Ask Sami Toure")
  for key in ["up", "right", "alt+down"] {
    tab.press(key)
    expect tab.is_focused("Ask Sami Toure")
  }

  tab.press("down")
  expect tab.is_focused("Ask Amara Lopes")
}

test "the keys follow the notebook as it's sorted and searched" {
  tab = open_village("Stony Field")
  tab.click("Person")
  expect tab.count(css(".ask")) == 68
  tab.press_in(css(".reports tbody tr:first-child button"), "down")
  expect tab.is_focused(css(".reports tbody tr:nth-child(2) button"))

  tab.type("Search", "Yara")
  expect tab.count(css(`.ask[tabindex="0"]`)) == 1
}

test "asking brings the whole interview into view, and nothing scrolls sideways" {
  set_time_limit(120s)
  (width, height) = each((360, 640), (1024, 700))
  tab = open_village("Alder Ford")
  tab.resize(width, height)
  for title in ["Alder Ford", "Kiln Hill", "Reed Crossing", "Two Bridges", "Stony Field"] {
    tab.click(title)
    tab.press_in(css("#ask-0"), "enter")
    for box in [tab.bounding_box(css("#interview")), tab.bounding_box(css("#ask-0"))] {
      expect box.x >= 0.0 and box.x + box.width <= F64(width)
      expect box.y >= 0.0 and box.y + box.height <= F64(height)
    }

    expect ["html", ".reports", "#interview"].all(it => not tab.overflows_horizontally(css(it)))
  }
}
