// Steps and questions that several page tests share.
import test_tabs { BrowserTab, css, open_blank_tab, open_tab }
import ./rules/calendar { march }

// What the start, peak and end of a curve say that they are.
pub fn curve_of(tab: BrowserTab, label: Str) -> Text {
  ["start", "peak", "end"]
    .map(grip => tab.attribute("{label}: {grip}", "aria-valuetext") else "")
    .join(", ")
}

pub fn open_round(round: Int) -> BrowserTab {
  tab = open_blank_tab()
  tab.store(:local, "casebook", `{"work":[["practice",{"round":` + "{round}" + `}]]}`)
  tab.visit("/")
  tab.click("Practice")
  tab
}

// Practice round 847 has seven cases and three missing days, so a close fit is 31 or less. Its
// source was the Cattle market, and the day after that wasn't counted.
pub fn open_sparse_round() -> BrowserTab { open_round(847) }

pub fn set_incubation_to_one_day(tab: BrowserTab) {
  tab.press_in("Incubation: start", "home")
  tab.press_in("Incubation: end", "home")
}

// Takes the exposure's start, peak and end to these dates in March, by the arrow keys.
pub fn set_exposure(tab: BrowserTab, start: Int, peak: Int, end: Int) {
  tab.press_in("Exposure: end", "end")
  for (grip, date) in [("start", start), ("end", end), ("peak", peak)] {
    handle = "Exposure: {grip}"
    day = tab.attribute(handle, "aria-valuenow")?.to_int() else panic("a handle gives its day")
    days = march(date) - day
    for _ in 0..days.abs() {
      tab.press_in(handle, if days < 0 { "left" } else { "right" })
    }
  }
}

pub fn open_village(title: Str) -> BrowserTab {
  tab = open_tab("/")
  tab.click(title)
  tab
}

// Asks from the notebook's line for this person and date, as in "14 Mar".
pub fn ask_on_line(tab: BrowserTab, person: Str, date: Str) {
  line = tab.texts(css(".reports tbody tr")).find_where(it => it.starts_with("{person} {date}"))
  tab.click(css("#ask-{line else panic("the notebook has no such line")}"))
}

pub fn ask_neighbors(tab: BrowserTab, count: Int) {
  for _ in 0..count { tab.click("Ask the next well neighbor") }
}

pub fn interviews_left(tab: BrowserTab) -> Text { tab.texts(css(".interviews .left")).join("") }

pub fn people_asked(tab: BrowserTab) -> List<Text> { tab.texts(css(".interviews option")) }

// Asks the notebook's first 15 people, and the first 15 well neighbors.
pub fn ask_the_usual_30(tab: BrowserTab) {
  for _ in 0..15 {
    line = tab.texts(css(".ask")).find("Ask") else panic("the notebook has too few people")
    tab.click(css("#ask-{line}"))
  }

  ask_neighbors(tab, 15)
}

pub fn tell(tab: BrowserTab, choices: [Str]) {
  for choice in choices { tab.click(choice) }
  tab.click("Tell them")
}

pub fn give_finding(tab: BrowserTab, choices: [Str]) {
  tab.click("Give your finding")
  tell(tab, choices)
}
