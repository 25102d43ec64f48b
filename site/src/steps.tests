// Steps and questions that several page tests share.
import json
import test_tabs { BrowserTab, css, open_tab }
import ./rules/calendar { march }
import ./saved_text { open_saved }

pub const lane = css(".lane.exposure")

// What the page says of the exposure before it's moved, on Alder Ford's Wedding, and on round 1's
// Harvest feast.
pub const untouched = "People caught it from 15 to 18 March."
pub const at_the_wedding = "People caught it on Sun 7 March."
pub const at_the_feast = "People caught it on Fri 12 March."

// The two gatherings that Two Bridges' tally supports, as the form and the debrief give them.
pub const saturday_market = "Saturday market on Sat 6 March"
pub const bridge_feast = "Bridge feast on Sun 7 March"
pub const both_suspects = "Saturday market and Bridge feast"

pub fn open_village(title: Str) -> BrowserTab {
  tab = open_tab("/")
  tab.click(title)
  tab
}

pub fn open_round(round: Int) -> BrowserTab {
  open_saved(:practice, json.fill(`{"round": ?}`, round))
}

pub fn open_round_with(round: Int, illness: Str, has_spread: Bool = false) -> BrowserTab {
  tab = open_round(round)
  tab.type("Incubation from the handbook", illness)
  if has_spread { tab.click("Add a second wave") }
  tab
}

// Practice round 1 came from a water tank, and its true curves' misfit is 23. With the clinic's
// incubation and with spread, its Wedding fits as well, so naming that gets this debrief.
pub fn open_round_one() -> BrowserTab { open_round_with(1, "E. coli O157", has_spread: true) }

pub const round_one_wedding = "Wedding on Mon 8 March"

pub const wedding_fits_as_well: List<Text> = [
  "The tally can't tell these apart",
  "Wedding",
  "21",
  "23",
]

// Round 121 came from a gathering and then spread at home, so with no spread, no gathering fits.
pub fn open_round_121() -> BrowserTab {
  tab = open_round_with(121, "Shigella")
  expect tab.texts(css(".verdict b")) == ["No gathering fits"]
  tab
}

// Practice round 847 has seven cases and three missing days, so a close fit is 31 or less. Its
// source was the Cattle market, and the day after that wasn't counted.
pub fn open_sparse_round() -> BrowserTab { open_round(847) }

// What the start, peak and end of a curve say that they are.
pub fn curve_of(tab: BrowserTab, label: Str) -> Text {
  ["start", "peak", "end"]
    .map(grip => tab.attribute("{label}: {grip}", "aria-valuetext") else "")
    .join(", ")
}

// How many pixels along the exposure's lane a date is. A whole number is the middle of its column.
pub fn x_of(tab: BrowserTab, date: F64) -> F64 {
  tab.bounding_box(lane).width * (date - 0.5) / 28.0
}

pub fn set_incubation_to_one_day(tab: BrowserTab) {
  tab.press_in("Incubation: start", "home")
  tab.press_in("Incubation: end", "home")
}

// Takes the exposure's start, peak and end to these dates in March, by the arrow keys.
pub fn set_exposure(tab: BrowserTab, start: Int, peak: Int, end: Int) {
  tab.press_in("Exposure: end", "end")
  for (grip, date) in [("start", start), ("end", end), ("peak", peak)] {
    handle = "Exposure: {grip}"
    day = tab.attribute(handle, "aria-valuenow")?.to_int() else panic("a handle gives its day")
    days = march(date) - day
    for _ in 0..days.abs() {
      tab.press_in(handle, if days < 0 { "left" } else { "right" })
    }
  }
}

// Each kind of control that changes the curves.
pub type Control =
  | exposure
  | incubation
  | gap
  | handbook
  | rate
  | spread
  | pin
  | ranking
  | map
  | truth

// The labels are those of `open_round_one`.
pub fn use_control(tab: BrowserTab, control: Control) {
  match control {
    :exposure => tab.press_in("Exposure: whole curve", "left")
    :incubation => tab.press_in("Incubation: whole curve", "right")
    :gap => tab.press_in("Household gap: whole curve", "right")
    :handbook => tab.type("Incubation from the handbook", "Shigella")
    :rate => tab.type("Housemates for every 10 first cases", "12")
    :spread => tab.click("Add a second wave")
    :pin => tab.click("Harvest feast, Fri 12 March")
    :ranking => tab.click(css(".ranking li:last-child button"))
    :map => tab.click(css(`[data-tip^="Wed 3 March + 7 days"]`))
    :truth => {
      tab.click("See what happened")
      tab.click("Show the true curves")
    }
  }
}

// Asks from the notebook's line for this person and date, as in "14 Mar".
pub fn ask_on_line(tab: BrowserTab, person: Str, date: Str) {
  line = tab.texts(css(".reports tbody tr")).find_where(it => it.starts_with("{person} {date}"))
  tab.click(css("#ask-{line else panic("the notebook has no such line")}"))
}

pub fn ask_neighbors(tab: BrowserTab, count: Int) {
  for _ in 0..count { tab.click("Ask the next well neighbor") }
}

// Asks the notebook's first 15 people, and the first 15 well neighbors.
pub fn ask_the_usual_30(tab: BrowserTab) {
  for _ in 0..15 {
    line = tab.texts(css(".ask")).find("Ask") else panic("the notebook has too few people")
    tab.click(css("#ask-{line}"))
  }

  ask_neighbors(tab, 15)
}

pub fn interviews_left(tab: BrowserTab) -> Text { tab.texts(css(".interviews .left")).join("") }

pub fn people_asked(tab: BrowserTab) -> List<Text> { tab.texts(css(".interviews option")) }

fn tell(tab: BrowserTab, choices: [Str]) {
  for choice in choices { tab.click(choice) }
  tab.click("Tell them")
}

// This leaves the debrief open.
pub fn give_finding(tab: BrowserTab, choices: [Str]) {
  tab.click("Give your finding")
  tell(tab, choices)
}

pub fn give_and_close(tab: BrowserTab, choices: [Str]) {
  give_finding(tab, choices)
  tab.press("escape")
}

// This begins and ends with the debrief open.
pub fn change_finding(tab: BrowserTab, choices: [Str]) {
  tab.click("Change my finding")
  tell(tab, choices)
}

// The open debrief's headline, and then the names and figures in its boxes.
pub fn debrief(tab: BrowserTab) -> List<Text> { tab.texts(css("dialog h2, dialog dd")) }

// Opens the debrief, reads it and closes it again.
pub fn reread_debrief(tab: BrowserTab) -> List<Text> {
  tab.press_in("See what happened", "enter")
  shown = debrief(tab)
  tab.press("escape")
  shown
}

pub fn ticks(tab: BrowserTab) -> Int { tab.count(css(".solved")) }

pub fn kept_newer(village: Str) -> Text {
  "Someone has been asked in {village} since, so the newer interviews were kept."
}
