// How page tests read and write the saved work, behind the page's back.
import json
import test_tabs { BrowserTab, open_blank_tab }
import ./rules/places { Place }
import ./rules/theory { Theory }
import ./rules/work { Casebook }

pub const unreadable = "Your saved work couldn't be read, so the villages start afresh."

pub fn saved_text(tab: BrowserTab) -> Text { tab.stored(:local, "casebook") else "" }

pub fn saved_book(tab: BrowserTab) -> Casebook { json.decode<Casebook>(saved_text(tab)) }

pub fn saved_practice_curves(tab: BrowserTab) -> Theory { saved_book(tab).work_on(:practice).guess }

// The page takes this for another tab's save, or if it isn't heard, misses it as a frozen tab
// would.
pub fn store_text(tab: BrowserTab, text: Str?, is_heard: Bool = true) {
  tab.store(:local, "casebook", text, is_heard: is_heard)
}

// The text for work on one place. `work` is JSON that's written out, so that a test can leave out
// fields, and notices if their form changes.
pub fn text_for(place: Place, work: Str) -> Text {
  json.fill(`{"work": [[?, ?]]}`, place, json.parse(work).root().raw())
}

// Sets some fields in the text for work on one place, and leaves the others.
pub fn with_fields(text: Str, fields: Str) -> Text {
  document = json.parse(text)
  entry = document.at("work").item(0)
  text_for(entry.item(0).decode<Place>(), json.merged(entry.item(1).json(), fields))
}

pub fn open_saved(place: Place, work: Str) -> BrowserTab {
  tab = open_blank_tab()
  store_text(tab, text_for(place, work))
  tab.visit("/")
  tab.click(place.title)
  tab
}

// Does the steps, and then leaves things as they'd be if another tab had done them while this one
// was frozen.
pub fn sleep_through(tab: BrowserTab, steps: fn()) {
  before = tab.stored(:local, "casebook")
  steps()
  after = saved_text(tab)
  store_text(tab, before)
  store_text(tab, after, is_heard: false)
}
