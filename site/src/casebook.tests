import test_tabs { css, open_blank_tab, open_tab }

with test_tabs

const untouched = "People caught it from 15 to 18 March."
const at_the_wedding = "People caught it on Sun 7 March."

test "each village keeps its own work, even after a reload" {
  tab = open_tab("/")
  tab.click("Wedding, Sun 7 March")
  tab.click("Kiln Hill")
  tab.reload()
  expect tab.texts(css(".clinic"))
    == ["The clinic suspects Shigella, which takes 1 to 4 days (usually 2) to show."]
  expect tab.is_visible(untouched)
  tab.click("Alder Ford")
  expect tab.is_visible(at_the_wedding)
}

test "undoing a fresh start restores the village that was cleared, and not the open one" {
  tab = open_tab("/")
  expect tab.is_disabled("Start over")
  tab.click("Wedding, Sun 7 March")
  tab.click("Start over")
  expect tab.is_visible(untouched)
  tab.click("Kiln Hill")
  tab.click("Undo")
  expect tab.is_visible(untouched)
  tab.click("Alder Ford")
  expect tab.is_visible(at_the_wedding)
}

test "two tabs can work on two villages without losing either" {
  (one, other) = (open_tab("/"), open_tab("/"))
  other.click("Kiln Hill")
  one.click("Wedding, Sun 7 March")
  other.click("Naming feast, Sat 6 March")
  expect one.is_visible(at_the_wedding)
  one.click("Kiln Hill")
  expect one.is_visible("People caught it on Sat 6 March.")
}

test "a saved incubation that breaks the rules is set aside" {
  tab = open_tab("/")
  tab.click("Wedding, Sun 7 March")
  text = tab.stored(:local, "casebook") else ""
  tab.store(:local, "casebook", text.replace(`"incubation":{"first":3`, `"incubation":{"first":0`))
  tab.reload()
  expect tab.is_visible(untouched)
}

test "the curves still move when nothing can be saved" {
  tab = open_blank_tab()
  tab.set_storage_full(true)
  tab.visit("/")
  tab.click("Kiln Hill")
  tab.click("Naming feast, Sat 6 March")
  expect tab.is_visible("People caught it on Sat 6 March.")
}
