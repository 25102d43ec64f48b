// What the page does with saved work that it can't read, or can only partly read.
import test_tabs { open_tab, role, wait }
import ./saved_text { saved_text, store_text, unreadable }
import ./steps { at_the_wedding, give_and_close, open_round_one, round_one_wedding, untouched }

with test_tabs

test "the page says that it couldn't read work that was cut off, until new work is saved" {
  tab = open_tab("/")
  expect not tab.is_visible(unreadable)
  tab.click("Wedding, Sun 7 March")
  text = saved_text(tab)
  store_text(tab, text.first_bytes(text.size / 2))
  tab.reload()
  expect tab.is_visible(unreadable) and tab.is_visible(untouched)

  tab.press_in("Exposure: whole curve", "left")
  tab.reload()
  expect tab.is_visible("People caught it from 14 to 17 March.")
  expect not tab.is_visible(unreadable)
}

test "however saved work is damaged, the page says so and keeps the text" {
  set_time_limit(120s)
  tab = open_round_one()
  give_and_close(tab, [round_one_wedding])
  text = saved_text(tab)
  cut_off = [0, 1, text.size / 3, text.size - 1].map(size => Text(text.first_bytes(size)))
  altered = [
    text.replace(`"practice"`, `"atlantis"`),
    text.replace(`"incubation":{"first":2`, `"incubation":{"first":0`),
    text.replace(`"named":[7]`, `"named":[28]`),
    text.replace(`"round":1`, `"round":"one"`),
    text + text,
    "null",
    "[]",
  ]

  for i, damaged in cut_off + altered {
    store_text(tab, damaged)
    tab.reload()
    expect tab.texts(role(:alert)).has(unreadable)

    // Neither waiting nor looking around saves any work.
    wait(1m)
    tab.click("Alder Ford")
    expect tab.is_visible(unreadable) and saved_text(tab) == damaged

    tab.click("Wedding, Sun 7 March")
    kept_under = if i == 0 { "casebook.unread" } else { "casebook.unread.{i + 1}" }
    expect not tab.is_visible(unreadable) and tab.stored(:local, kept_under) == damaged
    tab.reload()
    expect not tab.is_visible(unreadable) and tab.is_visible(at_the_wedding)
  }
}

test "a saved incubation that breaks the rules is set aside" {
  tab = open_tab("/")
  tab.click("Wedding, Sun 7 March")
  text = saved_text(tab)
  store_text(tab, text.replace(`"incubation":{"first":3`, `"incubation":{"first":0`))
  tab.reload()
  expect tab.is_visible(untouched)
}

test "a field whose name is garbled reads as never saved, and the other fields are kept" {
  tab = open_round_one()
  give_and_close(tab, [round_one_wedding])
  text = saved_text(tab)
  store_text(tab, text.replace(`"named":[7]`, `"nam3d":[7]`))
  tab.reload()
  expect not tab.is_visible(unreadable) and tab.is_visible("Give your finding")
  tab.click("Add a second wave")
  tab.click("Add a second wave")
  expect saved_text(tab) == text.replace(`"named":[7],`, "")
}

test "the notice of damaged work goes when another tab saves, and isn't for the open village" {
  (one, other) = (open_tab("/"), open_tab("/"))
  store_text(one, "damaged")
  one.reload()
  expect one.is_visible(unreadable)
  other.click("Wedding, Sun 7 March")
  expect not one.is_visible(unreadable)
  one.store(:session, "village", "damaged")
  one.reload()
  expect not one.is_visible(unreadable) and one.is_visible(at_the_wedding)
}
