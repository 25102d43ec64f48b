import test_tabs { css, open_tab }

with test_tabs

test "someone who was written down twice is counted on the earlier day" {
  tab = open_tab("/")
  expect tab.has_text(css(".summary"), "40 reports of 37 people.")
  tab.type(css("input[type=search]"), "Celia Santos")
  expect tab.texts(css(".reports td")).filter(text => text != "")
    == ["Celia Santos", "10 Mar", "Counted", "Ask", "Celia Santos", "11 Mar", "Repeat", "Ask"]
}

test "the notebook says how many rounds were missed" {
  tab = open_tab("/")
  expect not tab.has_text(css(".summary"), "Nobody made the round")
  tab.click("Reed Crossing")
  expect tab.has_text(css(".summary"), "Nobody made the round on 3 days.")
}
