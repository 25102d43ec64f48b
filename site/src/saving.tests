// The work is saved, in a form that doesn't change, and outlasts a reload.
import test_tabs { css, open_blank_tab, open_tab }
import ./saved_text { open_saved, saved_text, unreadable }
import ./steps {
  ask_neighbors, at_the_wedding, both_suspects, bridge_feast, give_and_close, interviews_left,
  open_village, reread_debrief, saturday_market, untouched,
}

with test_tabs

test "each village keeps its own work, even after a reload" {
  tab = open_tab("/")
  tab.click("Wedding, Sun 7 March")
  tab.click("Kiln Hill")
  tab.reload()
  expect tab.texts(css(".clinic"))
    == ["The clinic suspects Shigella, which takes 1 to 4 days (usually 2) to show."]
  expect tab.is_visible(untouched)
  tab.click("Alder Ford")
  expect tab.is_visible(at_the_wedding)
}

test "the saved text keeps its form, with each field's name and place" {
  tab = open_village("Two Bridges")
  tab.type("Incubation from the handbook", "Cryptosporidium")
  tab.click("Ask Malia Moyo")
  give_and_close(tab, [saturday_market, bridge_feast])
  tab.click("Start over")
  tab.click("Undo")
  expect saved_text(tab)
    == `{"work":[["two_bridges",{"guess":{"exposure":{"first":14,"peak":15,"last":17},`
      + `"incubation":{"first":2,"peak":7,"last":10},"has_spread":false,`
      + `"gap":{"first":3,"peak":5,"last":8},"spread_rate":3},`
      + `"named":[5,6],"misfits":{"named":12,"truth":12},"round":1,`
      + `"asked":{"people":["Malia Moyo"]},"ever_asked":1,"ever_named":1,"named_at":1,"asked_at":1}]]}`
}

test "saved work that Undo had brought back opens as it was, and its counts carry on" {
  tab = open_saved(
    :two_bridges,
    `{"named":[6],"backing":{"sick_yes":14,"sick_no":0,"well_yes":3,"well_no":11},`
      + `"asked":{"people":["Malia Moyo"]},"ever_asked":31,"ever_named":2,"named_at":1,"asked_at":31}`,
  )

  expect not tab.is_visible(unreadable) and interviews_left(tab) == "29 left"
  expect tab.texts(css("[role=tab]:has(.solved)")) == ["Two Bridges"]
  expect reread_debrief(tab)
    == ["The interviews settle it", "Bridge feast", both_suspects, "14 yes, 0 no", "3 yes, 11 no"]

  ask_neighbors(tab, 1)
  expect tab.texts(css("#interview h3")) == ["Paulo Waweru, well"]
  text = saved_text(tab)
  expect text.contains(`"ever_asked":32,"ever_named":2,"named_at":1`)
  expect text.contains(`"backing":{"sick_yes":14,"sick_no":0,"well_yes":3,"well_no":11}`)
  expect not text.contains("asked_at")
}

test "the curves still move when nothing can be saved" {
  tab = open_blank_tab()
  tab.set_storage_full(true)
  tab.visit("/")
  tab.click("Kiln Hill")
  tab.click("Naming feast, Sat 6 March")
  expect tab.is_visible("People caught it on Sat 6 March.")
}
