import ./places { Place }

test "someone who was written down twice is asked once, and a stranger isn't asked at all" {
  village = Place.two_bridges.village()
  var asked = Asked()
  for person in ["Nadia Lama", "Nadia Lama", "Nobody Known"] {
    asked = asked.after(:in_notebook(person), village)
  }

  expect asked.people == ["Nadia Lama"] and asked.left() == 29
}

test "the well neighbors come in the same order, whoever is asked between them" {
  village = Place.alder_ford.village()
  var just_well = Asked(), mixed = Asked()
  for report in village.reports[..10] {
    just_well = just_well.after(:next_neighbor, village)
    mixed = mixed.after(:in_notebook(report.person), village).after(:next_neighbor, village)
  }

  expect just_well.people.size == 10
  expect mixed.people.filter(it => not village.tally().onsets.has(it)) == just_well.people
}

test "all 30 interviews can go to the well, and then nobody more is asked" (place: Place) {
  village = place.village()
  var asked = Asked()
  for _ in 0..30 { asked = asked.after(:next_neighbor, village) }
  expect asked.left() == 0
  expect asked.after(:next_neighbor, village) == asked
  expect asked.after(:in_notebook(village.reports[0].person), village) == asked
}

fn saved(people: List<Text>) -> Text { json.fill(`{"people": ?}`, people) }

test "a saved list that has someone twice, or more than 30, can't be read" {
  expect json.try_decode<Asked>(saved(List.filled_by(30, i => "Person {i}"))) is not none
  expect json.try_decode<Asked>(saved(List.filled_by(31, i => "Person {i}"))) is none
  expect json.try_decode<Asked>(saved(["Asha Das", "Rosa Vega", "Asha Das"])) is none
}
