import ./calendar { Gathering }
import ./places { Place }
import ./samples { first_fifteen, the_usual_30 }

fn counts(sick_yes: Size, sick_no: Size, well_yes: Size, well_no: Size) -> Counts {
  Counts { sick_yes, sick_no, well_yes, well_no }
}

test "a row's points are the G statistic, if there are enough answers and the sick lead" {
  expect counts(11, 0, 3, 8).points() == 16
  expect counts(9, 2, 3, 8).points() == 7
  expect counts(9, 2, 4, 8).points() == 6
  expect counts(5, 0, 0, 5).points() == 14 and not counts(5, 0, 0, 5).are_too_few()
  expect counts(3, 8, 11, 0).points() == 0 and not counts(3, 8, 11, 0).are_too_few()
  expect counts(12, 0, 0, 4).are_too_few()
}

test "someone who can't remember doesn't make up the five answers" {
  sick = Group { yes: 4, no: 0, cant_remember: each(0, 1) }
  row = Row {
    topic: :water,
    sick,
    well: Group { yes: 0, no: 12, cant_remember: 0 },
    already_ill: 0,
  }

  expect row.counts().are_too_few() and row.score().points == 0
}

// The log of the chance of these answers, if people say yes as often as they did here.
fn log_chance(yes: Int, no: Int) -> F64 {
  [yes, no].filter(count => count > 0).sum(count => F64(count) * (F64(count) / F64(yes + no)).ln())
}

// Twice the log of how much likelier the answers are if the sick and the well differ.
fn model_points(a: Int, b: Int, c: Int, d: Int) -> F64 {
  if a + b < 5 or c + d < 5 or F64(a) / F64(a + b) <= F64(c) / F64(c + d) { return 0.0 }
  (2.0 * (log_chance(a, b) + log_chance(c, d) - log_chance(a + c, b + d))).round()
}

test "the points match a model for every four counts that 30 people could give" {
  for a in 0..=30 {
    for b in 0..=30 - a {
      for c in 0..=30 - a - b {
        for d in 0..=30 - a - b - c {
          expect F64(counts(a, b, c, d).points()) == model_points(a, b, c, d)
        }
      }
    }
  }
}

fn fair(day: Int) -> Topic {
  :gathering(Gathering { name: "Fair", day, occasion: :market })
}

fn lead_of(points: [Size]) -> Lead {
  lead(List.filled_by(6, day => Score { topic: fair(day), points: points.get(day) else 0 }))
}

test "a row is pointed to when it has more than 6 points, and leads by more than 6" {
  expect lead_of([16, 9]) == :points_to(fair(0))
  expect lead_of([0, 7]) == :points_to(fair(1))
  expect lead_of([16, 10]) == :unresolved([fair(0), fair(1)])
  expect lead_of([6]) == :nothing_yet and lead_of([]) == :nothing_yet
}

test "a tie is unresolved, and so is a rival that has too few points to stand out itself" {
  expect lead_of([9, 2, 9, 3]) == :unresolved([fair(0), fair(2), fair(3)])
  expect lead_of([1, 7]) == :unresolved([fair(0), fair(1)])
}

fn pointed_to(village: Village, asked: Asked) -> Text {
  match lead(compare(village, asked).map(row => row.score())) {
    :points_to(:gathering(gathering)) => gathering.name
    :points_to(:water) => "water"
    else => "nothing"
  }
}

test "in each village, the usual 30 point to the true source" {
  villages = Place.all[..5].map(place => place.village())
  expect villages.map(village => pointed_to(village, the_usual_30(village)))
    == ["Wedding", "Naming feast", "Cattle market", "Bridge feast", "water"]
}

test "those who were ill by a gathering's day are only already ill" {
  bridges = Place.two_bridges.village()
  expect [0, 14].map(i => first_fifteen(bridges)[i]) == ["Malia Moyo", "Rosa Vega"]
  expect compare(bridges, the_usual_30(bridges)).map(row => row.already_ill)
    == [0, 0, 10, 15, 15, 0]

  kiln_hill = Place.kiln_hill.village()
  rows = compare(kiln_hill, the_usual_30(kiln_hill))
  expect rows.map(row => row.already_ill) == [2, 15, 15, 15, 15, 0]
  expect rows.map(row => row.counts().are_too_few()) == [false, true, true, true, true, false]
}

test "the rows are by date and then the water, however the gatherings are listed" {
  village = Place.two_bridges.village()
  backward = Village { ..village, gatherings: village.gatherings.reversed() }
  expect compare(backward, Asked()).map(row => row.topic)
    == village.gatherings.map(it => Topic.gathering(it)) + [Topic.water]
}

test "asking in the opposite order gives the same rows" {
  village = Place.all[each(0..6)].village()
  var backward = Asked()
  for _ in 0..15 { backward = backward.after(:next_neighbor, village) }
  for person in reverse first_fifteen(village) {
    backward = backward.after(:in_notebook(person), village)
  }

  expect compare(village, backward) == compare(village, the_usual_30(village))
}

// README.md gives this round as a limit of the interviews.
test "chance can point to an innocent gathering" {
  village = Place.practice.village(round: 735)
  var asked = Asked()
  for person in first_fifteen(village) { asked = asked.after(:in_notebook(person), village) }
  for _ in 0..12 { asked = asked.after(:next_neighbor, village) }
  expect pointed_to(village, asked) == "Football final"
  expect village.source()?.name != "Football final"
}
