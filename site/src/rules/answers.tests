import ./curve { Curve }
import ./outbreak { well_neighbors, write_notebook }
import ./places { Place }
import ./theory { Theory }

// Everyone's onset says how they caught it: day 7 at the feast, day 11 at home, and any other by
// chance. Three strays may land on those days too.
const feast = Theory {
  exposure: Curve.on(5),
  incubation: Curve.on(2),
  has_spread: true,
  gap: Curve.on(4),
  spread_rate: 10,
}

test "the first wave caught it from the source, and housemates and strays didn't" (seed: Int) {
  reports = write_notebook(feast, 20, seed: seed)
  from_source = reports.filter(it => it.is_from_source)
  expect Set.of(from_source.map(it => it.person)).size == 20
  expect from_source.all(it => it.day is 7 | 8)
}

test "there are plenty of well neighbors, all different, and none is in the notebook" (
  place: Place,
  round: Int,
) {
  village = place.village(round: round)
  neighbors = well_neighbors(village.reports, village.interview_seed)
  expect neighbors.size >= 30 and Set.of(neighbors).size == neighbors.size
  expect not village.reports.any(report => neighbors.has(report.person))
}

fn percent(answers: [Answer], wanted: Answer) -> F64 {
  100.0 * F64(answers.count(it => it == wanted)) / F64(answers.size)
}

// Worked out from the true curve, and not by `Village.source`.
fn is_source(topic: Topic, village: Village) -> Bool {
  exposure = village.truth.exposure
  match topic {
    :gathering(gathering) => exposure.first == gathering.day and exposure.last == gathering.day
    :water => exposure.first < exposure.last
  }
}

test "the source's cases never say no to it, one in three others says yes, and one in ten forgets" {
  var exposed = List<Answer>(), other_cases = List<Answer>()
  var elsewhere = List<Answer>(), well = List<Answer>()
  for round in 1..=300 {
    village = Place.practice.village(round: round)
    neighbors = well_neighbors(village.reports, village.interview_seed)[..15]
    for topic in topics(village) {
      for person in neighbors { well.push(answer(village, person, topic)) }
      for report in village.reports {
        said = answer(village, report.person, topic)
        match (is_source(topic, village), report.is_from_source) {
          (true, true) => exposed.push(said)
          (true, false) => other_cases.push(said)
          (false, _) => elsewhere.push(said)
        }
      }
    }
  }

  expect not exposed.has(:no) and percent(exposed, :cant_remember).is_near(10.0, 1.5)

  // A third of the nine in ten who remember is 30%.
  for answers in [other_cases, elsewhere, well] {
    expect percent(answers, :yes).is_near(30.0, 2.0)
    expect percent(answers, :cant_remember).is_near(10.0, 1.5)
  }
}
