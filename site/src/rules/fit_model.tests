// A slow model of a fit, written from README.md. It shares only the waves with the real code, and
// theory.tests has a model of those.
import ./calendar { Day }
import ./fit { Fit }
import ./places { Place }
import ./tally { Report, Tally }
import ./theory { Theory, Waves }

// Twice the log of how much likelier the counts would be if each had been expected exactly.
fn deviance(tally: Tally, expected: [F64]) -> F64 {
  var points = 0.0
  for day, count in tally.counts {
    if count is :counted(cases) {
      points += 2.0 * (log_chance(cases, F64(cases)) - log_chance(cases, expected[day] + 0.15))
    }
  }

  points
}

// The Poisson formula, without the factorial, which cancels.
fn log_chance(cases: Int, mean: F64) -> F64 {
  if cases == 0 { -mean } else { F64(cases) * mean.ln() - mean }
}

fn deviance_at(size: F64, tally: Tally, unit: Waves) -> F64 {
  deviance(tally, List.filled_by(28, day => size * (unit.first[day] + unit.second[day])))
}

// The deviance has one dip between a third of the tally and twice the tally, so this keeps dropping
// the worse third of that range. The real code follows the slope instead.
fn least_deviance(tally: Tally, theory: Theory) -> F64 {
  unit = theory.waves(1.0)
  var low = F64(tally.total()) / 3.0, high = 2.0 * F64(tally.total())
  for _ in 0..60 {
    (left, right) = (low + (high - low) / 3.0, high - (high - low) / 3.0)
    if deviance_at(left, tally, unit) < deviance_at(right, tally, unit) {
      high = right
    } else {
      low = left
    }
  }

  deviance_at(low, tally, unit)
}

fn expect_as_modeled(tally: Tally, theory: Theory) {
  fit = Fit(tally, theory)
  points = deviance(tally, fit.days.map(it => it.expected()))
  expect F64(fit.misfit).is_near(points, 0.5 + 1e-9)

  // The real code finds the size to within two millionths of the tally.
  expect points.is_near(least_deviance(tally, theory), 1e-5 * F64(tally.total() + 1))
}

test "any notebook and curves are fitted as the model fits them" (
  onsets: List<Day>,
  skipped: List<Day>,
  theory: Theory,
) {
  reports = List.filled_by(onsets.size, i => Report { person: "Person {i}", day: onsets[i] })
  expect_as_modeled(Tally(reports, skipped), theory)
}

// Generated curves seldom cover their cases, and these do.
test "each gathering of a practice village is fitted as the model fits it" (round: Int) {
  village = Place.practice.village(round: round)
  expect_as_modeled(village.tally(), village.truth)
  for gathering in village.gatherings {
    expect_as_modeled(village.tally(), village.truth.exposed_on(gathering.day))
  }
}
