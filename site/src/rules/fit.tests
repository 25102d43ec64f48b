import ./curve { Curve }
import ./samples { tally_from }

// This expects cases on days 7, 8 and 9, in the ratio 7 : 27 : 7.
const feast = Theory { exposure: Curve.on(5), incubation: Curve(2, 3, 4) }

test "the curve is scaled to the cases, less the usual strays" {
  fit = Fit(tally_from(7, [10]), Theory { ..feast, incubation: Curve.on(2) })
  expect fit.days[7].expected().is_near(9.85, 0.001)

  // Each of the 27 quiet days costs 2 × 0.15.
  expect fit.misfit == 8
  expect (fit.explained(), fit.unexplained()) == (10, 0)
}

test "cases before the exposure are unexplained, and don't inflate the curve" {
  fit = Fit(tally_from(4, [3, 0, 0, 10]), Theory { ..feast, incubation: Curve.on(2) })
  expect fit.days[7].expected().is_near(9.85, 0.001)
  expect (fit.explained(), fit.unexplained()) == (10, 3)

  // That's 26 × 0.3 for the quiet days, and 2 × (3 ln 20 − 2.85) for the early cases.
  expect fit.misfit == 20
}

test "only the cases beyond what chance allows are unexplained" {
  // About 7 are expected on the first day, which leaves room for 7 + 2√7, or 12.
  fit = Fit(tally_from(7, [20, 14, 7]), feast)
  expect fit.days[7..10].map(fitted => fitted.unexplained()) == [8, 0, 0]
}

test "a missing day in the wave costs nothing, but a day with no cases does" {
  theory = Theory { ..feast, incubation: Curve(2, 2, 4) }
  missing = Fit(tally_from(7, [7, 0, 7], skipped: [8]), theory)
  quiet = Fit(tally_from(7, [7, 0, 7]), theory)
  expect missing.days[8].misfit() == 0.0
  expect missing.misfit < quiet.misfit

  // That day has 37% of about 12.7 cases, so it costs 2 × (4.7 + 0.15).
  expect quiet.days[8].misfit().is_near(9.7, 0.05)
}

test "the curve carries on through a missing day" {
  fit = Fit(tally_from(7, [0, 27, 7], skipped: [7]), feast)
  expect fit.days[7].expected().is_near(7.0, 0.1)
}

test "a theory can't put more than twice the tally in its first wave" {
  fit = Fit(tally_from(7, [7], skipped: [8, 9]), feast)
  expect fit.days.sum(fitted => fitted.expected()).is_near(14.0, 0.001)
}

test "a curve that misses every case still holds a third of the tally" {
  fit = Fit(tally_from(20, [12]), feast)
  expect fit.days.sum(fitted => fitted.expected()).is_near(4.0, 0.001)
  expect fit.unexplained() == 12
}

test "an empty tally expects nothing" (theory: Theory, skipped: List<Day>) {
  expect Fit(Tally([], skipped), theory).days.all(fitted => fitted.expected() == 0.0)
}

test "missing days tighten the limit for a close fit" {
  expect close_fit_limit(Tally([], [])) == 35
  expect close_fit_limit(Tally([], [1, 2, 3, 4])) == 30
}
