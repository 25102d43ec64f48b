import ./curve { Curve }
import ./samples { tally_from }

test "the pairings that fit best all put the peak on the same day" {
  found = pairings(tally_from(4, [3, 12, 3]), Theory {
    exposure: Curve.on(20),
    incubation: Curve(7, 8, 9),
  })

  expect found.size == 28 * 12
  best = found.filter(it => it.misfit == found.map(other => other.misfit).min())
  expect best.map(it => (it.theory.exposure.peak, it.theory.incubation.peak))
    == [(3, 2), (2, 3), (1, 4), (0, 5)]
}
