import ./tally { Tally }

const feast = Theory { exposure: Curve.on(5), incubation: Curve.on(2) }

test "a notebook has the wave, a few strays and a few repeats" (seed: Int) {
  reports = write_notebook(feast, 20, seed: seed)
  tally = Tally(reports, [])
  expect tally.total() == 23 and tally.counts[7].known_cases() >= 20
  expect 23 <= reports.size <= 26
}

test "housemates fall ill one gap later" {
  theory = Theory { ..feast, has_spread: true, gap: Curve.on(4), spread_rate: 10 }
  expect Tally(write_notebook(theory, 20, seed: 1), []).counts[11] == :counted(20)
}

test "nobody is reported on a skipped day" (theory: Theory, skipped: List<Day>, seed: Int) {
  expect write_notebook(theory, 10, seed: seed, skipped: skipped)
    .all(report => not skipped.has(report.day))
}
