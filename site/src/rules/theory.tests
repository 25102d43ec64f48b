fn rounded(wave: [F64]) -> List<F64> { wave.map(cases => cases.round_to(6)) }

test "one day of exposure gives a copy of the incubation curve" {
  waves = Theory { exposure: Curve.on(5), incubation: Curve(2, 3, 4) }.waves(41.0)
  expect rounded(waves.first[6..11]) == [0.0, 7.0, 27.0, 7.0, 0.0]
  expect waves.second.sum() == 0.0
}

test "a longer exposure smears the incubation curve" {
  // Both curves are 7 : 27 : 7, so the middle day gets 7×7 + 27×27 + 7×7.
  waves = Theory { exposure: Curve(0, 1, 2), incubation: Curve(1, 2, 3) }.waves(41.0 * 41.0)
  expect rounded(waves.first[..7]) == [0.0, 49.0, 378.0, 827.0, 378.0, 49.0, 0.0]
}

test "the second wave follows the first by the gap" {
  theory = Theory {
    exposure: Curve.on(5),
    incubation: Curve.on(2),
    has_spread: true,
    gap: Curve(3, 4, 5),
    spread_rate: 5,
  }

  expect rounded(theory.waves(82.0).second[9..14]) == [0.0, 7.0, 27.0, 7.0, 0.0]
}

test "cases after the calendar ends aren't piled onto its last day" {
  waves = Theory { exposure: Curve.on(25), incubation: Curve(2, 3, 4) }.waves(41.0)
  expect waves.first.sum().is_near(7.0, 1e-9)
}

test "the waves match a sum over every way of falling ill" (theory: Theory) {
  var first = List.filled(3 * day_count, 0.0), second = List.filled(3 * day_count, 0.0)
  for i, exposed in theory.exposure.shares() {
    for j, incubated in theory.incubation.shares() {
      onset = theory.exposure.first + i + theory.incubation.first + j
      first[onset] += 10.0 * exposed * incubated
      if not theory.has_spread { continue }
      for k, passed_on in theory.gap.shares() {
        second[onset + theory.gap.first + k] += F64(theory.spread_rate) * exposed * incubated
          * passed_on
      }
    }
  }

  waves = theory.waves(10.0)
  for day in 0..day_count {
    expect waves.first[day].is_near(first[day], 1e-9)
    expect waves.second[day].is_near(second[day], 1e-9)
  }
}
