import ./curve { Curve }
import ./places { Place }

// Names the first `count` gatherings of the ranking, with the clinic's incubation and this spread.
fn mark_in_round(round: Int, gap: Curve, spread_rate: Int, count: Int) -> Mark {
  village = Place.practice.village(round: round)
  guess = Theory { ..village.truth, has_spread: true, gap, spread_rate }
  ranked = rank(village.tally(), guess, village.gatherings)
  named = ranked[..count].map(it => it.trial.gathering.day).reversed()
  mark(named, village.fair_suspects().map(it => it.day), weigh(named, guess, village))
}

test "unresolved gatherings must all be named, and the lowest misfit among them counts" {
  gap = Curve(4, 6, 9)
  expect mark_in_round(73, gap, 15, 3) == :fits_as_well(Misfits { named: 20, truth: 16 })
  expect mark_in_round(73, gap, 15, 2) == :mistaken(none)
  expect mark_in_round(73, gap, 15, 4) == :mistaken(none)
}

test "one gathering can fit as well as another that was the true source" {
  expect Place.practice.village(round: 78).source() is not none
  expect mark_in_round(78, Curve(4, 6, 9), 15, 1) == :fits_as_well(Misfits { named: 26, truth: 28 })
}

test "a misfit far below the truth's counts too" {
  misfits = Misfits { named: 2, truth: 30 }
  expect mark([6], [], misfits) == :fits_as_well(misfits)
}

test "only a sound finding, or one that fits as well as the truth, earns a tick" (
  misfits: Misfits,
) {
  marks: List<Mark> = [
    :sound,
    :fits_as_well(misfits),
    :too_sure(misfits),
    :too_broad(misfits),
    :mistaken(misfits),
  ]
  expect marks.map(it => it.earns_tick()) == [true, true, false, false, false]
}

test "naming none is only weighed with the clinic's incubation, and when nothing is suspected" {
  village = Place.practice.village(round: 121)
  lasting = Theory { exposure: Curve(11, 11, 22), incubation: village.illness.incubation }
  expect weigh([], lasting, village) == Misfits { named: 16, truth: 16 }
  expect weigh([], Theory { ..lasting, incubation: Curve(1, 2, 3) }, village) is none
  expect weigh([], village.truth, village) is none
}
