import ./curve { Curve }
import ./places { Place }
import ./samples { the_usual_30 }

// Names the first `count` gatherings of the ranking, with the clinic's incubation and this spread.
fn mark_in_round(round: Int, gap: Curve, spread_rate: Int, count: Int) -> Mark {
  village = Place.practice.village(round: round)
  guess = Theory { ..village.truth, has_spread: true, gap, spread_rate }
  ranked = rank(village.tally(), guess, village.gatherings)
  named = ranked[..count].map(it => it.trial.gathering.day).reversed()
  mark(named, village.supported().map(it => it.day), weigh(named, guess, village))
}

test "unresolved gatherings must all be named, and the lowest misfit among them counts" {
  gap = Curve(4, 6, 9)
  expect mark_in_round(73, gap, 15, 3) == :fits_as_well(Misfits { named: 20, truth: 16 })
  expect mark_in_round(73, gap, 15, 2) == :mistaken(none)
  expect mark_in_round(73, gap, 15, 4) == :mistaken(none)
}

test "one gathering can fit as well as another that was the true source" {
  expect Place.practice.village(round: 78).source() is not none
  expect mark_in_round(78, Curve(4, 6, 9), 15, 1) == :fits_as_well(Misfits { named: 26, truth: 28 })
}

test "a misfit far below the truth's counts too" {
  misfits = Misfits { named: 2, truth: 30 }
  expect mark([6], [], misfits) == :fits_as_well(misfits)
}

test "only a finding that's sound, settled or as good as the truth earns a tick" (
  misfits: Misfits,
  counts: Counts,
) {
  marks: List<Mark> = [
    :sound,
    :settled(counts),
    :fits_as_well(misfits),
    :too_sure(misfits),
    :too_broad(misfits),
    :mistaken(misfits),
  ]
  expect marks.map(it => it.earns_tick()) == [true, true, true, false, false, false]
}

test "naming none is only weighed with the clinic's incubation, and when nothing is suspected" {
  village = Place.practice.village(round: 121)
  lasting = Theory { exposure: Curve(11, 11, 22), incubation: village.illness.incubation }
  expect weigh([], lasting, village) == Misfits { named: 16, truth: 16 }
  expect weigh([], Theory { ..lasting, incubation: Curve(1, 2, 3) }, village) is none
  expect weigh([], village.truth, village) is none
}

const feast_counts = Counts { sick_yes: 14, sick_no: 0, well_yes: 3, well_no: 11 }

test "the interviews come before the misfits, but only for one of several that the tally supports" {
  as_good = Misfits { named: 20, truth: 20 }
  expect mark([6], [5, 6], as_good, backing: feast_counts) == :settled(feast_counts)
  expect mark([6], [6], none, backing: feast_counts) == :sound
  expect mark([6], [5, 7], none, backing: feast_counts) == :mistaken(none)
  expect mark([6], [], as_good, backing: feast_counts) == :fits_as_well(as_good)
}

test "the interviews only back a finding that names just the gathering that they point to" {
  bridges = Place.two_bridges.village()
  asked = the_usual_30(bridges)
  expect backing_for([6], asked, bridges) == feast_counts
  expect backing_for([5], asked, bridges) is none and backing_for([6, 5], asked, bridges) is none
  expect backing_for([], asked, bridges) is none and backing_for([6], Asked(), bridges) is none

  stony_field = Place.stony_field.village()
  expect backing_for([], the_usual_30(stony_field), stony_field) is none
}

test "the top row doesn't back a finding while it's unresolved" {
  village = Place.practice.village(round: 87)
  asked = the_usual_30(village)
  expect compare(village, asked).map(row => row.score().points) == [14, 1, 9, 0, 0, 0]
  expect backing_for([village.gatherings[0].day], asked, village) is none
}
