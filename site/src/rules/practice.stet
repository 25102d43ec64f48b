// An endless supply of villages, which mix the lessons of the course without saying which.
import random { Rng }
import ./calendar { Day, Gathering, Occasion }
import ./curve { Curve }
import ./outbreak { write_notebook }
import ./theory { Theory }
import ./village { Illness, Village }

const occasions: List<(Text, Occasion)> = [
  ("Harvest feast", :feast),
  ("Naming feast", :feast),
  ("Fish market", :market),
  ("Cattle market", :market),
  ("Wedding", :wedding),
  ("Football final", :games),
  ("Council", :meeting),
]

// A round is the same for everyone, so that a class can work on it together.
pub fn practice_village(round: Int) -> Village {
  var rng = random.new(round)
  loop {
    village = invent(round, edit rng)
    if is_fair(village) { return village }
  }
}

// Chance sometimes gives a tally that hides the true source, or that frames an innocent gathering.
fn is_fair(village: Village) -> Bool {
  supported = village.supported()
  if village.source() is some(source) { supported.has(source) } else { supported.is_empty() }
}

fn invent(round: Int, edit rng: Rng) -> Village {
  illness = Illness.all[rng.below(Illness.all.size)]
  gatherings = invent_gatherings(edit rng)

  // The last gathering would leave too little of its wave on the calendar.
  source = if rng.chance(0.8) { gatherings.get(rng.below(gatherings.size - 1)) } else { none }
  truth = invent_truth(illness, source, edit rng)
  var skipped = List<Day>()
  for _ in 0..rng.below(4) { skipped.push(rng.between(5, 24)) }

  Village {
    story: "Practice round {round}. You've been called to a village that you don't know. It may "
      + "have been one gathering, or spread at home too, or not a gathering at all.",
    reports: write_notebook(truth, rng.between(16, 34), seed: rng.below(1 << 30), skipped: skipped),
    happened: what_happened(source, truth.has_spread),
    interview_seed: round,
    illness,
    gatherings,
    skipped,
    truth,
  }
}

fn invent_gatherings(edit rng: Rng) -> List<Gathering> {
  var gatherings = List<Gathering>(), day = 2
  for (name, occasion) in rng.sample(occasions, 5) {
    day += if rng.chance(0.2) { 1 } else { rng.between(3, 4) }
    gatherings.push(Gathering { name, day, occasion })
  }

  gatherings
}

fn invent_truth(illness: Illness, source: Gathering?, edit rng: Rng) -> Theory {
  (leak, gap) = (rng.between(2, 7), illness.incubation.peak + 3)
  Theory {
    exposure: source.map(it => Curve.on(it.day)) else Curve(leak, leak + 6, leak + 14),
    incubation: illness.incubation,
    has_spread: rng.chance(0.4),
    gap: Curve(gap - 2, gap, gap + 3),
    spread_rate: rng.between(4, 8),
  }
}

fn what_happened(source: Gathering?, has_spread: Bool) -> Text {
  start = match source {
    some(gathering) => "It began with food at the {gathering.name.lower_ascii()}"
    none => "It came from a water tank that stayed dirty for two weeks"
  }

  "{start}, and {if has_spread { "then spread" } else { "didn't spread" }} within households."
}

test "a practice village's tally never points away from the truth" (round: Int) {
  village = practice_village(round)
  days = village.supported().map(gathering => gathering.day)
  exposure = village.truth.exposure
  expect if exposure.first == exposure.last { days.has(exposure.first) } else { days.is_empty() }
}
