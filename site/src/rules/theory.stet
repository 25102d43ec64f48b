// A guess at how an outbreak went, and the daily cases that would follow from it.
import json { Json }
import ./calendar { Day, day_count, last_day }
import ./curve { Curve, Span }

pub const exposure_span = Span { low: 0, high: last_day }

// A tally doesn't say at what hour someone fell ill, so an illness on the day of a feast may have
// begun before it. That's why no delay is shorter than a day.
pub const delay_span = Span { low: 1, high: 14 }

pub type Delay = Curve where delay_span.holds(it)

// How many housemates fall ill for every ten people in the first wave.
pub type SpreadRate = Int where 1 <= it <= 15

// `gap` is the time from one person's first symptoms to a housemate's. It and `spread_rate` are
// kept while `has_spread` is off, so that people can switch back and forth to compare.
pub data Theory {
  exposure: Curve,
  incubation: Delay,
  has_spread: Bool = false,
  gap: Delay = Curve(3, 5, 8),
  spread_rate: SpreadRate = 3,
}

Theory is Json

// The three curves of a theory.
pub table Part | label: Str      | span: Span {
  exposure     | "Exposure"      | exposure_span
  incubation   | "Incubation"    | delay_span
  gap          | "Household gap" | delay_span
}

// What one of the page's controls does to a theory.
pub type Change =
  | exposure(Curve)
  | incubation(Delay)
  | has_spread(Bool)
  | gap(Delay)
  | spread_rate(SpreadRate)
  | timing(exposure: Curve, incubation: Delay)
  | everything(Theory)

// The cases expected on each day, from the exposure itself and from spread at home.
pub data Waves { first: List<F64>, second: List<F64> }

pub fn Theory.after(self, change: Change) -> Theory {
  // A setting is never lost to a change that's about another.
  claim result.exposure == @exposure or change is :exposure(_) | :timing(_, _) | :everything(_)
  claim result.incubation == @incubation
    or change is :incubation(_) | :timing(_, _) | :everything(_)
  claim result.has_spread == @has_spread or change is :has_spread(_) | :everything(_)
  claim result.gap == @gap or change is :gap(_) | :everything(_)
  claim result.spread_rate == @spread_rate or change is :spread_rate(_) | :everything(_)

  claim match change {
    :exposure(curve) => result.exposure == curve
    :incubation(curve) => result.incubation == curve
    :has_spread(is_on) => result.has_spread == is_on
    :gap(curve) => result.gap == curve
    :spread_rate(rate) => result.spread_rate == rate
    :timing(exposure, incubation) => result.exposure == exposure and result.incubation == incubation
    :everything(theory) => result == theory
  }

  match change {
    :exposure(exposure) => Theory { ..self, exposure }
    :incubation(incubation) => Theory { ..self, incubation }
    :has_spread(has_spread) => Theory { ..self, has_spread }
    :gap(gap) => Theory { ..self, gap }
    :spread_rate(spread_rate) => Theory { ..self, spread_rate }
    :timing(exposure, incubation) => Theory { ..self, exposure, incubation }
    :everything(theory) => theory
  }
}

pub fn Theory.exposed_on(self, day: Day) -> Theory { Theory { ..self, exposure: Curve.on(day) } }

pub fn Theory.earliest_onset(self) -> Int { @exposure.first + @incubation.first }

// `size` is how many people the exposure makes ill, including any after the calendar ends.
pub fn Theory.waves(self, size: F64) -> Waves {
  claim result.first.size == day_count and result.second.size == day_count

  // Nobody is expected to fall ill until the shortest incubation has passed.
  claim every day in 0..day_count {
    if day < @earliest_onset() { result.first[day] == 0.0 }
  }

  claim every day in 0..day_count {
    if day <= @earliest_onset() { result.second[day] == 0.0 }
  }

  // Nor does the exposure itself make anyone ill once the longest has.
  claim every day in 0..day_count {
    if day > @exposure.last + @incubation.last { result.first[day] == 0.0 }
  }

  claim if not @has_spread {
    every cases in result.second { cases == 0.0 }
  }

  var first = List.filled(day_count, 0.0), second = List.filled(day_count, 0.0)
  exposed = @exposure.shares().map(share => share * size)
  add_delayed(edit first, exposed, @exposure.first, @incubation)
  if @has_spread and @earliest_onset() < day_count {
    infected = first[@earliest_onset()..].map(cases => cases * F64(@spread_rate) / 10.0)
    add_delayed(edit second, infected, @earliest_onset(), @gap)
  }

  Waves { first, second }
}

// `people` has a number for each day from `start`. Each is shared out over the days of the delay.
fn add_delayed(edit wave: [F64], people: [F64], start: Int, delay: Curve) {
  claim every day in 0..wave.size {
    if day < start + delay.first or day >= start + people.size + delay.last {
      identical(wave[day], old wave[day])
    }
  }

  shares = delay.shares()
  for day in start + delay.first..wave.size {
    for wait, share in shares {
      source = day - start - delay.first - wait
      if 0 <= source < people.size { wave[day] += people[source] * share }
    }
  }
}
