// Lays a theory over a tally, and measures how well they agree.
import ./calendar { Day, day_count }
import ./tally { Count, Tally }
import ./theory { Theory, Waves }

// A village has about one unrelated case a week. Without this, a single stray case would rule out
// every theory that didn't reach it.
pub const stray_cases_a_day = 0.15

// `room` is the most cases that the theory could give on this day, allowing for chance.
pub type DayFit {
  pub readonly key day: Day,
  pub readonly count: Count,
  pub readonly first_wave: F64,
  pub readonly second_wave: F64,
  room: Size,
}
  claim @room == room_for(@first_wave + @second_wave)

// `misfit` is the Poisson deviance, in whole points. Lower is better.
pub data Fit { days: List<DayFit>, misfit: Size }

// A day that was counted, and the share of the exposure's size that a theory expects on it.
data Observation { cases: Size, share: F64 }

pub fn DayFit.expected(self) -> F64 { @first_wave + @second_wave }

pub fn DayFit.explained(self) -> Size { min(@count.known_cases(), @room) }

pub fn DayFit.unexplained(self) -> Size {
  claim result + @explained() == @count.known_cases()

  // No case is shown as unexplained on a day that has no more of them than were expected.
  claim if F64(@count.known_cases()) <= @expected() <= 1e12 { result == 0 }

  proof room_covers_the_expected(@count.known_cases(), @expected(), @room)
  max(@count.known_cases() - @room, 0)
}

pub fn DayFit.misfit(self) -> F64 {
  // A missing day is evidence of nothing, whatever was expected on it.
  claim if @count is :missing { result == 0.0 }

  // A day with no cases is evidence, and costs more the more that was expected.
  claim if @count is :counted(0) and 0.0 <= @expected() <= 1e12 {
    result >= 2.0 * @expected() + 0.29
  }

  :counted(cases) = @count else return 0.0
  (seen, expected) = (F64(cases), @expected() + stray_cases_a_day)
  surprise = if cases == 0 { 0.0 } else { seen * (seen / expected).ln() }
  2.0 * (surprise + expected - seen)
}

pub fn Fit.new(tally: Tally, theory: Theory) -> Fit {
  claim result.days.size == day_count
  claim every day in 0..day_count {
    result.days[day].day == day and result.days[day].count == tally.counts[day]
  }

  // No illness is explained unless it began after the exposure did.
  claim every fitted in result.days {
    if fitted.day <= theory.exposure.first { fitted.expected() == 0.0 and fitted.explained() == 0 }
  }

  // Each day expects what the theory's waves give it, and explains all the cases that they allow.
  spec sized = theory.waves(likeliest_size(tally.total(), observations(tally, theory.waves(1.0))))
  claim every day, fitted in result.days {
    identical(fitted.first_wave, sized.first[day])
      and identical(fitted.second_wave, sized.second[day])
      and fitted.explained()
        == min(tally.counts[day].known_cases(), room_for(sized.first[day] + sized.second[day]))
  }

  // The misfit adds up every day that was counted, and no other.
  claim result.misfit
    == whole(result.days.filter(it => it.count is not :missing).sum(it => it.misfit()))

  claim result.explained() + result.unexplained() == tally.onsets.size

  waves = theory.waves(likeliest_size(tally.total(), observations(tally, theory.waves(1.0))))
  var days = List<DayFit>()
  for day, count in tally.counts {
    (first_wave, second_wave) = (waves.first[day], waves.second[day])
    days.push(DayFit {
      day,
      count,
      first_wave,
      second_wave,
      room: room_for(first_wave + second_wave),
    })
  }

  Fit { misfit: whole(days.filter(it => it.count is :counted(_)).sum(it => it.misfit())), days }
}

pub fn Fit.explained(self) -> Int { @days.sum(fitted => fitted.explained()) }

pub fn Fit.unexplained(self) -> Int { @days.sum(fitted => fitted.unexplained()) }

// Chance alone costs the true theory up to about a point for each day that was counted, so a fit is
// close if it's not far above that.
pub fn close_fit_limit(tally: Tally) -> Size { tally.counted_days() * 5 / 4 }

// Two standard deviations above what's expected, which chance passes on about one day in forty.
fn room_for(expected: F64) -> Size {
  claim if expected <= 0.0 { result == 0 }
  claim if 0.0 < expected <= 1e12 {
    (F64(result) - (expected + 2.0 * expected.sqrt())).abs() <= 0.51
  }

  if expected <= 0.0 { return 0 }
  whole(expected + 2.0 * expected.sqrt())
}

fn whole(number: F64) -> Size { number.round().to_int_clamped(0, 1 << 48) }

// Finds the size of first wave that makes the counted days most likely, by halving. It's at least a
// third of the tally, or a curve that missed the cases would shrink to nothing and couldn't be
// seen. It's at most twice the tally, or a theory could hide thousands of cases in the missing
// days.
fn likeliest_size(total: Size, counted: [Observation]) -> F64 {
  var low = F64(total) / 3.0, high = 2.0 * F64(total)
  for _ in 0..20 {
    middle = (low + high) / 2.0
    if is_too_small(middle, counted) { low = middle } else { high = middle }
  }

  low
}

// Whether the log of the likelihood is still rising at this size.
fn is_too_small(size: F64, counted: [Observation]) -> Bool {
  counted.sum(it => it.share * (F64(it.cases) / (size * it.share + stray_cases_a_day) - 1.0)) > 0.0
}

// `unit` is the waves that would follow from one person's exposure.
fn observations(tally: Tally, unit: Waves) -> List<Observation> {
  proved require unit.first.size == day_count and unit.second.size == day_count

  // There's one for each day that was counted, even if nobody fell ill, and none for a missing day.
  spec counted_days = range_list(0, day_count).filter(day => tally.counts[day] is :counted(_))
  claim identical(result, counted_days.map(day => Observation {
    cases: tally.counts[day].known_cases(),
    share: unit.first[day] + unit.second[day],
  }))

  var counted = List<Observation>()
  for day, count in tally.counts {
    :counted(cases) = count else continue
    counted.push(Observation { cases, share: unit.first[day] + unit.second[day] })
  }

  counted
}

// However many cases a theory puts on the missing days, its wave is given the same size.
pub proof fn missing_days_dont_size_the_wave(tally: Tally, one: Waves, other: Waves) {
  require [one.first, one.second, other.first, other.second].all(wave => wave.size == day_count)
  require every day, count in tally.counts {
    count is :missing
      or (identical(one.first[day], other.first[day])
        and identical(one.second[day], other.second[day]))
  }

  claim identical(
    likeliest_size(tally.total(), observations(tally, one)),
    likeliest_size(tally.total(), observations(tally, other)),
  )
}

proof fn room_covers_the_expected(cases: Size, expected: F64, room: Size) {
  require room == room_for(expected)
  claim if F64(cases) <= expected <= 1e12 { cases <= room }

  if 0.0 < expected <= 1e12 and F64(cases) <= expected { prove 0.0 <= expected.sqrt() <= 2e6 }
}
