// Whether an outbreak can be called over, at the end of the calendar's last day.
import ./calendar { Day, day_count, last_day }
import ./tally { Tally }
import ./village { Illness }

// `quiet_days` are the days in a row, ending with today, that were counted and had no new case.
// `missing_day` is the latest day that wasn't counted, if that came after the latest case.
pub data Watch { latest_case: Day?, missing_day: Day?, quiet_days: Int, needed_days: Int }

pub fn Watch.new(tally: Tally, illness: Illness) -> Watch {
  // It's over just when each day of the full wait was counted, and had no new case.
  spec wait = 2 * illness.incubation.last
  claim result.needed_days == wait
  claim result.is_over()
    == every day in day_count - wait..day_count { tally.counts[day] == :counted(0) }

  // A village is never told that it's over while someone fell ill recently, or may have unseen.
  claim if result.is_over() {
    every _, onset in tally.onsets { last_day - onset >= wait }
  }

  claim if result.is_over() {
    every day in 0..day_count { tally.counts[day] is not :missing or last_day - day >= wait }
  }

  // The quiet days run back from today, as far as they can.
  spec first_quiet = day_count - result.quiet_days
  claim 0 <= first_quiet <= day_count
  claim every day in first_quiet..day_count { tally.counts[day] == :counted(0) }
  claim first_quiet == 0 or tally.counts[first_quiet - 1] != :counted(0)

  // A missing day is named just when it's what they stop at.
  claim every day in 0..day_count {
    (result.missing_day == day) == (day == first_quiet - 1 and tally.counts[day] is :missing)
  }

  // Someone fell ill on the latest case's day, and nobody did after it.
  claim if result.latest_case is some(latest) { tally.onsets.values().has(latest) }
  claim every _, onset in tally.onsets { result.latest_case is some(latest) and onset <= latest }

  prove every _, onset in tally.onsets { tally.counts[onset].known_cases() > 0 }

  // Someone may have fallen ill on a missing day, so it starts the wait again as a case does.
  restart = tally.counts.find_last_where(count => count != :counted(0))
  Watch {
    latest_case: tally.onsets.values().max(),
    missing_day: if restart is some(day) and tally.counts[day] is :missing { day } else { none },
    quiet_days: if restart is some(day) { last_day - day } else { day_count },
    needed_days: 2 * illness.incubation.last,
  }
}

pub fn Watch.is_over(self) -> Bool { @quiet_days >= @needed_days }

// The days that are still needed, if nobody else falls ill.
pub fn Watch.days_left(self) -> Int {
  require not @is_over()
  claim result >= 1 and @quiet_days + result == @needed_days

  @needed_days - @quiet_days
}
