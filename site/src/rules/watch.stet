// Whether an outbreak can be called over, at the end of the calendar's last day.
import ./calendar { Day, day_count, last_day }
import ./tally { Tally }
import ./village { Illness }

// `quiet_days` are the days in a row, ending with today, that were counted and had no new case.
// `missing_day` is the latest day that wasn't counted, if that came after the latest case.
pub data Watch { latest_case: Day?, missing_day: Day?, quiet_days: Int, needed_days: Int }

pub fn Watch.new(tally: Tally, illness: Illness) -> Watch {
  // Someone may have fallen ill on a missing day, so it starts the wait again as a case does.
  restart = tally.counts.find_last_where(count => count != :counted(0))
  Watch {
    latest_case: tally.onsets.values().max(),
    missing_day: if restart is some(day) and tally.counts[day] is :missing { day } else { none },
    quiet_days: if restart is some(day) { last_day - day } else { day_count },
    needed_days: 2 * illness.incubation.last,
  }
}

pub fn Watch.is_over(self) -> Bool { @quiet_days >= @needed_days }

// The days that are still needed, if nobody else falls ill.
pub fn Watch.days_left(self) -> Int {
  require not @is_over()

  @needed_days - @quiet_days
}
