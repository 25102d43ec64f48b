// Turns the reports in a volunteer's notebook into a count for each day.
import ./calendar { Day, day_count }

// A note that someone fell ill on a day. The same person may be reported more than once.
// `is_from_source` is kept from the volunteer, and is false for a housemate or an unrelated case.
pub data Report { person: Text, day: Day, is_from_source: Bool = false }

// A missing day is one that nobody knows about, which isn't the same as `:counted(0)`.
pub type Count = missing | counted(Size)

pub fn Count.known_cases(self) -> Size {
  match self {
    :missing => 0
    :counted(cases) => cases
  }
}

// `onsets` has the one day on which each person is counted.
pub type Tally { pub readonly onsets: Map<Text, Day>, pub readonly counts: List<Count> }
  claim @counts.size == day_count
  // Each day counts just the people whose illness began on it.
  claim every day in 0..day_count {
    @counts[day].known_cases() == @onsets.values().count(onset => onset == day)
  }
  // Nobody is lost or counted twice.
  claim @counts.sum(count => count.known_cases()) == @onsets.size

// `skipped` lists the days on which nobody made the round of the houses.
pub fn Tally.new(reports: [Report], skipped: [Day]) -> Tally {
  // Everyone who was reported is counted, on the earliest day given for them, and nobody else is.
  claim every report in reports {
    result.onsets.get(report.person) is some(onset) and onset <= report.day
  }

  claim every person, onset in result.onsets {
    any report in reports { report.person == person and report.day == onset }
  }

  // A day is missing just when its round was skipped and no illness is known to have begun on it.
  claim every day in 0..day_count {
    (result.counts[day] is :missing) == (skipped.has(day) and not result.onsets.values().has(day))
  }

  onsets = earliest_onsets(reports)
  Tally { counts: count_by_day(onsets.values(), skipped), onsets }
}

pub fn Tally.total(self) -> Size {
  claim result == @counts.sum(count => count.known_cases())

  @onsets.size
}

// How many people had fallen ill by the end of a day.
pub fn Tally.ill_by(self, day: Day) -> Int {
  claim result == @onsets.values().count(onset => onset <= day)

  proof first_days_add_up(@counts, @onsets.values(), day + 1)
  @counts[..day + 1].sum(count => count.known_cases())
}

pub fn Tally.missing_days(self) -> Size { @counts.count(count => count is :missing) }

pub fn Tally.counted_days(self) -> Size { @counts.count(count => count is not :missing) }

fn earliest_onsets(reports: [Report]) -> Map<Text, Day> {
  var onsets = Map<Text, Day>()
  for report in reports {
    onsets[report.person] = min(report.day, onsets.get(report.person) else report.day)
  }

  onsets
}

fn count_by_day(onsets: [Day], skipped: [Day]) -> List<Count> {
  var counts = List.filled_by(day_count, day => if skipped.has(day) {
    Count.missing
  } else {
    Count.counted(0)
  })

  for done, onset in onsets {
    invariant counts.sum(count => count.known_cases()) == done
    invariant every day in 0..day_count {
      counts[day].known_cases() == onsets[..done].count(other => other == day)
        and (counts[day] is :missing) == (skipped.has(day) and not onsets[..done].has(day))
    }

    counts[onset] = :counted(counts[onset].known_cases() + 1)
  }

  counts
}

// By induction on the number of days.
proof fn first_days_add_up(counts: [Count], onsets: [Day], days: Int) {
  require 0 <= days <= counts.size
  require every day in 0..days {
    counts[day].known_cases() == onsets.count(onset => onset == day)
  }

  claim counts[..days].sum(count => count.known_cases()) == onsets.count(onset => onset < days)

  if days > 0 { first_days_add_up(counts, onsets, days - 1) }
}
