import ./calendar { march }
import ./places { Place }
import ./samples { tally_from }
import ./tally { Report }

// Shigella takes up to 4 days, so it needs 8.
fn watch_after(date: Int, skipped: [Day] = []) -> Watch {
  Watch(tally_from(march(date), [1], skipped: skipped), :shigella)
}

test "it's over on the day that the wait is complete, and not a day sooner" {
  expect watch_after(20).quiet_days == 8 and watch_after(20).is_over()
  expect not watch_after(21).is_over() and watch_after(21).days_left() == 1
  expect watch_after(28).quiet_days == 0 and watch_after(28).days_left() == 8
}

test "each illness needs twice its longest incubation" {
  expect Illness.all.map(it => Watch(Tally([], []), it).needed_days) == [4, 8, 10, 12, 16, 20]
}

test "a missing day after the latest case starts the wait again" {
  watch = watch_after(10, skipped: [march(25), march(15)])
  expect (watch.latest_case, watch.missing_day) == (some(march(10)), some(march(25)))
  expect watch.quiet_days == 3 and watch.days_left() == 5
  expect watch_after(10, skipped: [march(28)]).quiet_days == 0
  expect watch_after(10, skipped: [march(20)]).is_over()
}

test "a skipped day on or before the latest case changes nothing" {
  expect watch_after(20, skipped: [march(19), march(20)]) == watch_after(20)
}

test "a second report of the same person isn't a new case" {
  reports = [Report { person: "Ada", day: march(21) }, Report { person: "Ada", day: march(20) }]
  expect Watch(Tally(reports, []), :shigella) == watch_after(20)
}

test "a tally with no cases has no latest case, and every day is quiet" {
  watch = Watch(Tally([], []), :shigella)
  expect watch.latest_case is none and watch.missing_day is none and watch.quiet_days == 28
}

// This goes through the notebook a day at a time, as a volunteer would, and uses no tally.
fn quiet_days_by_hand(reports: [Report], skipped: [Day]) -> Int {
  var quiet = 0, seen = Set<Text>()
  for day in 0..day_count {
    known = seen.size
    for report in reports.filter(it => it.day == day) { seen.add(report.person) }
    quiet = if seen.size > known or skipped.has(day) { 0 } else { quiet + 1 }
  }

  quiet
}

test "any notebook's quiet days match a count by hand" (reports: List<Report>, skipped: List<Day>) {
  expect Watch(Tally(reports, skipped), :cholera).quiet_days == quiet_days_by_hand(reports, skipped)
}

test "the first 200 rounds' quiet days match a count by hand" {
  for round in 1..=200 {
    village = Place.practice.village(round: round)
    expect Watch(village.tally(), village.illness).quiet_days
      == quiet_days_by_hand(village.reports, village.skipped)
  }
}
