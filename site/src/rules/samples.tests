import ./calendar { Day }
import ./tally { Report, Tally }

// A tally with these counts on the days from `start`, and no other cases.
pub fn tally_from(start: Day, counts: [Int], skipped: [Day] = []) -> Tally {
  var reports = List<Report>()
  for offset, count in counts {
    for _ in 0..count {
      reports.push(Report { person: "Person {reports.size}", day: start + offset })
    }
  }

  Tally(reports, skipped)
}
