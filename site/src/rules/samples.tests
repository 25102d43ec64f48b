import ./asked { Asked }
import ./calendar { Day }
import ./tally { Report, Tally }
import ./village { Village }

// A tally with these counts on the days from `start`, and no other cases.
pub fn tally_from(start: Day, counts: [Int], skipped: [Day] = []) -> Tally {
  var reports = List<Report>()
  for offset, count in counts {
    for _ in 0..count {
      reports.push(Report { person: "Person {reports.size}", day: start + offset })
    }
  }

  Tally(reports, skipped)
}

// The notebook's first 15 people.
pub fn first_fifteen(village: Village) -> List<Text> { village.tally().onsets.keys()[..15] }

// Those, and the first 15 well neighbors.
pub fn the_usual_30(village: Village) -> Asked {
  var asked = Asked()
  for person in first_fifteen(village) { asked = asked.after(:in_notebook(person), village) }
  for _ in 0..15 { asked = asked.after(:next_neighbor, village) }
  asked
}
