import crc
import ./fit { Fit, close_fit_limit }
import ./ranking { rank }
import ./tally { Tally }

fn supported_names(village: Village) -> List<Text> { village.supported().map(it => it.name) }

test "each village's tally supports the lesson that it's meant to teach" {
  expect supported_names(alder_ford()) == ["Wedding"]
  expect supported_names(kiln_hill()) == ["Naming feast"]
  expect supported_names(reed_crossing()) == ["Cattle market"]
  expect supported_names(two_bridges()) == ["Bridge feast", "Saturday market"]
  expect supported_names(stony_field()) == [] and stony_field().source() is none
}

test "nothing fits Kiln Hill without household spread" {
  var village = kiln_hill()
  village.truth.has_spread = false
  expect supported_names(village) == []
}

test "Reed Crossing's source is missed if its missing days are taken for zeros" {
  expect supported_names(Village { ..reed_crossing(), skipped: [] }) == []
}

test "gatherings are in order, on days of their own" (place: Place) {
  days = place.village().gatherings.map(it => it.day)
  for i in 1..days.size { expect days[i - 1] < days[i] }
}

test "the true theory is a close fit in at least 95 outbreaks of 100" {
  truth = Place.all[each(0..5)].village().truth
  var close = 0
  for seed in 0..100 {
    tally = Tally(write_notebook(truth, 30, seed: seed), [])
    if Fit(tally, truth).misfit <= close_fit_limit(tally) { close += 1 }
  }

  expect close >= 95
}

// Sums up each village's notebook, and its misfit and ranking under the true curves.
fn checksum(villages: [Village]) -> u32 {
  var text = ""
  for village in villages {
    for report in village.reports { text.add("{report.person} {report.day}, ") }
    text.add("{Fit(village.tally(), village.truth).misfit}: ")
    for one in rank(village.tally(), village.truth, village.gatherings) {
      text.add("{one.trial.gathering.name} {one.trial.misfit} {one.standing.name}, ")
    }
  }

  crc.crc32(0, text)
}

// A class shares a round by its number, and saved work has only that number and not the village. So
// a change to how villages are made up, even one more random draw, would swap the tally under both.
test "the villages and the practice rounds never change their notebooks, misfits or rankings" {
  expect checksum(Place.all[..5].map(place => place.village())) == 92869141
  expect checksum(List.filled_by(200, i => practice_village(i + 1))) == 1524622411
}
