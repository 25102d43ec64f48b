// Makes up a volunteer's notebook, by letting a theory play out one person at a time.
import random { Rng }
import ./calendar { Day, day_count }
import ./curve { Curve }
import ./tally { Report }
import ./theory { Theory }

const stray_cases = 3
const repeated_reports = 3

const given_names = names("""
  Abena Adil Alma Amara Anil Asha Bao Bruno Celia Chidi Dalia Dawit Elena Emeka Farah Gita Hana
  Idris Ines Jomo Kavi Lina Luis Malia Marta Musa Nadia Noor Omar Paulo Rosa Sami Tala Tomas Yara
  """)

const family_names = names("""
  Abara Bakari Banda Costa Das Diallo Duarte Haddad Juma Kamau Khan Lama Lopes Mensah Moyo Naidu
  Novak Okoro Osei Quispe Rai Ramos Reyes Santos Sesay Silva Tembo Toure Tran Vega Waweru Zulu
  """)

data Patient { family: Text, onset: Int, is_from_source: Bool = false }

fn names(text: Str) -> List<Text> { text.words().list().map(word => Text(word)) }

// Anyone who falls ill on a skipped day, or after the calendar ends, is never reported.
pub fn write_notebook(
  truth: Theory,
  size: Size,
  seed: Int = 0,
  skipped: [Day] = [],
) -> List<Report> {
  var rng = random.new(seed), reports = List<Report>()
  for patient in fall_ill(truth, size, edit rng) {
    day = visited_day(patient.onset, skipped) else continue
    person = unused_name(patient.family, reports, edit rng) else continue
    reports.push(Report { person, day, is_from_source: patient.is_from_source })
  }

  // A few people are still ill on the next round, and get written down again.
  for report in rng.sample(reports, min(repeated_reports, reports.size)) {
    reports.push(Report { ..report, day: visited_day(report.day + 1, skipped) else continue })
  }

  reports.sorted_by(report => (report.day, report.person))
}

// Everyone else in the village, in the order in which the volunteer comes to them.
pub fn well_neighbors(reports: [Report], seed: Int) -> List<Text> {
  claim every report in reports { not result.has(report.person) }

  var rng = random.new(seed)
  var everyone = family_names.flat_map(family => given_names.map(given => "{given} {family}"))
  rng.shuffle(edit everyone)
  everyone.filter(name => not reports.any(report => report.person == name))
}

fn fall_ill(truth: Theory, size: Size, edit rng: Rng) -> List<Patient> {
  var patients = List<Patient>()
  for _ in 0..size {
    family = any_family(edit rng)
    onset = draw_day(truth.exposure, edit rng) + draw_day(truth.incubation, edit rng)
    patients.push(Patient { family, onset, is_from_source: true })
    if not truth.has_spread { continue }

    // Rounding up or down at random gives the right number of housemates on average.
    for _ in 0..(truth.spread_rate + rng.below(10)) / 10 {
      patients.push(Patient { family, onset: onset + draw_day(truth.gap, edit rng) })
    }
  }

  for _ in 0..stray_cases {
    patients.push(Patient { family: any_family(edit rng), onset: rng.below(day_count) })
  }

  patients
}

fn draw_day(curve: Curve, edit rng: Rng) -> Int {
  curve.first + (rng.weighted(curve.shares()) else panic("a curve always has some height"))
}

fn any_family(edit rng: Rng) -> Text { family_names[rng.below(family_names.size)] }

fn visited_day(day: Int, skipped: [Day]) -> Day? {
  on_calendar = try Day.of(day)
  if skipped.has(on_calendar) { none } else { on_calendar }
}

// People are told apart by their names, so no two may share one.
fn unused_name(family: Str, reports: [Report], edit rng: Rng) -> Text? {
  relatives = given_names.map(given => "{given} {family}")
  rng.choice(relatives.filter(name => not reports.any(report => report.person == name)))
}
