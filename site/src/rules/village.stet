// One exercise: what the volunteer is given, and the truth that's kept back until the end.
import ./calendar { Day, Gathering }
import ./curve { Curve }
import ./ranking
import ./tally { Report, Tally }
import ./theory { Delay, Theory }

// These incubations are rounded for teaching, and aren't for diagnosis.
pub table Illness | label: Str        | incubation: Delay {
  norovirus       | "Norovirus"       | Curve(1, 1, 2)
  shigella        | "Shigella"        | Curve(1, 2, 4)
  cholera         | "Cholera"         | Curve(1, 2, 5)
  campylobacter   | "Campylobacter"   | Curve(2, 3, 6)
  e_coli          | "E. coli O157"    | Curve(2, 4, 8)
  cryptosporidium | "Cryptosporidium" | Curve(2, 7, 10)
}

// `happened` is what really happened, and what there is to learn from it. `next_step` is advice to
// follow that, unless the interviews have settled it. `interview_seed` decides who the well
// neighbors are, and what everyone answers.
pub data Village {
  story: Text,
  illness: Illness,
  gatherings: List<Gathering>,
  skipped: List<Day> = [],
  reports: List<Report>,
  truth: Theory,
  happened: Text,
  next_step: Text? = none,
  interview_seed: Int,
}

pub fn Village.tally(self) -> Tally { Tally(@reports, @skipped) }

// The gathering at which people were really exposed, if it was at one.
pub fn Village.source(self) -> Gathering? {
  @gatherings.first_where(gathering => Curve.on(gathering.day) == @truth.exposure)
}

// The gatherings that the tally supports, which are the suspects under the true incubation and
// spread.
pub fn Village.supported(self) -> List<Gathering> {
  ranking.suspects(ranking.rank(@tally(), @truth, @gatherings))
}
