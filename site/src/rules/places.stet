// The villages of the course. Each has one thing to teach, and seeds that show it clearly.
import json { Json }
import ./calendar { Gathering, Occasion, march }
import ./curve { Curve }
import ./outbreak { write_notebook }
import ./practice { practice_village }
import ./theory { Theory }
import ./village { Illness, Village }

pub table Place | title: Str {
  alder_ford    | "Alder Ford"
  kiln_hill     | "Kiln Hill"
  reed_crossing | "Reed Crossing"
  two_bridges   | "Two Bridges"
  stony_field   | "Stony Field"
  practice      | "Practice"
}

Place is Json

// Only the practice village changes from one round to the next.
pub fn Place.village(self, round: Int = 1) -> Village {
  match self {
    :alder_ford => alder_ford()
    :kiln_hill => kiln_hill()
    :reed_crossing => reed_crossing()
    :two_bridges => two_bridges()
    :stony_field => stony_field()
    :practice => practice_village(round)
  }
}

fn on(date: Int, occasion: Occasion, name: Str) -> Gathering {
  Gathering { name, day: march(date), occasion }
}

fn alder_ford() -> Village {
  illness = Illness.campylobacter
  truth = Theory { exposure: Curve.on(march(7)), incubation: illness.incubation }
  Village {
    story: "Cramps and fever swept through Alder Ford straight after the Tuesday market, and "
      + "people want the food stalls closed. Are they blaming the right day?",
    illness,
    gatherings: [
      on(3, :meeting, "Council"),
      on(7, :wedding, "Wedding"),
      on(9, :market, "Tuesday market"),
      on(12, :games, "School sports"),
      on(20, :feast, "Harvest feast"),
    ],
    reports: write_notebook(truth, 34, seed: 2),
    interview_seed: 3,
    truth,
    happened: "The chicken at the wedding was undercooked. Illness peaks one incubation after "
      + "the exposure, so the gathering nearest the peak is often innocent.",
  }
}

fn kiln_hill() -> Village {
  illness = Illness.shigella
  truth = Theory {
    exposure: Curve.on(march(6)),
    incubation: illness.incubation,
    has_spread: true,
    gap: Curve(4, 6, 9),
    spread_rate: 7,
  }

  Village {
    story: "Kiln Hill thought that its dysentery was over, and then it came back, mostly in "
      + "families that had already had it. Did two gatherings go wrong, or only one?",
    illness,
    gatherings: [
      on(6, :feast, "Naming feast"),
      on(12, :market, "Pottery fair"),
      on(16, :meeting, "Savings club"),
      on(21, :games, "Football final"),
      on(24, :market, "Grain market"),
    ],
    reports: write_notebook(truth, 26, seed: 5),
    interview_seed: 2,
    truth,
    happened: "A cook at the naming feast was ill, and the guests took it home to their "
      + "families. A second, flatter wave doesn't need a second source.",
  }
}

fn reed_crossing() -> Village {
  illness = Illness.e_coli
  truth = Theory { exposure: Curve.on(march(9)), incubation: illness.incubation }
  skipped = [march(13), march(14), march(23)]
  Village {
    story: "Floods kept the volunteer out of Reed Crossing for three days. The tally seems to "
      + "show two small outbreaks with a lull between them. Was there a lull?",
    illness,
    gatherings: [
      on(2, :feast, "River feast"),
      on(5, :wedding, "Wedding"),
      on(9, :market, "Cattle market"),
      on(12, :games, "Boat race"),
      on(17, :meeting, "Flood meeting"),
    ],
    skipped,
    reports: write_notebook(truth, 44, seed: 2, skipped: skipped),
    interview_seed: 6,
    truth,
    happened: "Raw milk was sold at the cattle market. There was one large wave, and its peak "
      + "fell on days when nobody was counting. A gap in the tally isn't a gap in the illness.",
  }
}

fn two_bridges() -> Village {
  illness = Illness.cryptosporidium
  truth = Theory { exposure: Curve.on(march(7)), incubation: illness.incubation }
  Village {
    story: "A slow trickle of watery diarrhea has worried Two Bridges since its busiest weekend "
      + "of the year. The headman wants one name. How much can you honestly tell him?",
    illness,
    gatherings: [
      on(6, :market, "Saturday market"),
      on(7, :feast, "Bridge feast"),
      on(13, :games, "Swimming race"),
      on(18, :meeting, "Council"),
      on(23, :wedding, "Wedding"),
    ],
    reports: write_notebook(truth, 18, seed: 3),
    interview_seed: 4,
    truth,
    happened: "The juice at the bridge feast was mixed with river water, but this tally could "
      + "never have shown that. With few cases and a long incubation, two days side by side fit "
      + "alike.",
    next_step: "The next step is to ask the sick and the well which one they went to.",
  }
}

fn stony_field() -> Village {
  illness = Illness.cholera
  truth = Theory { exposure: Curve(march(5), march(11), march(20)), incubation: illness.incubation }
  Village {
    story: "For two weeks, someone new has fallen ill in Stony Field nearly every day, and each "
      + "family blames a different gathering. Could any one day have done this?",
    illness,
    gatherings: [
      on(4, :market, "Goat market"),
      on(7, :feast, "Planting feast"),
      on(11, :wedding, "Wedding"),
      on(14, :games, "Wrestling"),
      on(22, :meeting, "Council"),
    ],
    reports: write_notebook(truth, 62, seed: 4),
    interview_seed: 5,
    truth,
    happened: "A cracked latrine leaked into the well for over two weeks. When cases go on for much "
      + "longer than the incubation varies, look for a source that lasts, and not for a gathering.",
  }
}
