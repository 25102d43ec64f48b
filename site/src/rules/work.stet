// The volunteer's work on each village, as it's saved.
import json { Json }
import ./calendar { Day, march }
import ./curve { Curve }
import ./finding { Mark, Misfits }
import ./places { Place }
import ./theory { Theory }

// This is wrong for every village, so there's always something to drag.
const first_guess = Theory {
  exposure: Curve(march(15), march(16), march(18)),
  incubation: Curve(3, 5, 7),
}

// `named` has the days of the gatherings in the volunteer's finding, once they've given one.
// `misfits` is noted at that moment, so that moving the curves afterward can't change the mark.
pub data Work {
  guess: Theory = first_guess,
  named: List<Day>? = none,
  misfits: Misfits? = none,
  round: Int = 1,
}

Work is Json

pub data Casebook { work: Map<Place, Work> = Map() }
Casebook is Json

pub fn Casebook.work_on(self, place: Place) -> Work { @work.get(place) else Work {} }

pub fn Casebook.mark_for(self, place: Place) -> Mark? {
  done = @work_on(place)
  days = try done.named
  supported = place.village(round: done.round).fair_suspects().map(gathering => gathering.day)
  finding.mark(days, supported, done.misfits)
}
