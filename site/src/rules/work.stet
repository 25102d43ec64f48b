// The volunteer's work on each village, as it's saved.
import json { Json }
import ./calendar { Day, march }
import ./curve { Curve }
import ./finding { Mark, Misfits }
import ./places { Place }
import ./theory { Theory }

// This is wrong for every village, so there's always something to drag.
const first_guess = Theory {
  exposure: Curve(march(15), march(16), march(18)),
  incubation: Curve(3, 5, 7),
}

// `named` has the days of the gatherings in the volunteer's finding, once they've given one.
// `misfits` is noted at that moment, so that moving the curves afterward can't change the mark.
pub data Work {
  guess: Theory = first_guess,
  named: List<Day>? = none,
  misfits: Misfits? = none,
  round: Int = 1,
}

Work is Json

// Everything that a volunteer can do to their work. A finding comes with the curves that they were
// looking at, and an undo with the work that was cleared.
pub type Step =
  | move_curves(Theory)
  | give_finding(named: List<Day>, seen: Theory)
  | withdraw_finding
  | start_over
  | undo_start_over(Work)
  | next_round

// `work` is private, so that other files can only change it by a Step.
pub type Casebook { work: Map<Place, Work> = Map() }
pub Casebook is Json

pub fn Casebook.new() -> Casebook { Casebook {} }

pub fn Casebook.work_on(self, place: Place) -> Work { @work.get(place) else Work {} }

pub fn Casebook.mark_for(self, place: Place) -> Mark? {
  done = @work_on(place)
  days = try done.named
  supported = place.village(round: done.round).fair_suspects().map(gathering => gathering.day)
  finding.mark(days, supported, done.misfits)
}

// `round` is the one that the volunteer was looking at, which may be over if their tab was asleep.
// This returns the work as it was before the step, or none if the step was for another round.
pub fn Casebook.apply(edit self, place: Place, round: Int, step: Step) -> Work? {
  before = @work_on(place)
  if before.round != round { return none }
  @work[place] = match step {
    :move_curves(guess) => Work { ..before, guess }
    :give_finding(named, seen) => Work {
      ..before,
      named,
      misfits: finding.weigh(named, seen, place.village(round: round)),
    }
    :withdraw_finding => Work { ..before, named: none, misfits: none }
    :start_over => Work { round }
    :undo_start_over(cleared) if before.named is none => Work { ..cleared, round }
    :undo_start_over(cleared) => Work { ..before, guess: cleared.guess }
    :next_round => Work { round: round + 1 }
  }

  before
}
