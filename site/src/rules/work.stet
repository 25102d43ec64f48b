// The volunteer's work on each village, as it's saved.
import json { Json }
import ./asked { Asked, Whom }
import ./calendar { Day, march }
import ./comparison { Counts }
import ./curve { Curve }
import ./finding { Mark, Misfits }
import ./places { Place }
import ./ranking { rank, suspects }
import ./theory { Change, Theory }

// This is wrong for each village of the course, so that there's something to drag. It happens to
// fit about one practice round in thirty.
pub const first_guess = Theory {
  exposure: Curve(march(15), march(16), march(18)),
  incubation: Curve(3, 5, 7),
}

// `named` has the days of the gatherings in the volunteer's finding, once they've given one.
// `misfits` and `backing` are noted at that moment, so that no later curve or interview can change
// the mark.
//
// The rest is so that Undo can tell which work is newer. `ever_named` and `ever_asked` count the
// round's findings and interviews, even cleared ones. For a finding or interviews that Undo has
// brought back, `named_at` or `asked_at` is what that count was when they were new.
pub data Work {
  guess: Theory = first_guess,
  named: List<Day>? = none,
  misfits: Misfits? = none,
  backing: Counts? = none,
  round: Int = 1,
  asked: Asked = Asked(),
  ever_asked: Int = 0,
  ever_named: Int = 0,
  named_at: Int? = none,
  asked_at: Int? = none,
}

Work is Json

// Everything that a volunteer can do to their work. A finding comes with the curves and the
// interviews that they were looking at. An undo comes with the work that was cleared, and the only
// curves that it may replace.
pub type Step =
  | move_curves(Change)
  | ask(Whom)
  | give_finding(named: List<Day>, seen: Theory, heard: Asked)
  | start_over
  | undo_start_over(cleared: Work, replaceable: Theory)
  | next_round

// `work` is private, so that other files can only change it by a Step.
pub type Casebook { work: Map<Place, Work> = Map() }
pub Casebook is Json

pub fn Casebook.new() -> Casebook { Casebook {} }

pub fn Casebook.work_on(self, place: Place) -> Work { @work.get(place) else Work {} }

pub fn Casebook.mark_for(self, place: Place) -> Mark? {
  // A mark depends on the round and on what was saved with the finding, and on nothing else.
  spec saved = @work_on(place)
  claim result == earned(place, saved.round, saved.named, saved.misfits, saved.backing)

  done = @work_on(place)
  days = try done.named
  supported = place.village(round: done.round).fair_suspects().map(gathering => gathering.day)
  finding.mark(days, supported, done.misfits, backing: done.backing)
}

// `round` is the one that the volunteer was looking at, which may be over if their tab was asleep.
// This returns the work as it was before the step, or none if the step was for another round.
pub fn Casebook.apply(edit self, place: Place, round: Int, step: Step) -> Work? {
  spec was = old @work_on(place)
  claim if was.round == round {
    result == was and @work_on(place) == was.after(step, place)
  } else {
    result is none and identical(self, old self)
  }

  claim every other: Place {
    other == place or @work_on(other) == (old self).work_on(other)
  }

  // No village's mark, or the figures in it, is changed by moving a curve or by an interview.
  claim if step is :move_curves(_) | :ask(_) {
    every at: Place { @mark_for(at) == (old self).mark_for(at) }
  }

  before = @work_on(place)
  if before.round != round { return none }
  @work[place] = before.after(step, place)
  before
}

pub fn Work.finding_number(self) -> Int { @named_at else @ever_named }

pub fn Work.interview_number(self) -> Int { @asked_at else @ever_asked }

// Work that has never been cleared is newer than any that has.
fn is_newer(restored_from: Int?, cleared_number: Int) -> Bool {
  restored_from is none or restored_from is some(number) and number > cleared_number
}

// Whether this has a finding that was given after the one in `cleared`.
fn Work.has_newer_finding(self, cleared: Work) -> Bool {
  @named is not none and is_newer(@named_at, cleared.finding_number())
}

// Whether this has an interview that was held after those in `cleared`, or if there were none,
// after it was cleared.
pub fn Work.has_newer_interviews(self, cleared: Work) -> Bool {
  claim result
    == (@asked.people.size > 0
      and (@asked_at is none or @interview_number() > cleared.interview_number()))

  not @asked.people.is_empty() and is_newer(@asked_at, cleared.interview_number())
}

pub fn Work.after(self, step: Step, place: Place) -> Work {
  claim match step {
    :move_curves(change) => result.guess == @guess.after(change) and has_same_finding(result, self)
    :ask(_) => result.guess == @guess and has_same_finding(result, self)
    :give_finding(named, seen, heard) => result.guess == @guess
      and result.named == named
      and result.misfits == finding.weigh(named, seen, place.village(round: @round))
      and result.backing == finding.backing_for(named, heard, place.village(round: @round))
    :start_over | :next_round => result.guess == first_guess and has_no_finding(result)
    :undo_start_over(cleared, replaceable) => has_same_finding(
      result,
      if @has_newer_finding(cleared) or cleared.named is none { self } else { cleared },
    ) and result.guess == if @guess == replaceable { cleared.guess } else { @guess }
  }

  claim result.asked == match step {
    :ask(whom) => @asked.after(whom, place.village(round: @round))
    :start_over | :next_round => Asked()
    :undo_start_over(cleared, _) => if @has_newer_interviews(cleared) or cleared.asked == Asked() {
      @asked
    } else {
      cleared.asked
    }
    else => @asked
  }

  claim result.ever_asked == match step {
    :ask(_) => @ever_asked + result.asked.people.size - @asked.people.size
    :next_round => 0
    else => @ever_asked
  }

  // A finding is only lost to a later one, a fresh start or a new round, and a round is never gone
  // back on. These cover any step that's added later.
  spec is_replaced = match step {
    :give_finding(_, _, _) | :start_over | :next_round => true
    :undo_start_over(cleared, _) =>
      cleared.named is not none and @named_at is some(number) and number <= cleared.finding_number()
    else => false
  }

  claim if @named is not none and not is_replaced { has_same_finding(result, self) }
  claim result.round == if step is :next_round { @round + 1 } else { @round }

  match step {
    :move_curves(change) => Work { ..self, guess: @guess.after(change) }
    :ask(whom) => {
      asked = @asked.after(whom, place.village(round: @round))
      if asked == @asked { return self }
      Work { ..self, asked, ever_asked: @ever_asked + 1, asked_at: none }
    }
    :give_finding(named, seen, heard) => {
      village = place.village(round: @round)
      misfits = finding.weigh(named, seen, village)
      backing = finding.backing_for(named, heard, village)
      Work { ..self, named, misfits, backing, ever_named: @ever_named + 1, named_at: none }
    }
    :start_over => Work { round: @round, ever_asked: @ever_asked, ever_named: @ever_named }
    :undo_start_over(cleared, replaceable) => {
      var work = self
      if @guess == replaceable { work.guess = cleared.guess }
      if cleared.named is not none and not @has_newer_finding(cleared) {
        work.named = cleared.named
        work.misfits = cleared.misfits
        work.backing = cleared.backing
        work.named_at = cleared.finding_number()
      }

      if not cleared.asked.people.is_empty() and not @has_newer_interviews(cleared) {
        work.asked = cleared.asked
        work.asked_at = cleared.interview_number()
      }

      work
    }
    :next_round => Work { round: @round + 1 }
  }
}

pub spec fn has_same_finding(one: Work, other: Work) -> Bool {
  one.named == other.named and one.misfits == other.misfits and one.backing == other.backing
}

spec fn has_no_finding(work: Work) -> Bool {
  work.named is none and work.misfits is none and work.backing is none
}

// A finding is marked against the suspects that the true incubation and spread would give.
spec fn earned(
  place: Place,
  round: Int,
  named: List<Day>?,
  misfits: Misfits?,
  backing: Counts?,
) -> Mark? {
  village = place.village(round: round)
  supported = suspects(rank(village.tally(), village.truth, village.gatherings))
  finding.mark(try named, supported.map(gathering => gathering.day), misfits, backing: backing)
}
