// The volunteer's work on each village, and the steps that change it.
import json { Json }
import ./asked { Asked, Whom }
import ./calendar { Day, march }
import ./curve { Curve }
import ./finding { Finding, Mark, backing_for, mark, weigh }
import ./numbering { Numbering }
import ./places { Place }
import ./ranking { rank, suspects }
import ./saved_work { SavedWork }
import ./theory { Change, Theory }
import ./village { Village }

// This is wrong for each village of the course, so that there's something to drag. It happens to
// fit about one practice round in thirty.
pub const first_guess = Theory {
  exposure: Curve(march(15), march(16), march(18)),
  incubation: Curve(3, 5, 7),
}

pub data Work {
  round: Int = 1,
  guess: Theory = first_guess,
  finding: Finding = Finding {},
  asked: Asked = Asked(),
  finding_numbers: Numbering = Numbering {},
  interview_numbers: Numbering = Numbering {},
}

// Everything that a volunteer can do to their work. A finding comes with the curves and the
// interviews that they were looking at. An undo comes with the work that was cleared, and the only
// curves that it may replace.
pub type Step =
  | move_curves(Change)
  | ask(Whom)
  | give_finding(named: List<Day>, seen: Theory, heard: Asked)
  | start_over
  | undo_start_over(cleared: Work, replaceable: Theory)
  | next_round

// What an Undo left in place because it was newer, which the volunteer is then told.
pub data Kept { curves: Bool = false, interviews: Bool = false }

// The work as it was before a step, and for an Undo, what it kept.
pub data Outcome { before: Work, kept: Kept }

// `work` is private, so that other files can only change it by a Step.
pub type Casebook { work: Map<Place, SavedWork> = Map() }
pub Casebook is Json

pub fn Casebook.new() -> Casebook { Casebook {} }

pub fn Casebook.work_on(self, place: Place) -> Work { @work.get(place)?.to_work() else Work {} }

pub fn Casebook.mark_for(self, place: Place) -> Mark? {
  // A mark depends on the round and on what was saved with the finding, and on nothing else.
  spec saved = @work_on(place)
  claim result == earned(place, saved.round, saved.finding)

  done = @work_on(place)
  days = try done.finding.named
  supported = place.village(round: done.round).supported().map(gathering => gathering.day)
  mark(days, supported, done.finding.misfits, backing: done.finding.backing)
}

// `round` is the one that the volunteer was looking at, which may be over if their tab was asleep.
// This returns none if the step was for another round.
pub fn Casebook.apply(edit self, place: Place, round: Int, step: Step) -> Outcome? {
  spec was = old @work_on(place)
  claim if was.round == round {
    result is some(outcome)
      and outcome.before == was
      and (@work_on(place), outcome.kept) == was.after(step, place)
  } else {
    result is none and identical(self, old self)
  }

  claim every other: Place {
    other == place or @work_on(other) == (old self).work_on(other)
  }

  // No village's mark, or the figures in it, is changed by moving a curve or by an interview.
  claim if step is :move_curves(_) | :ask(_) {
    every at: Place { @mark_for(at) == (old self).mark_for(at) }
  }

  before = @work_on(place)
  if before.round != round { return none }
  (after, kept) = before.after(step, place)
  @work[place] = SavedWork(after)
  Outcome { before, kept }
}

pub fn Work.after(self, step: Step, place: Place) -> (Work, Kept) {
  spec work = result.0
  claim match step {
    :move_curves(change) => work.guess == @guess.after(change) and work.finding == @finding
    :ask(_) => work.guess == @guess and work.finding == @finding
    :give_finding(named, seen, heard) => work.guess == @guess
      and work.finding.named == named
      and work.finding.misfits == weigh(named, seen, place.village(round: @round))
      and work.finding.backing == backing_for(named, heard, place.village(round: @round))
    :start_over | :next_round => work.guess == first_guess
      and work.finding == Finding { named: none, misfits: none, backing: none }
    :undo_start_over(cleared, replaceable) => {
      keeps_finding = @has_newer_finding(cleared) or cleared.finding.named is none
      work.finding == (if keeps_finding { @finding } else { cleared.finding })
        and work.guess == if @guess == replaceable { cleared.guess } else { @guess }
    }
  }

  claim work.asked == match step {
    :ask(whom) => @asked.after(whom, place.village(round: @round))
    :start_over | :next_round => Asked()
    :undo_start_over(cleared, _) => if @has_newer_interviews(cleared) or cleared.asked == Asked() {
      @asked
    } else {
      cleared.asked
    }
    else => @asked
  }

  claim work.interview_numbers.count == match step {
    :ask(_) => @interview_numbers.count + work.asked.people.size - @asked.people.size
    :next_round => 0
    else => @interview_numbers.count
  }

  // A finding is only lost to a later one, a fresh start or a new round, and a round is never gone
  // back on. These cover any step that's added later.
  spec is_replaced = match step {
    :give_finding(_, _, _) | :start_over | :next_round => true
    :undo_start_over(cleared, _) => cleared.finding.named is not none
      and @finding_numbers.restored is some(number)
      and number <= cleared.finding_numbers.in_place()
    else => false
  }

  claim if @finding.named is not none and not is_replaced { work.finding == @finding }
  claim work.round == if step is :next_round { @round + 1 } else { @round }

  // Only an Undo says that it kept something, and just when that's newer than what it cleared.
  claim result.1 == match step {
    :undo_start_over(cleared, replaceable) => Kept {
      curves: @guess != replaceable,
      interviews: @has_newer_interviews(cleared),
    }
    else => Kept { curves: false, interviews: false }
  }

  changed = match step {
    :move_curves(change) => Work { ..self, guess: @guess.after(change) }
    :ask(whom) => @after_asking(whom, place.village(round: @round))
    :give_finding(named, seen, heard) => Work {
      ..self,
      finding: Finding(named, seen, heard, place.village(round: @round)),
      finding_numbers: @finding_numbers.after_adding(),
    }
    :start_over => Work {
      round: @round,
      finding_numbers: @finding_numbers.after_clearing(),
      interview_numbers: @interview_numbers.after_clearing(),
    }
    :undo_start_over(cleared, replaceable) => return @after_undo(cleared, replaceable)
    :next_round => Work { round: @round + 1 }
  }

  (changed, Kept {})
}

fn Work.after_asking(self, whom: Whom, village: Village) -> Work {
  asked = @asked.after(whom, village)
  if asked == @asked { return self }
  Work { ..self, asked, interview_numbers: @interview_numbers.after_adding() }
}

// The curves, the finding and the interviews each come back, unless those in place are newer.
fn Work.after_undo(self, cleared: Work, replaceable: Theory) -> (Work, Kept) {
  kept = Kept { curves: @guess != replaceable, interviews: @has_newer_interviews(cleared) }
  var work = self
  if not kept.curves { work.guess = cleared.guess }
  if cleared.finding.is_given() and not @has_newer_finding(cleared) {
    work.finding = cleared.finding
    work.finding_numbers = @finding_numbers.after_restoring(cleared.finding_numbers)
  }

  if not cleared.asked.people.is_empty() and not kept.interviews {
    work.asked = cleared.asked
    work.interview_numbers = @interview_numbers.after_restoring(cleared.interview_numbers)
  }

  (work, kept)
}

// Whether this has a finding that was given after the one in `cleared`.
fn Work.has_newer_finding(self, cleared: Work) -> Bool {
  @finding.is_given() and @finding_numbers.is_newer_than(cleared.finding_numbers)
}

// Whether this has an interview that was held after those in `cleared`, or if there were none,
// after it was cleared.
fn Work.has_newer_interviews(self, cleared: Work) -> Bool {
  claim result
    == (@asked.people.size > 0
      and (@interview_numbers.restored is none
        or @interview_numbers.in_place() > cleared.interview_numbers.in_place()))

  not @asked.people.is_empty() and @interview_numbers.is_newer_than(cleared.interview_numbers)
}

// A finding is marked against the suspects that the true incubation and spread would give.
spec fn earned(place: Place, round: Int, given: Finding) -> Mark? {
  village = place.village(round: round)
  supported = suspects(rank(village.tally(), village.truth, village.gatherings))
  days = supported.map(gathering => gathering.day)
  mark(try given.named, days, given.misfits, backing: given.backing)
}
