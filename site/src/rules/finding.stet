// Marks a volunteer's finding against what the tally supports, so that a lucky guess doesn't pass.
import json { Json }
import ./asked { Asked }
import ./calendar { Day }
import ./comparison { Counts, compare, lead }
import ./fit { Fit }
import ./ranking { Candidate, margin, rank, suspects }
import ./theory { Theory }
import ./village { Village }

// `named` is the lowest misfit among the gatherings that were named, or if none was, the misfit of
// the volunteer's own curves. `truth` is the misfit of the true curves.
pub data Misfits { named: Size, truth: Size }
Misfits is Json

// `named` has the days of the gatherings that the volunteer named, or is none until they've given a
// finding. The figures are noted at that moment, so that no later curve or interview can change the
// mark. Damaged work can have figures but no `named`, and they're then kept but never shown.
pub data Finding { named: List<Day>? = none, misfits: Misfits? = none, backing: Counts? = none }

// A mark without a tick has misfits if the finding followed the ranking, but the truth fits better.
pub type Mark =
  | sound
  | settled(Counts)
  | fits_as_well(Misfits)
  | too_sure(Misfits?)
  | too_broad(Misfits?)
  | mistaken(Misfits?)

// `seen` and `heard` are the curves and the interviews that the volunteer was looking at.
pub fn Finding.new(named: [Day], seen: Theory, heard: Asked, village: Village) -> Finding {
  Finding {
    named,
    misfits: weigh(named, seen, village),
    backing: backing_for(named, heard, village),
  }
}

pub fn Finding.is_given(self) -> Bool { @named is not none }

pub fn Mark.earns_tick(self) -> Bool { self is :sound | :settled(_) | :fits_as_well(_) }

// Each gathering is known by its day. To name none is to say that no gathering explains the tally.
// `misfits` and `backing` are what `weigh` and `backing_for` said when the finding was given.
pub fn mark(named: [Day], supported: [Day], misfits: Misfits?, backing: Counts? = none) -> Mark {
  spec leaves_one_out = any day in supported { not named.has(day) }
  spec adds_another = any day in named { not supported.has(day) }
  claim (result == :sound) == every day: Day { named.has(day) == supported.has(day) }

  // The interviews only choose among gatherings that the tally supports, and they come first.
  spec is_settled = backing is not none and named.size > 0 and leaves_one_out and not adds_another
  claim (result is :settled(_)) == is_settled
  claim if result is :settled(shown) { backing == shown }

  // The tick is for a finding that's sound, settled or about as good as the truth, and for no
  // other.
  spec is_as_good = misfits is some(both) and both.named <= both.truth + 6
  claim result.earns_tick() == (result == :sound or is_settled or is_as_good)

  // Too sure is some of the suspects and nobody else. Too broad is all of them and somebody else.
  claim if not is_as_good and not is_settled {
    (result is :too_sure(_)) == (named.size > 0 and leaves_one_out and not adds_another)
      and (result is :too_broad(_)) == (supported.size > 0 and adds_another and not leaves_one_out)
  }

  // Nobody is told that they were on the right track unless they named a real suspect.
  claim if result is :too_sure(_) | :too_broad(_) {
    any day in named { supported.has(day) }
  }

  // A finding that's clearly worse than the truth never passes, and the debrief can say why.
  claim if result is :fits_as_well(shown) { misfits == shown and shown.named <= shown.truth + 6 }
  claim if result is :too_sure(shown) | :too_broad(shown) | :mistaken(shown) { shown == misfits }

  names_all = supported.all(day => named.has(day))
  names_no_others = named.all(day => supported.has(day))
  if names_all and names_no_others { return :sound }
  names_some = names_no_others and not named.is_empty()
  if names_some and backing is some(counts) { return :settled(counts) }
  if misfits is some(both) and both.named <= both.truth + margin { return :fits_as_well(both) }
  if names_some { return :too_sure(misfits) }
  if names_all and not supported.is_empty() { return :too_broad(misfits) }
  :mistaken(misfits)
}

// The counts of the row that the interviews point to, if the finding names just that gathering.
pub fn backing_for(named: [Day], asked: Asked, village: Village) -> Counts? {
  spec compared = compare(village, asked)
  claim match lead(compared.map(row => row.score())) {
    :points_to(:gathering(blamed)) => if names_just(named, blamed.day) {
      any row in compared { row.topic == :gathering(blamed) and result == row.counts() }
    } else {
      result is none
    }
    else => result is none
  }

  rows = compare(village, asked)
  :points_to(:gathering(gathering)) = lead(rows.map(row => row.score())) else return none
  if named.is_empty() or named.any(day => day != gathering.day) { return none }
  prove named[0] == gathering.day
  rows.first_where(row => row.topic == :gathering(gathering)).map(row => row.counts())
}

spec fn names_just(named: [Day], blamed: Day) -> Bool {
  named.has(blamed) and every day in named { day == blamed }
}

// Sets a finding beside the truth, if it follows from the volunteer's curves and the clinic's word.
pub fn weigh(named: [Day], guess: Theory, village: Village) -> Misfits? {
  spec ranked = rank(village.tally(), guess, village.gatherings)
  claim (result is not none) == follows_the_evidence(named, guess, village)
  claim if result is some(misfits) {
    misfits.truth == Fit(village.tally(), village.truth).misfit
      and if named.size == 0 {
        misfits.named == Fit(village.tally(), guess).misfit
      } else {
        misfits.named == lowest_misfit(named, ranked)
      }
  }

  tally = village.tally()
  candidates = rank(tally, guess, village.gatherings)
  if guess.incubation != village.illness.incubation { return none }
  if not names_the_suspects(named, candidates) { return none }
  truth = Fit(tally, village.truth).misfit
  if named.is_empty() { return Misfits { named: Fit(tally, guess).misfit, truth } }
  prove any it in candidates { it.trial.gathering.day == named[0] }
  Misfits { named: try lowest_misfit(named, candidates), truth }
}

fn names_the_suspects(named: [Day], ranked: [Candidate]) -> Bool {
  claim result == every day: Day {
    named.has(day) == any it in ranked {
      it.trial.gathering.day == day and it.standing is :best | :unresolved
    }
  }

  days = suspects(ranked).map(gathering => gathering.day)
  days.all(day => named.has(day)) and named.all(day => days.has(day))
}

fn lowest_misfit(named: [Day], ranked: [Candidate]) -> Size? {
  claim every it in ranked {
    if named.has(it.trial.gathering.day) { result is some(lowest) and lowest <= it.trial.misfit }
  }

  claim if result is some(lowest) {
    any it in ranked {
      named.has(it.trial.gathering.day) and it.trial.misfit == lowest
    }
  }

  ranked.filter(it => named.has(it.trial.gathering.day)).map(it => it.trial.misfit).min()
}

// The finding names just what the volunteer's ranking puts forward, which may be no gathering, with
// the clinic's incubation.
spec fn follows_the_evidence(named: [Day], guess: Theory, village: Village) -> Bool {
  ranked = rank(village.tally(), guess, village.gatherings)
  guess.incubation == village.illness.incubation and every day: Day {
    named.has(day) == any it in ranked {
      it.trial.gathering.day == day and it.standing is :best | :unresolved
    }
  }
}

// A finding fits as well as any gathering that it names, or if it names none, as its own curves.
spec fn fits_about_as_well_as_the_truth(named: [Day], guess: Theory, village: Village) -> Bool {
  limit = Fit(village.tally(), village.truth).misfit + 6
  if named.size == 0 { return Fit(village.tally(), guess).misfit <= limit }
  any it in rank(village.tally(), guess, village.gatherings) {
    named.has(it.trial.gathering.day) and it.trial.misfit <= limit
  }
}

// Someone who follows the evidence to a fit about as good as the truth's always gets the tick,
// whatever the true spread would have supported.
pub proof fn good_reasoning_earns_the_tick(
  named: [Day],
  guess: Theory,
  village: Village,
  supported: [Day],
  backing: Counts?,
) {
  require follows_the_evidence(named, guess, village)
  require fits_about_as_well_as_the_truth(named, guess, village)
  claim mark(named, supported, weigh(named, guess, village), backing: backing).earns_tick()
}

// The misfits either lift a mark to "can't tell", or leave its headline as it is.
pub proof fn misfits_only_lift_a_mark(
  named: [Day],
  supported: [Day],
  misfits: Misfits?,
  backing: Counts?,
) {
  spec weighed = mark(named, supported, misfits, backing: backing)
  claim match mark(named, supported, none, backing: backing) {
    :sound => weighed == :sound
    :settled(counts) => weighed == :settled(counts)
    :fits_as_well(_) => false
    :too_sure(_) => weighed is :too_sure(_) | :fits_as_well(_)
    :too_broad(_) => weighed is :too_broad(_) | :fits_as_well(_)
    :mistaken(_) => weighed is :mistaken(_) | :fits_as_well(_)
  }
}

// Asking never costs anyone their mark: the interviews either settle a finding or leave it alone.
pub proof fn interviews_only_lift_a_mark(
  named: [Day],
  supported: [Day],
  misfits: Misfits?,
  backing: Counts?,
) {
  spec backed = mark(named, supported, misfits, backing: backing)
  claim backed == mark(named, supported, misfits) or backed is :settled(_)
}

// With nobody asked, a finding is marked by the tally alone.
pub proof fn no_interviews_back_nothing(named: [Day], village: Village) {
  claim backing_for(named, Asked(), village) is none
}

expect mark([], [], none) == :sound
expect mark([6], [6, 5], none) == :too_sure(none)
expect mark([5, 6], [6], none) == :too_broad(none)
expect mark([5, 7], [5, 6], none) == :mistaken(none)
expect mark([], [6], none) == :mistaken(none)
expect mark([6], [], none) == :mistaken(none)
