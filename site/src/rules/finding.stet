// Marks a volunteer's finding against what the tally supports, so that a lucky guess doesn't pass.
import ./calendar { Day }
import ./fit { Fit }
import ./ranking { rank }
import ./theory { Theory }
import ./village { Village }

pub type Mark = sound | too_sure | too_broad | mistaken

// Each gathering is known by its day. To name none is to say that no gathering explains the tally.
pub fn mark(named: [Day], supported: [Day]) -> Mark {
  claim (result == :sound) == every day: Day { named.has(day) == supported.has(day) }

  names_all = supported.all(day => named.has(day))
  names_no_others = named.all(day => supported.has(day))
  if names_all and names_no_others { return :sound }
  if named.is_empty() or supported.is_empty() { return :mistaken }
  if names_no_others { :too_sure } else if names_all { :too_broad } else { :mistaken }
}

// The finding names just what the volunteer's ranking puts forward, with the clinic's incubation.
spec fn follows_the_evidence(named: [Day], guess: Theory, village: Village) -> Bool {
  ranked = rank(village.tally(), guess, village.gatherings)
  named.size > 0 and guess.incubation == village.illness.incubation and every day: Day {
    named.has(day) == any it in ranked {
      it.trial.gathering.day == day and it.standing is :best | :unresolved
    }
  }
}

// Someone who follows the evidence to a fit about as good as the truth's is never told that they
// misread the tally, whatever the true spread would have supported.
pub proof fn good_reasoning_is_never_mistaken(
  named: [Day],
  guess: Theory,
  village: Village,
  supported: [Day],
) {
  require follows_the_evidence(named, guess, village)
  require any it in rank(village.tally(), guess, village.gatherings) {
    named.has(it.trial.gathering.day)
      and it.trial.misfit <= Fit(village.tally(), village.truth).misfit + 6
  }

  claim mark(named, supported) is not :mistaken
}

expect mark([], []) == :sound
expect mark([6], [6, 5]) == :too_sure
expect mark([5, 6], [6]) == :too_broad
expect mark([5, 7], [5, 6]) == :mistaken
expect mark([], [6]) == :mistaken
expect mark([6], []) == :mistaken
