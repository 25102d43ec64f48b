// Marks a volunteer's finding against what the tally supports, so that a lucky guess doesn't pass.
import ./calendar { Day }

pub type Mark = sound | too_sure | too_broad | mistaken

// Each gathering is known by its day. To name none is to say that no gathering explains the tally.
pub fn mark(named: [Day], supported: [Day]) -> Mark {
  claim (result == :sound) == every day: Day { named.has(day) == supported.has(day) }

  names_all = supported.all(day => named.has(day))
  names_no_others = named.all(day => supported.has(day))
  if names_all and names_no_others { return :sound }
  if named.is_empty() or supported.is_empty() { return :mistaken }
  if names_no_others { :too_sure } else if names_all { :too_broad } else { :mistaken }
}

expect mark([], []) == :sound
expect mark([6], [6, 5]) == :too_sure
expect mark([5, 6], [6]) == :too_broad
expect mark([5, 7], [5, 6]) == :mistaken
expect mark([], [6]) == :mistaken
expect mark([6], []) == :mistaken
