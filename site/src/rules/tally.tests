fn report(person: Str, day: Day) -> Report { Report { person, day } }

test "a person who is reported twice is counted once, on the earlier day" {
  tally = Tally([report("Ada", 5), report("Ben", 5), report("Ada", 3), report("Ada", 6)], [])
  expect tally.total() == 2
  expect tally.counts[3..7] == [:counted(1), :counted(0), :counted(1), :counted(0)]
}

test "a skipped day is missing, and a quiet day is zero" {
  tally = Tally([], [1, 1, 27])
  expect tally.counts[..3] == [:counted(0), :missing, :counted(0)]
  expect (tally.missing_days(), tally.counted_days()) == (2, 26)
}

test "a case that is reported for a skipped day is still counted" {
  expect Tally([report("Ada", 4)], [4]).counts[4] == :counted(1)
}
