// A round's findings are numbered in order, and so are its interviews, so that Undo can tell which
// of two is newer.

// `count` is how many there have been in the round, even if they were cleared. The one in place is
// the last of those, unless Undo brought it back, and then `restored` is its number.
pub data Numbering { count: Int = 0, restored: Int? = none }

pub fn Numbering.in_place(self) -> Int { @restored else @count }

// What has never been cleared is newer than anything that has.
pub fn Numbering.is_newer_than(self, cleared: Numbering) -> Bool {
  @restored is none or @in_place() > cleared.in_place()
}

pub fn Numbering.after_adding(self) -> Numbering { Numbering { count: @count + 1 } }

pub fn Numbering.after_clearing(self) -> Numbering { Numbering { count: @count } }

pub fn Numbering.after_restoring(self, cleared: Numbering) -> Numbering {
  Numbering { count: @count, restored: cleared.in_place() }
}
