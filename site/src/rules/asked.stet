// Who has been interviewed in a village. Their answers follow from their names, so aren't saved.
import json { Json }
import ./outbreak { well_neighbors }
import ./village { Village }

pub const most_interviews = 30

pub type Whom = in_notebook(Text) | next_neighbor

// `people` is in the order of asking.
pub type Asked { pub readonly people: List<Text> = [] }
  claim @people.size <= 30
  // Nobody is asked twice.
  // allow(slow-guard): there are at most 30.
  claim every later in 0..@people.size {
    every earlier in 0..later { @people[earlier] != @people[later] }
  }

pub Asked is Json

pub fn Asked.new() -> Asked {
  claim result.people.is_empty()

  Asked {}
}

pub fn Asked.left(self) -> Int { most_interviews - @people.size }

pub fn Asked.after(self, whom: Whom, village: Village) -> Asked {
  // The one who's wanted is added if there's room, and nobody else is added or lost.
  claim if @people.size < 30 and @find(whom, village) is some(person) {
    result.people == @people + [person]
  } else {
    result == self
  }

  if @left() == 0 { return self }
  person = @find(whom, village) else return self
  Asked { people: @people + [person] }
}

// Returns none if there's no such person still to ask.
fn Asked.find(self, whom: Whom, village: Village) -> Text? {
  claim if result is some(person) { not @people.has(person) }
  claim match whom {
    :in_notebook(person) => {
      is_reported = any report in village.reports { report.person == person }
      if is_reported and not @people.has(person) { result == person } else { result is none }
    }
    :next_neighbor => every report in village.reports { result != report.person }
  }

  match whom {
    :in_notebook(person) => {
      is_reported = village.reports.any(report => report.person == person)
      if is_reported and not @people.has(person) { person } else { none }
    }
    :next_neighbor =>
      well_neighbors(village.reports, village.interview_seed).first_where(it => not @people.has(it))
  }
}
