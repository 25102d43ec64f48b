// Sets the answers of the sick beside those of the well, and says what they point to.
import json { Json }
import ./answers { Answer, Topic, answer, topics }
import ./asked { Asked }
import ./ranking { margin }
import ./village { Village }

// A row needs this many answers of yes or no from the sick, and as many from the well.
pub const fewest_answers = 5

// The answers that a row's points come from.
pub data Counts { sick_yes: Size, sick_no: Size, well_yes: Size, well_no: Size }
Counts is Json

pub data Group { yes: Size, no: Size, cant_remember: Size }

pub data Row { topic: Topic, sick: Group, well: Group, already_ill: Size }

pub data Score { topic: Topic, points: Size }

// `unresolved` has the top row and all that are close to it, in the order of the rows.
pub type Lead = nothing_yet | points_to(Topic) | unresolved(List<Topic>)

// Where one person is counted in a row.
type Cell = already_ill | sick(Answer) | well(Answer)

pub fn Group.size(self) -> Int { @yes + @no + @cant_remember }

pub fn Row.counts(self) -> Counts {
  Counts { sick_yes: @sick.yes, sick_no: @sick.no, well_yes: @well.yes, well_no: @well.no }
}

pub fn Row.score(self) -> Score { Score { topic: @topic, points: @counts().points() } }

pub fn compare(village: Village, asked: Asked) -> List<Row> {
  claim result.map(row => row.topic) == topics(village)

  // Each person who was asked is counted once in every row, and nobody else is.
  claim every row in result { counts_just(asked.people, row, village) }
  claim every row in result {
    row.sick.size() + row.well.size() + row.already_ill == asked.people.size <= 30
  }

  topics(village).map(topic => count_row(topic, asked.people, village))
}

fn count_row(topic: Topic, people: [Text], village: Village) -> Row {
  claim result.topic == topic and counts_just(people, result, village)
  claim result.sick.size() + result.well.size() + result.already_ill == people.size

  cells = people.map(person => cell_for(person, topic, village))
  Row {
    topic,
    sick: Group {
      yes: cells.count(it => it == :sick(:yes)),
      no: cells.count(it => it == :sick(:no)),
      cant_remember: cells.count(it => it == :sick(:cant_remember)),
    },
    well: Group {
      yes: cells.count(it => it == :well(:yes)),
      no: cells.count(it => it == :well(:no)),
      cant_remember: cells.count(it => it == :well(:cant_remember)),
    },
    already_ill: cells.count(it => it == :already_ill),
  }
}

fn cell_for(person: Str, topic: Topic, village: Village) -> Cell {
  claim result == belongs_in(person, topic, village)

  days = village.reports.filter(report => report.person == person).map(report => report.day)
  onset = days.min() else return :well(answer(village, person, topic))
  if topic is :gathering(gathering) and onset <= gathering.day { return :already_ill }
  :sick(answer(village, person, topic))
}

// Someone who was ill by a gathering's day is never evidence for it or against it.
spec fn belongs_in(person: Str, topic: Topic, village: Village) -> Cell {
  is_sick = any report in village.reports { report.person == person }
  was_ill = topic is :gathering(gathering)
    and any report in village.reports { report.person == person and report.day <= gathering.day }
  said = answer(village, person, topic)
  if was_ill { :already_ill } else if is_sick { :sick(said) } else { :well(said) }
}

spec fn count_in(cell: Cell, people: [Text], topic: Topic, village: Village) -> Int {
  people.count(person => belongs_in(person, topic, village) == cell)
}

spec fn counts_just(people: [Text], row: Row, village: Village) -> Bool {
  row.already_ill == count_in(:already_ill, people, row.topic, village)
    and row.sick.yes == count_in(:sick(:yes), people, row.topic, village)
    and row.sick.no == count_in(:sick(:no), people, row.topic, village)
    and row.sick.cant_remember == count_in(:sick(:cant_remember), people, row.topic, village)
    and row.well.yes == count_in(:well(:yes), people, row.topic, village)
    and row.well.no == count_in(:well(:no), people, row.topic, village)
    and row.well.cant_remember == count_in(:well(:cant_remember), people, row.topic, village)
}

pub fn Counts.are_too_few(self) -> Bool {
  claim result == (@sick_yes + @sick_no < 5 or @well_yes + @well_no < 5)

  min(@sick_yes + @sick_no, @well_yes + @well_no) < fewest_answers
}

// The G statistic, which like a misfit is twice the log of a likelihood ratio.
pub fn Counts.points(self) -> Size {
  // A row never gains by too few answers, or by a gathering that the sick went to no more often.
  claim if @are_too_few() { result == 0 }
  claim if @sick_yes * (@well_yes + @well_no) <= @well_yes * (@sick_yes + @sick_no) { result == 0 }

  (sick, well) = (@sick_yes + @sick_no, @well_yes + @well_no)
  if @are_too_few() or @sick_yes * well <= @well_yes * sick { return 0 }
  (yes, no, everyone) = (@sick_yes + @well_yes, @sick_no + @well_no, F64(sick + well))
  evidence = surprise(@sick_yes, F64(sick * yes) / everyone)
    + surprise(@sick_no, F64(sick * no) / everyone)
    + surprise(@well_yes, F64(well * yes) / everyone)
    + surprise(@well_no, F64(well * no) / everyone)
  Size((2.0 * evidence).round().to_int() else panic("no count is expected to be 0"))
}

fn surprise(seen: Size, expected: F64) -> F64 {
  if seen == 0 { 0.0 } else { F64(seen) * (F64(seen) / expected).ln() }
}

// What the rows amount to, for the sentence above them.
pub fn lead(scores: [Score]) -> Lead {
  claim (result == :nothing_yet) == every score in scores { score.points <= 6 }

  // A row is singled out just when it has more than 6 points, and no other is within 6 of it.
  claim (result is :points_to(_)) == any i in 0..scores.size { stands_out(i, scores) }
  claim if result is :points_to(topic) {
    any i in 0..scores.size { scores[i].topic == topic and stands_out(i, scores) }
  }

  claim if result is :unresolved(named) {
    named.size > 1
      and named == scores
        .filter(one => scores.all(other => other.points <= one.points + 6))
        .map(one => one.topic)
  }

  top = scores.map(score => score.points).max() else return :nothing_yet
  if top <= margin { return :nothing_yet }
  match scores.filter(score => score.points + margin >= top) {
    [only] => :points_to(only.topic)
    close => :unresolved(close.map(score => score.topic))
  }
}

spec fn stands_out(at: Int, scores: [Score]) -> Bool {
  0 <= at < scores.size
    and scores[at].points > 6
    and every i in 0..scores.size { i == at or scores[at].points > scores[i].points + 6 }
}
