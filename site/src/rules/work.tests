import ./finding { Misfits }

type Steps = List<(Place, Step)> where it.size <= 12

test "any work reads back from storage as it was saved" (steps: Steps) {
  var book = Casebook()
  for (place, step) in steps { _ = book.apply(place, book.work_on(place).round, step) }
  expect json.decode<Casebook>(json.encode(book)) == book
}

fn take_step(edit book: Casebook, step: Step) -> Outcome {
  book.apply(:practice, book.work_on(:practice).round, step) else panic("it's this round")
}

fn ask_neighbors(edit book: Casebook, count: Int) {
  for _ in 0..count { _ = take_step(edit book, :ask(:next_neighbor)) }
}

fn count_asked(book: Casebook) -> Int { book.work_on(:practice).asked.people.size }

test "starting over and the next round clear the interviews" {
  var book = Casebook()
  ask_neighbors(edit book, 3)
  expect count_asked(book) == 3 and json.decode<Casebook>(json.encode(book)) == book
  _ = take_step(edit book, each(Step.start_over, Step.next_round))
  expect count_asked(book) == 0
}

test "two fresh starts that are undone in either order leave the newest interviews" {
  (between, is_oldest_first) = (each(0, 1, 3), each(false, true))
  var book = Casebook()
  ask_neighbors(edit book, 2)
  older = take_step(edit book, :start_over).before
  ask_neighbors(edit book, between)
  newer = take_step(edit book, :start_over).before
  for cleared in if is_oldest_first { [older, newer] } else { [newer, older] } {
    _ = take_step(edit book, :undo_start_over(cleared, first_guess))
  }

  expect count_asked(book) == if between == 0 { 2 } else { between }
}

test "saved work that has no field for interviews has nobody asked" {
  book = json.decode<Casebook>(`{"work":[["two_bridges",{"named":[6],"round":1}]]}`)
  expect book.work_on(:two_bridges).asked.left() == 30
  expect book.mark_for(:two_bridges) == Mark.too_sure(none)
}

// A slow model of Undo, which knows the moment at which everything was done.
type Move = give(is_sound: Bool) | ask(choice: u8) | start_over | undo(choice: u8)
type Moves = List<Move> where it.size <= 24

// `at` is when the finding was given or the last person was asked, and 0 if there's none.
data Given { at: Int = 0, named: List<Day>? = none, misfits: Misfits? = none }
data Held { at: Int = 0, people: List<Text> = [] }
data Model { finding: Given = Given {}, interviews: Held = Held {} }

test "each Undo keeps the later work, and all of them leave the latest" (moves: Moves, order: u32) {
  village = Place.practice.village()
  var book = Casebook(), in_place = Model {}, latest = Model {}
  var toasts = List<(Work, Model, Int)>()

  // Whatever the moves leave is undone at the end.
  for i, move in moves + List.filled_by(moves.size, at => Move.undo(u8.wrap(order >> at))) {
    match move {
      :give(is_sound) => {
        named = if is_sound { village.supported().map(it => it.day) } else { [i] }
        _ = take_step(edit book, :give_finding(named, village.truth, Asked()))
        in_place.finding = Given {
          at: i + 1,
          named,
          misfits: book.work_on(:practice).finding.misfits,
        }

        latest.finding = in_place.finding
      }
      :ask(choice) => {
        person = village.reports[Int(choice) % 8].person
        _ = take_step(edit book, :ask(:in_notebook(person)))
        if not in_place.interviews.people.has(person) {
          in_place.interviews = Held { at: i + 1, people: in_place.interviews.people + [person] }
          latest.interviews = in_place.interviews
        }
      }
      :start_over => {
        toasts.push((take_step(edit book, :start_over).before, in_place, i + 1))
        in_place = Model {}
      }
      :undo(choice) => {
        if toasts.is_empty() { continue }
        (cleared, was, cleared_at) = toasts.remove(Int(choice) % toasts.size)
        kept = take_step(edit book, :undo_start_over(cleared, first_guess)).kept

        // If no interviews were cleared, the notice is for any that came after the fresh start.
        since = if was.interviews.at > 0 { was.interviews.at } else { cleared_at }
        expect kept.interviews == (in_place.interviews.at > since)
        if was.finding.at > in_place.finding.at { in_place.finding = was.finding }
        if was.interviews.at > in_place.interviews.at { in_place.interviews = was.interviews }
      }
    }

    work = book.work_on(:practice)
    expect (work.finding.named, work.finding.misfits)
      == (in_place.finding.named, in_place.finding.misfits)
    expect work.asked.people == in_place.interviews.people
    book = json.decode<Casebook>(json.encode(book))
  }

  expect toasts.is_empty() and book.work_on(:practice).finding.named == latest.finding.named
  expect book.work_on(:practice).asked.people == latest.interviews.people
}
