// A proof that no order of Undos loses a village's latest finding or its latest interviews.
import ./places { Place }
import ./theory { Theory }
import ./work { Step, Work }

// What can happen within a round. Any Undo that's waiting may be pressed, once.
pub type Event = step(Step) | undo(which: Int, replaceable: Theory)

pub type Kind = finding | interviews

// `waiting` is what each Undo would bring back. `latest` is the work just after the last finding
// was given, or the last person asked. It goes by the order of events, and not by any count.
spec data History { work: Work, waiting: [Work], latest: Work }

// `start` is a new round, or any other work that no Undo has brought anything back to.
pub proof fn undoing_all_leaves_the_latest(start: Work, events: [Event], place: Place, kind: Kind) {
  require start.finding_numbers.restored is none and start.interview_numbers.restored is none

  spec end = history(start, events, place, kind)
  claim if end.waiting.size == 0 and has(end.latest, kind) { has_same(end.work, end.latest, kind) }

  latest_is_never_lost(start, events, place, kind)
}

spec fn history(start: Work, events: [Event], place: Place, kind: Kind) -> History {
  last = events.last() else return History { work: start, waiting: [], latest: start }
  next(history(start, events[..events.size - 1], place, kind), last, place, kind)
}

spec fn next(past: History, event: Event, place: Place, kind: Kind) -> History {
  match event {
    // An Undo only comes from those that are waiting, and the next round begins a new history.
    :step(:undo_start_over(_, _)) | :step(:next_round) => past
    :step(step) => {
      work = outcome(past.work, step, place) else return past
      History {
        work,
        waiting: if step is :start_over { past.waiting + [past.work] } else { past.waiting },
        latest: if is_new(past.work, step, work, kind) { work } else { past.latest },
      }
    }
    :undo(which, replaceable) => {
      cleared = past.waiting.get(which) else return past
      work = outcome(past.work, :undo_start_over(cleared, replaceable), place) else return past
      History { ..past, work, waiting: past.waiting[..which] + past.waiting[which + 1..] }
    }
  }
}

// To a proof this is none if the step panics, which leaves the work as it was.
fn outcome(work: Work, step: Step, place: Place) -> Work? { work.after(step, place).0 }

spec fn is_new(before: Work, step: Step, after: Work, kind: Kind) -> Bool {
  if kind == :finding {
    step is :give_finding(_, _, _)
  } else {
    step is :ask(_) and after.asked != before.asked
  }
}

spec fn has(work: Work, kind: Kind) -> Bool {
  if kind == :finding { work.finding.named is not none } else { work.asked.people.size > 0 }
}

spec fn has_same(one: Work, other: Work, kind: Kind) -> Bool {
  if kind == :finding { one.finding == other.finding } else { one.asked == other.asked }
}

spec fn number(work: Work, kind: Kind) -> Int {
  if kind == :finding { work.finding_numbers.in_place() } else { work.interview_numbers.in_place() }
}

spec fn count(work: Work, kind: Kind) -> Int {
  if kind == :finding { work.finding_numbers.count } else { work.interview_numbers.count }
}

// The latest is in place or waiting, and it alone has the highest number.
spec fn holds_latest(past: History, kind: Kind) -> Bool {
  top = count(past.work, kind)
  is_in_order(past.work, past.latest, top, kind)
    and (every work in past.waiting { is_in_order(work, past.latest, top, kind) })
    and (not has(past.latest, kind)
      or is_top(past.work, top, kind)
      or any work in past.waiting { is_top(work, top, kind) })
}

spec fn is_top(work: Work, top: Int, kind: Kind) -> Bool {
  has(work, kind) and number(work, kind) == top
}

spec fn is_in_order(work: Work, latest: Work, top: Int, kind: Kind) -> Bool {
  not has(work, kind)
    or number(work, kind) < top
    or (is_top(work, top, kind) and has_same(work, latest, kind))
}

proof fn latest_is_never_lost(start: Work, events: [Event], place: Place, kind: Kind) {
  require start.finding_numbers.restored is none and start.interview_numbers.restored is none
  claim holds_latest(history(start, events, place, kind), kind)

  if events.last() is some(last) {
    earlier = events[..events.size - 1]
    latest_is_never_lost(start, earlier, place, kind)
    event_keeps_latest(history(start, earlier, place, kind), last, place, kind)
  }
}

proof fn event_keeps_latest(past: History, event: Event, place: Place, kind: Kind) {
  require holds_latest(past, kind)
  claim holds_latest(next(past, event, place, kind), kind)
}
