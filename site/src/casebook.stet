// The page's state: which village is open, and the volunteer's work on each.
import storage
import widgets/toasts
import ./rules/calendar { Day }
import ./rules/curve { Curve }
import ./rules/finding { Mark }
import ./rules/fit { Fit }
import ./rules/places { Place }
import ./rules/ranking { rank }
import ./rules/theory { Part, SpreadRate, Theory }
import ./rules/work { Casebook, Work }

live saved = storage.slot("casebook", Casebook {})

// Tabs share their work, but each can have its own village open.
live opened = storage.slot("village", Place.alder_ford, area: :session)

pub live place = @opened.value
live work = @saved.value.work_on(@place)

pub live round = @work.round
pub live guess = @work.guess
pub live named = @work.named
pub live is_untouched = @work == Work { round: @work.round }
pub live village = @place.village(round: @round)
pub live tally = @village.tally()
pub live fitted = Fit(@tally, @guess)
pub live candidates = rank(@tally, @guess, @village.gatherings)

pub fn open(chosen: Place) { @opened.set(chosen) }

pub fn set_curve(part: Part, curve: Curve) {
  set_guess(match part {
    :exposure => Theory { ..@guess, exposure: curve }
    :incubation => Theory { ..@guess, incubation: curve }
    :gap => Theory { ..@guess, gap: curve }
  })
}

pub fn set_spread(has_spread: Bool) { set_guess(Theory { ..@guess, has_spread }) }

pub fn set_spread_rate(spread_rate: SpreadRate) { set_guess(Theory { ..@guess, spread_rate }) }

// This writes only the curves, since another tab may have saved a finding that this one missed.
pub fn set_guess(next: Theory) {
  at = @place
  if next != @guess {
    @saved.change(it => it.work.get_or_insert(at, Work {}).guess = next)
  }
}

pub fn give_finding(days: [Day]) {
  save(@place, Work { ..@work, named: days, misfits: finding.weigh(days, @guess, @village) })
}

pub fn withdraw_finding() { save(@place, Work { ..@work, named: none, misfits: none }) }

pub fn mark_for(at: Place) -> Mark? { @saved.value.mark_for(at) }

// Opens the next village of the course, and after those, one practice round after another.
pub fn move_on() {
  match Place.all.get(Int(@place) + 1) {
    some(next) => open(next)
    none => save(@place, Work { round: @round + 1 })
  }
}

pub action start_over() {
  restart if running

  (cleared, before) = (@place, @work)
  save(cleared, Work { round: before.round })
  if await toasts.show_with_button("Your work on {cleared.title} was cleared.", "Undo") {
    save(cleared, before)
  }
}

fn save(at: Place, next: Work) { @saved.change(it => it.work[at] = next) }
