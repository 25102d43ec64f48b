// The page's state: which village is open, and the volunteer's work on each.
import storage
import widgets/toasts
import ./rules/asked { Whom }
import ./rules/calendar { Day }
import ./rules/curve { Curve }
import ./rules/finding { Mark }
import ./rules/fit { Fit }
import ./rules/places { Place }
import ./rules/ranking { rank }
import ./rules/theory { Change, Part, Theory }
import ./rules/work { Casebook, Outcome, Step, Work, first_guess }

live saved = storage.slot("casebook", Casebook())

// Tabs share their work, but each can have its own village open.
live opened = storage.slot("village", Place.alder_ford, area: :session)

// What the curves of a village that was cleared here would be, if no other tab had set them since.
var own_curves = Map<Place, Theory>()

// The interview that's been picked to read again, in place of the latest.
var reread: Text? = none

pub live is_unreadable = @saved.is_unreadable
pub live place = @opened.value
live work = @saved.value.work_on(@place)

pub live round = @work.round
pub live guess = @work.guess
pub live named = @work.finding.named
pub live asked = @work.asked
pub live is_before_first_drag = @guess == first_guess and @named is none
pub live is_untouched = @is_before_first_drag and @asked.people.is_empty()
pub live village = @place.village(round: @round)
pub live tally = @village.tally()
pub live fitted = Fit(@tally, @guess)
pub live candidates = rank(@tally, @guess, @village.gatherings)
pub live interviewee = @asked.people.first_where(it => it == @reread) else @asked.people.last()

pub fn open(chosen: Place) { @opened.set(chosen) }

pub fn set_curve(part: Part, curve: Curve) {
  change_guess(match part {
    :exposure => :exposure(curve)
    :incubation => :incubation(curve)
    :gap => :gap(curve)
  })
}

pub fn change_guess(change: Change) {
  if @guess.after(change) == @guess { return }
  _ = save(@place, @round, :move_curves(change))
  if @own_curves.get(@place) is some(own) { @own_curves[@place] = own.after(change) }
}

// Returns true if there are answers to show for it.
pub fn ask(whom: Whom) -> Bool {
  asked_before = save(@place, @round, :ask(whom))?.before.asked else return false
  if whom is :in_notebook(person) and asked_before.people.has(person) {
    toasts.show("{person} has already been asked in another tab.")
    @reread = person
  } else if asked_before.left() == 0 {
    toasts.show("No interviews are left.")
    return false
  } else {
    @reread = none
  }

  true
}

pub fn read_again(person: Str) { @reread = person }

pub fn give_finding(days: [Day]) {
  _ = save(@place, @round, :give_finding(days, @guess, @asked))
}

pub fn mark_for(at: Place) -> Mark? { @saved.value.mark_for(at) }

// Opens the next village of the course, and after those, one practice round after another.
pub fn move_on() {
  match Place.all.get(Int(@place) + 1) {
    some(next) => open(next)
    none => { _ = save(@place, @round, :next_round) }
  }
}

// The cleared work is only kept here, so a later call mustn't stop this one.
pub action start_over() {
  overlap if running

  at = @place
  cleared = save(at, @round, :start_over)?.before else return
  @own_curves[at] = first_guess
  if await toasts.show_with_button("Your work on {at.title} was cleared.", "Undo") {
    undo_start_over(at, cleared)
  }
}

fn undo_start_over(at: Place, cleared: Work) {
  own = @own_curves.get(at) else panic("starting over notes the curves")
  kept = save(at, cleared.round, :undo_start_over(cleared, own))?.kept else return
  if kept.curves {
    toasts.show("Another tab has set the curves on {at.title} since, so they were kept.")
  } else {
    @own_curves[at] = cleared.guess
  }

  if kept.interviews {
    toasts.show("Someone has been asked in {at.title} since, so the newer interviews were kept.")
  }
}

// The step is taken on the newest saved work, and not on this tab's copy, since a tab that the
// browser has frozen misses what the others save.
fn save(at: Place, seen_round: Int, step: Step) -> Outcome? {
  outcome = @saved.change(it => it.apply(at, seen_round, step))
  if outcome is none {
    now = @saved.value.work_on(at).round
    toasts.show("{at.title} is now on round {now}, so nothing was changed.")
  }

  outcome
}
