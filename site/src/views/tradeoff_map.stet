// A map of the fit for every day of exposure and every length of incubation.
import ../casebook
import ../rules/calendar { Day, date_of, day_count, day_name }
import ../rules/fit { close_fit_limit }
import ../rules/theory { delay_span }
import ../rules/tradeoff { Pairing }
import ../rules/village { Illness }
import ./occasion_icon { OccasionIcon }

pub view TradeoffMap() {
  // Sliding a curve leaves this as it is, so the map is only worked out again for a new shape.
  live shapes = tradeoff.rewound(casebook.guess)
  live pairings = tradeoff.pairings(casebook.tally, @shapes)
  live illness = casebook.village.illness

  <section class="panel">
    <header><h2>"Early and slow, or late and quick?"</h2></header>
    <p class="hint">
      "Each square slides your two curves to a new place, and the greener it is, the better they fit. "
      "The good fits lie along a diagonal, because a tally alone can't tell an early, slow illness "
      "from a late, quick one. That's why the clinic's word matters. Pick a square to try it."
    </p>
    <div
      class="map"
      role="img"
      aria-label="The fit for each day of exposure and length of incubation"
    >
      <Axes/>
      for pairing in @pairings key (pairing.theory.exposure.peak, pairing.theory.incubation.peak) {
        <Square pairing={pairing} limit={close_fit_limit(casebook.tally)}/>
      }
      <div class="clinic-row" style.grid-row={row_of(@illness.incubation.peak)}>
        <span>{@illness.label}</span>
      </div>
    </div>
    <p class="hint axis-names">
      <span>"↑ Usual incubation, in days"</span><span>"Peak of exposure, in March →"</span>
    </p>
    if not @pairings.any(it => it.theory.incubation.peak == @illness.incubation.peak) {
      <EmptyRow illness={@illness} shortest={@shapes.incubation.peak}/>
    }
  </section>
}

// `shortest` is the lowest row that the volunteer's incubation can be slid to.
view EmptyRow(illness: Illness, shortest: Int) {
  usual = illness.incubation.peak.with_noun("day", "days")

  <p class="empty-row">
    <b>"The {illness.label} row is empty,"</b>
    " because your incubation curve is too wide to slide there. With its peak at {usual}, "
    if illness.incubation.peak < shortest {
      "it would start less than a day after exposure. Drag its start nearer to its peak, "
    } else {
      "it would end more than {delay_span.high} days after exposure. Drag its end nearer to its peak, "
    }
    "or pick {illness.label} from the handbook, under Incubation."
  </p>
}

view Axes() {
  for days in delay_span.low..=delay_span.high {
    <small class="length" style.grid-row={row_of(days)}>"{days}"</small>
  }
  for day in 0..day_count {
    <small class="date" class.minor={day % 2 == 1} style.grid-column={column_of(day)}>
      "{date_of(day)}"
    </small>
  }
  for gathering in casebook.village.gatherings {
    <div class="gathering" style.grid-column={column_of(gathering.day)}>
      <OccasionIcon occasion={gathering.occasion}/>
    </div>
  }
}

// A square is a shortcut for the pointer. The keys reach the same places by sliding the curves.
view Square(pairing: Pairing, limit: Size) {
  (day, days) = (pairing.theory.exposure.peak, pairing.theory.incubation.peak)

  <i
    role="presentation"
    class.close={pairing.misfit <= limit}
    class.current={pairing.theory == casebook.guess}
    style.grid-column={column_of(day)}
    style.grid-row={row_of(days)}
    style.--strength="{strength(pairing.misfit, limit)}%"
    data-tip="{day_name(day)} + {days.with_noun("day", "days")}: misfit {pairing.misfit}"
    on.click={casebook.change_guess(:timing(pairing.theory.exposure, pairing.theory.incubation))}
  ></i>
}

// The grid's first column has the lengths of incubation, and its first row has the gatherings.
fn column_of(day: Day) -> Int { day + 2 }

fn row_of(days: Int) -> Int { delay_span.high - days + 2 }

// A close fit has the full color, and worse ones fade quickly.
fn strength(misfit: Size, limit: Size) -> Int {
  if misfit <= limit { 100 } else { 70 * limit * limit / (misfit * misfit) }
}
