// The tally, the calendar and the exposure window, one above another on the same days.
import ../casebook
import ../rules/calendar { Day, Gathering, date_of, day_count, day_name, weekday_of }
import ../rules/curve { Curve }
import ../rules/fit { close_fit_limit }
import ./curve_editor { CurveEditor }
import ./occasion_icon { OccasionIcon }
import ./suspects { RepeatedVerdict }
import ./tally_chart { Legend, TallyChart }

pub view Timeline() {
  live exposure = casebook.guess.exposure

  <section class="panel">
    <header>
      <h2>"{casebook.tally.total()} reported cases"</h2>
      <Score/>
    </header>
    <RepeatedVerdict/>
    <Legend has_spread={casebook.guess.has_spread}/>
    <TallyChart fit={casebook.fitted}/>
    <div class="dates" aria-hidden="true">
      for day in 0..day_count {
        <span class.weekend={day % 7 >= 5}>
          "{date_of(day)}"<small>{weekday_of(day)[..1]}</small>
        </span>
      }
    </div>
    <div class="gatherings">
      for gathering in casebook.village.gatherings { <Pin gathering={gathering}/> }
    </div>
    <div class="exposure-row">
      <CurveEditor
        part={:exposure}
        curve={@exposure}
        on.change={casebook.set_curve(:exposure, value)}
      />
      <DelayArrow from={@exposure.peak} days={casebook.guess.incubation.peak}/>
      if casebook.is_before_first_drag {
        <p class="invitation">"← Drag until the wave covers the cases"</p>
      }
    </div>
    <footer>
      <h2>"Exposure"</h2>
      <p class="hint window">"People caught it " <b>{window_words(@exposure)}</b> "."</p>
      <p class="hint advice">"Drag a curve to slide it, or its dots to reshape it."</p>
    </footer>
  </section>
}

view Score() {
  live is_close = casebook.fitted.misfit <= close_fit_limit(casebook.tally)

  <div class="score" role="status">
    <span class.left-over={casebook.fitted.unexplained() > 0}>
      <b>"{casebook.fitted.unexplained()}"</b> " unexplained"
    </span>
    <span class.close={@is_close}>
      "Misfit " <b>"{casebook.fitted.misfit}"</b>
      if @is_close {
        ", a close fit"
      } else {
        ", aim for {close_fit_limit(casebook.tally)} or less"
      }
    </span>
  </div>
}

// This joins the exposure to the wave that it causes, and stops at the calendar's edge.
view DelayArrow(from: Day, days: Int) {
  <div
    class="arrow"
    class.near-end={from >= day_count - 5}
    style.left="{percent_across(from)}%"
    style.right="{max(100.0 - percent_across(from + days), 0.0)}%"
  >
    <span>"+{days.with_noun("day", "days")}"</span>
  </div>
}

view Pin(gathering: Gathering) {
  <button
    class="plain pin"
    class.exposed={casebook.guess.exposure.first <= gathering.day <= casebook.guess.exposure.last}
    style.--date={date_of(gathering.day)}
    aria-label="{gathering.name}, {day_name(gathering.day)}"
    on.click={casebook.set_curve(:exposure, Curve.on(gathering.day))}
  >
    <OccasionIcon occasion={gathering.occasion}/>
    <span>{gathering.name}</span>
  </button>
}

fn percent_across(day: Int) -> F64 { (F64(day) + 0.5) * 100.0 / F64(day_count) }

fn window_words(curve: Curve) -> Text {
  if curve.first == curve.last { return "on {day_name(curve.peak)}" }
  "from {date_of(curve.first)} to {date_of(curve.last)} March"
}
