// The tally as a block for each person, with the expected cases drawn over it.
import ../rules/calendar { day_count, day_name }
import ../rules/fit { DayFit, Fit }
import ./paths { wave_path }
import ./roving_focus { move_focus }

const least_height = 10.0

pub view TallyChart(fit: Fit) {
  // Tab stops at just this day, and the arrow keys go to the others.
  var current: Size = 0

  // The extra height leaves room for the number above the tallest stack.
  live tallest = fit.days.map(it => max(F64(it.count.known_cases()), it.expected())).max() else 0.0
  live height = max(@tallest * 1.12, least_height)

  // The debrief's "Show the true curves" scrolls to this id.
  <div id="chart" class="chart">
    <ol class="days" aria-label="Cases by day">
      for fitted in fit.days {
        <Stack
          fitted={fitted}
          block_height={100.0 / @height}
          id="day-{fitted.day}"
          tabindex={if fitted.day == @current { 0 } else { -1 }}
          on.focus={@current = fitted.day}
          on.keydown={move_focus(event, :row, @current, day_count, day => "day-{day}")}
        />
      }
    </ol>
    <svg viewBox="0 0 {day_count} {@height}" preserveAspectRatio="none" aria-hidden="true">
      if fit.days.any(it => it.second_wave > 0.0) {
        <path class="second-wave" d={wave_path(fit.days.map(it => it.second_wave))}/>
        <path class="both-waves" d={wave_path(fit.days.map(it => it.expected()))}/>
      }
      <path class="first-wave" d={wave_path(fit.days.map(it => it.first_wave))}/>
    </svg>
  </div>
}

view Stack(fitted: DayFit, block_height: F64, ...li) {
  <li
    class.missing={fitted.count is :missing}
    aria-label={describe(fitted)}
    data-tip={describe(fitted)}
    ...
  >
    match fitted.count {
      :missing => <b>"?"</b>
      :counted(cases) => <b class.zero={cases == 0} class.two-digits={cases >= 10}>"{cases}"</b>
    }
    for _ in 0..fitted.unexplained() { <i class="unexplained" style.height="{block_height}%"></i> }
    for _ in 0..fitted.explained() { <i class="explained" style.height="{block_height}%"></i> }
  </li>
}

fn describe(fitted: DayFit) -> Text {
  (day, expected) = (day_name(fitted.day), "{fitted.expected().to_fixed(1)} expected")
  match fitted.count {
    :missing => "{day}: not counted, {expected}"
    :counted(0) => "{day}: nobody fell ill, {expected}"
    :counted(cases) => "{day}: {cases} fell ill, {expected}, {fitted.unexplained()} unexplained"
  }
}

pub view Legend(has_spread: Bool) {
  <ul class="legend">
    <li><i class="explained"></i>"Explained"</li>
    <li><i class="unexplained"></i>"Unexplained"</li>
    <li><i class="missing"></i>"Not counted"</li>
    if has_spread {
      <li><i class="line first-wave"></i>"First wave"</li>
      <li><i class="line second-wave"></i>"At home"</li>
      <li><i class="line both-waves"></i>"Both"</li>
    } else {
      <li><i class="line first-wave"></i>"Expected"</li>
    }
  </ul>
}
