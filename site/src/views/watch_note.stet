// The note above the chart, which says whether the outbreak can be called over, and why.
import ../casebook
import ../rules/calendar { day_name, last_day }
import ../rules/watch { Watch }

pub view WatchNote() {
  live illness = casebook.village.illness
  live watch = Watch(casebook.tally, @illness)

  <section class="panel watch">
    <header>
      <h2>"Is it over?"</h2>
      if @watch.is_over() {
        <b class="answer over">"It can be called over"</b>
      } else {
        <b class="answer">
          "Keep watching for {@watch.days_left().with_noun("more day", "more days")}"
        </b>
      }
    </header>
    <p class="figures">
      match @watch.latest_case {
        some(day) => <span>"The latest case fell ill on " <b>{day_name(day)}</b> ". "</span>
        none => "No case has been reported. "
      }
      if @watch.missing_day is some(day) {
        "But nobody was counting on {day_name(day)}, so the wait started again. "
      }
      "Today, {day_name(last_day)}, makes "
      <b>{@watch.quiet_days.with_noun("day", "days")}</b>
      " in a row with no new case, and "
      <b>"{@watch.needed_days}"</b>
      " are needed."
    </p>
    <p class="hint">
      "{@illness.label} can take up to {@illness.incubation.last} days to show. The wait is twice that, "
      "in case an illness went unnoticed and was passed on."
    </p>
  </section>
}
