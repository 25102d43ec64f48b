// The panels for the two delays: incubation, and the gap before a housemate falls ill.
import ../casebook
import ../rules/curve { Curve }
import ../rules/theory { Part }
import ../rules/village { Illness }
import ./curve_editor { CurveEditor }

pub view IncubationPanel() {
  live incubation = casebook.guess.incubation
  live matching = Illness.all.first_where(illness => illness.incubation == @incubation)

  <section class="panel incubation">
    <header>
      <h2>"Incubation"</h2>
      <select
        aria-label="Incubation from the handbook"
        value={@matching}
        on.change={
          if value is some(illness) { casebook.set_curve(:incubation, illness.incubation) }
        }
      >
        <option value="" disabled>"From the handbook…"</option>
        for illness in Illness.all { <option value={illness.name}>{illness.label}</option> }
      </select>
    </header>
    <p class="hint">"Symptoms begin " <b>{delay_words(@incubation)}</b> " after exposure."</p>
    <DelayEditor part={:incubation} curve={@incubation}/>
  </section>
}

pub view SpreadPanel() {
  <section class="panel spread">
    <header>
      <h2>"Household spread"</h2>
      <input
        type="checkbox"
        role="switch"
        aria-label="Add a second wave"
        checked={casebook.guess.has_spread}
        on.change={casebook.change_guess(:has_spread(checked))}
      />
    </header>
    if casebook.guess.has_spread {
      <p class="hint">"Housemates fall ill " <b>{delay_words(casebook.guess.gap)}</b> " later."</p>
      <DelayEditor part={:gap} curve={casebook.guess.gap}/>
      <div class="rate hint">
        <input
          type="range"
          min="1"
          max="15"
          aria-label="Housemates for every 10 first cases"
          value={casebook.guess.spread_rate}
          on.input={casebook.change_guess(:spread_rate(value))}
        />
        <span><b>"{casebook.guess.spread_rate}"</b> " for every 10 first cases"</span>
      </div>
    } else {
      <p class="hint off">
        "The first people to fall ill may pass it on at home. Switch this on to add their "
        "housemates as a second wave."
      </p>
    }
  </section>
}

view DelayEditor(part: Part, curve: Curve) {
  <div class="editor">
    <CurveEditor part={part} curve={curve} on.change={casebook.set_curve(part, value)}/>
  </div>
  <div class="scale" aria-hidden="true">
    for days in part.span.low..=part.span.high { <span>"{days}"</span> }
  </div>
}

pub fn delay_words(curve: Curve) -> Text {
  if curve.first == curve.last { return "exactly {curve.peak.with_noun("day", "days")}" }
  "{curve.first} to {curve.last} days (usually {curve.peak})"
}

expect delay_words(Curve.on(1)) == "exactly 1 day"
