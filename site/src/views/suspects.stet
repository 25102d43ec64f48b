// The gatherings in order of fit, under a sentence that says what the order amounts to.
import ../casebook
import ../rules/calendar { day_name, names_of }
import ../rules/curve { Curve }
import ../rules/ranking { Candidate, Standing }
import ./debrief { FindingButton }
import ./occasion_icon { OccasionIcon }

pub view SuspectsPanel() {
  <section class="panel">
    <header><h2>"Which gathering?"</h2></header>
    <Sentence class="verdict" role="status"/>
    <ol class="ranking" aria-label="Gatherings, with the best fit first">
      for candidate in casebook.candidates key candidate.trial.gathering.day {
        <li><Row candidate={candidate} total={casebook.tally.total()}/></li>
      }
    </ol>
    <footer class="line">
      <button class="ghost" disabled={casebook.is_untouched} on.click={casebook.start_over()}>
        "Start over"
      </button>
      <FindingButton/>
    </footer>
  </section>
}

// This is for beside the chart, and only shows where the ranking is below the curves.
pub view RepeatedVerdict() { <Sentence class="repeated"/> }

view Sentence(...p) {
  live verdict = ranking.verdict(casebook.candidates)

  <p
    class="sentence"
    class.one={@verdict is :best(_)}
    class.several={@verdict is :tied(_) | :several(_)}
    ...
  >
    match @verdict {
      :nothing_fits => <span><b>"No gathering fits"</b> " with this incubation and spread."</span>
      :best(only) => <span>
        <b>"{only.name} fits best,"</b> " if your incubation and spread are right."
      </span>
      :tied(only) => <span>
        <b>"Unresolved."</b>
        " {only.trial.gathering.name} fits about as well as {names_of(only.rivals)}."
      </span>
      :several(leaders) => <span>
        <b>"Unresolved."</b> " {names_of(leaders)} fit about equally well."
      </span>
    }
  </p>
}

view Row(candidate: Candidate, total: Size) {
  live trial = candidate.trial
  live gathering = candidate.trial.gathering

  <button
    class="plain candidate"
    aria-pressed={casebook.guess.exposure == Curve.on(@gathering.day)}
    on.click={casebook.set_curve(:exposure, Curve.on(@gathering.day))}
  >
    <span class="line">
      <b class="name"><OccasionIcon occasion={@gathering.occasion}/>{@gathering.name}</b>
      <span class="badge {tone(candidate.standing)}">{standing_words(candidate.standing)}</span>
    </span>
    <span class="bar">
      <i class="explained" style.width="{percent(@trial.explained, total)}%"></i>
    </span>
    <span class="line hint">
      <span class="reach">
        "{day_name(@gathering.day)} · could explain {@trial.explained} of {total}"
      </span>
      <span class="misfit">"misfit {@trial.misfit}"</span>
    </span>
    if @trial.already_ill > 0 {
      <span class="hint early">"{@trial.already_ill} already ill by that day"</span>
    }
    if not candidate.rivals.is_empty() {
      <span class="hint similar">"Unresolved against {names_of(candidate.rivals)}"</span>
    }
  </button>
}

fn percent(part: Int, total: Size) -> Int { 100 * part / max(total, 1) }

table standing_words(standing: Standing) -> Str {
  :best             => "Best fit"
  :unresolved       => "Unresolved"
  :less_likely      => "Less likely"
  :poor             => "Poor fit"
  :explains_nothing => "Explains none"
}

table tone(standing: Standing) -> Literal {
  :best       => "success"
  :unresolved => "warning"
  else        => "muted"
}
