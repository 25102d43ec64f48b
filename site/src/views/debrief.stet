// The end of an exercise: the volunteer gives a finding, and then hears what really happened.
import widgets/dialog
import ../casebook
import ../rules/calendar { Day, Gathering, day_name, names_of }
import ../rules/comparison { Counts }
import ../rules/finding { Mark, Misfits }
import ../rules/ranking { margin }

pub view FindingButton() {
  var is_open = false
  live mark = casebook.mark_for(casebook.place)

  <button class="primary" on.click={@is_open = true}>
    if @mark is none { "Give your finding" } else { "See what happened" }
  </button>
  if @is_open {
    <dialog.Dialog class="finding" aria-label="Your finding" on.close={@is_open = false}>
      <FormOrDebrief key={casebook.round} mark={@mark} on.close={@is_open = false}/>
    </dialog.Dialog>
  }
}

// A finding that's being changed still stands until the new one is given.
view FormOrDebrief(mark: Mark?, on.close) {
  var is_changing = false

  fn give(days: [Day]) {
    casebook.give_finding(days)
    @is_changing = false
  }

  if mark is some(given) and not @is_changing {
    <Debrief mark={given} on.reconsider={@is_changing = true} on.close={on.close()}/>
  } else {
    <FindingForm on.give={give(value)} on.close={on.close()}/>
  }
}

view FindingForm(on.give: List<Day>, on.close) {
  var ticked: List<Day> = []
  var blames_none = false

  fn tick(day: Day, is_ticked: Bool) {
    @ticked.retain(other => other != day)
    if is_ticked { @ticked.push(day) }
    @blames_none = false
  }

  <form on.submit={on.give(@ticked)}>
    <h2>"What will you tell the village?"</h2>
    <p class="muted">"Tick every gathering that could have started the outbreak."</p>
    <div class="choices">
      for gathering in casebook.village.gatherings {
        <label>
          <input
            type="checkbox"
            checked={@ticked.has(gathering.day)}
            on.change={tick(gathering.day, checked)}
          />
          "{gathering.name} on {day_name(gathering.day)}"
        </label>
      }
      <label>
        <input type="checkbox" checked={edit @blames_none} on.change={@ticked.clear()}/>
        "None of them"
      </label>
    </div>
    <footer>
      <button type="button" class="ghost" on.click={on.close()}>"Keep looking"</button>
      <button class="primary" disabled={@ticked.is_empty() and not @blames_none}>
        "Tell them"
      </button>
    </footer>
  </form>
}

view Debrief(mark: Mark, on.reconsider, on.close) {
  live village = casebook.village
  live named = @village.gatherings.filter(it => (casebook.named else []).has(it.day))

  fn show_truth() {
    casebook.change_guess(:everything(@village.truth))
    Window.scroll_into_view("chart")
    on.close()
  }

  fn move_on() {
    casebook.move_on()
    Window.scroll_into_view("story")
    on.close()
  }

  <div class="stack">
    <h2 class={if mark.earns_tick() { "success" } else { "warning" }} tabindex="-1" autofocus>
      {headline(mark)}
    </h2>
    <dl>
      <div><dt>"You named"</dt><dd>{listed(@named)}</dd></div>
      if mark is not :fits_as_well(_) {
        <div><dt>"The tally supports"</dt><dd>{listed(@village.supported())}</dd></div>
      }
    </dl>
    match mark {
      :settled(counts) => <Backing counts={counts}/>
      :fits_as_well(misfits) => <BothMisfits misfits={misfits}>
        "Your finding fits about as well as the truth, or better, so counting cases can't settle "
        "it. Ask the sick and the well where they went and what they drank."
      </BothMisfits>
      :too_sure(some(misfits)) | :too_broad(some(misfits)) | :mistaken(some(misfits)) => {
        <BothMisfits misfits={misfits}>
          "You followed the ranking, but the true curves fit better by more than {margin} points."
        </BothMisfits>
      }
      else => {}
    }
    <p class="happened">
      {@village.happened}
      if @village.next_step is some(advice) and mark is not :settled(_) { " {advice}" }
    </p>
    <footer class="row">
      <button class="ghost" on.click={on.reconsider()}>"Change my finding"</button>
      <button on.click={show_truth()}>"Show the true curves"</button>
      <button class="primary" on.click={move_on()}>"Next village"</button>
    </footer>
  </div>
}

view Backing(counts: Counts) {
  <dl>
    <div><dt>"Did the sick go?"</dt><dd>"{counts.sick_yes} yes, {counts.sick_no} no"</dd></div>
    <div><dt>"Did the well go?"</dt><dd>"{counts.well_yes} yes, {counts.well_no} no"</dd></div>
  </dl>
  <p>
    "The tally couldn't choose between those gatherings, but your interviews singled this one out."
  </p>
}

view BothMisfits(misfits: Misfits, children: view()) {
  <dl>
    <div><dt>"Your finding's misfit"</dt><dd>"{misfits.named}"</dd></div>
    <div><dt>"The true curves' misfit"</dt><dd>"{misfits.truth}"</dd></div>
  </dl>
  <p>children()</p>
}

fn listed(gatherings: [Gathering]) -> Text {
  if gatherings.is_empty() { "No gathering" } else { names_of(gatherings.sorted_by(it => it.day)) }
}

table headline(mark: Mark) -> Str {
  :sound           => "A sound finding"
  :settled(_)      => "The interviews settle it"
  :fits_as_well(_) => "The tally can't tell these apart"
  :too_sure(_)     => "Surer than the tally allows"
  :too_broad(_)    => "The tally can narrow it down further"
  :mistaken(_)     => "The tally points elsewhere"
}
