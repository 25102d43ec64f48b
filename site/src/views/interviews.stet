// How many interviews are left, one person's answers, and the way to the next well neighbor.
import ../casebook
import ../rules/answers { Topic, answer, topics }
import ../rules/asked { Whom, most_interviews }
import ../rules/calendar { day_name }

pub view InterviewsPanel() {
  live left = casebook.asked.left()

  <section class="panel interviews">
    <div id="interview">
      <header>
        <h2>"Interviews"</h2>
        <span class="badge left" class.warning={@left == 0} role="status">"{@left} left"</span>
      </header>
      // A button that's really disabled would drop the focus after the last interview.
      <button aria-disabled={@left == 0} on.click={ask(:next_neighbor)}>
        "Ask the next well neighbor"
      </button>
      <div role="status">
        if casebook.interviewee is some(person) {
          <Answers person={person}/>
        } else {
          <p class="hint">
            "You have time to ask {most_interviews} people where they went and what they drank. Ask "
            "the sick from the notebook, and their well neighbors here."
          </p>
        }
      </div>
    </div>
    if casebook.interviewee is some(shown) {
      <label>
        "Read again"
        <select value={shown} on.change={casebook.read_again(value)}>
          for person in casebook.asked.people {
            <option value={person}>"{person}, {health_words(person)}"</option>
          }
        </select>
      </label>
    }
    <p class="hint advice">
      <b>"Ask the well too."</b>
      " If most of the sick went to a market, that means little when most of the well went too."
    </p>
    <p class="hint advice">
      <b>"Ask the earliest cases."</b>
      " Later ones may have caught it at home, and never been near the source. But someone who was "
      "already ill by a gathering's day can't have caught it there, so that answer isn't used."
    </p>
  </section>
}

// The answers may be off the screen when someone is asked from the notebook.
pub fn ask(whom: Whom) {
  if casebook.ask(whom) { Window.scroll_into_view("interview") }
}

pub fn read_again(person: Str) {
  casebook.read_again(person)
  Window.scroll_into_view("interview")
}

view Answers(person: Text) {
  <h3>"{person}, " <span class="muted">{health_words(person)}</span></h3>
  <dl class="answers">
    for i, topic in topics(casebook.village) key i {
      said = answer(casebook.village, person, topic)
      <div><dt>{question(topic)}</dt><dd class.yes={said == :yes}>{said.label}</dd></div>
    }
  </dl>
}

fn health_words(person: Str) -> Text {
  if casebook.tally.onsets.get(person) is some(day) { "ill on {day_name(day)}" } else { "well" }
}

fn question(topic: Topic) -> Text {
  match topic {
    :gathering(gathering) => "Went to the {gathering.name}?"
    :water => "Drank the shared water?"
  }
}
