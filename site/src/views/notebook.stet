// The reports that the tally was made from, and a button on each to ask its person.
import fields
import extra/data_table
import ../casebook
import ../rules/calendar { Day, date_of }
import ../rules/tally { Report }
import ./interviews
import ./roving_focus { move_focus }

data Entry { line: Int, person: Text, day: Day, is_repeat: Bool }
Entry is fields.Fields

const columns = [
  data_table.column("person", "Person"),
  data_table.column("day", "Ill on", searchable: false),
  data_table.column("is_repeat", "Tally", searchable: false),
  data_table.actions_column("Interview", width: 64),
]

pub view Notebook() {
  // One page has room for any notebook. Unlike a long list, it draws every line for the keys.
  var query = data_table.Query { page_size: 1000 }

  // Tab stops at just one line's button, and the arrow keys go to the others.
  var focused_line: Int? = none

  fn entry_for(line: Int, report: Report) -> Entry {
    is_repeat = casebook.tally.onsets.get(report.person) != report.day
    Entry { line, person: report.person, day: report.day, is_repeat }
  }

  live reports = casebook.village.reports
  live entries = List.filled_by(@reports.size, line => entry_for(line, @reports[line]))
  live table =
    data_table.table(@entries, it => "{it.line}", columns, @query, on.query: @query = value)
  live lines = @table.page.map(row => row.record.line)
  live current = @lines.find_where(line => line == @focused_line) else 0

  <section class="panel">
    <header><h2>"The notebook"</h2></header>
    <p class="hint summary">
      "{@entries.size} reports of {casebook.tally.total()} people. Anyone who was written down "
      "twice is counted once, on the earlier day."
      if casebook.tally.missing_days() > 0 {
        " Nobody made the round on {casebook.tally.missing_days().with_noun("day", "days")}."
      }
    </p>
    <data_table.Search table={@table}/>
    <data_table.Table table={@table} label="Reports" cards={false} class="reports">
      view cell(entry, field) {
        match field {
          "person" => "{entry.person}"
          "day" => "{date_of(entry.day)} Mar"
          "actions" => <AskButton
            person={entry.person}
            id="ask-{entry.line}"
            tabindex={if entry.line == @lines.get(@current) { 0 } else { -1 }}
            on.focus={@focused_line = entry.line}
            on.keydown={move_focus(event, :column, @current, @lines.size, at => "ask-{@lines[at]}")}
          />
          else => if entry.is_repeat {
            <span class="badge warning">"Repeat"</span>
          } else {
            "Counted"
          }
        }
      }
    </data_table.Table>
    <p class="hint keys">"The up and down arrows go from line to line."</p>
  </section>
}

view AskButton(person: Text, ...button) {
  live is_asked = casebook.asked.people.has(person)

  <button
    class="small ask"
    class.asked={@is_asked}
    aria-label={if @is_asked { "Asked {person}, read again" } else { "Ask {person}" }}
    aria-disabled={not @is_asked and casebook.asked.left() == 0}
    on.click={
      if @is_asked { interviews.read_again(person) } else { interviews.ask(:in_notebook(person)) }
    }
    ...
  >
    if @is_asked { "Asked" } else { "Ask" }
  </button>
}
