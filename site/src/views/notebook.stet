// The reports that the tally was made from.
import fields
import extra/data_table
import ../casebook
import ../rules/calendar { Day, date_of }
import ../rules/tally { Report }

data Entry { person: Text, day: Day, is_repeat: Bool }
Entry is fields.Fields

const columns = [
  data_table.column("person", "Person"),
  data_table.column("day", "Ill on", searchable: false),
  data_table.column("is_repeat", "Tally", searchable: false),
]

pub view Notebook() {
  fn entry_for(report: Report) -> Entry {
    is_repeat = casebook.tally.onsets.get(report.person) != report.day
    Entry { person: report.person, day: report.day, is_repeat }
  }

  live entries = casebook.village.reports.map(report => entry_for(report))
  live table = data_table.table(@entries, it => "{it.person} {it.day}", columns, is_paged: false)

  <section class="panel">
    <header><h2>"The notebook"</h2></header>
    <p class="hint summary">
      "{@entries.size} reports of {casebook.tally.total()} people. Anyone who was written down "
      "twice is counted once, on the earlier day."
      if casebook.tally.missing_days() > 0 {
        " Nobody made the round on {casebook.tally.missing_days().with_noun("day", "days")}."
      }
    </p>
    <data_table.Search table={@table}/>
    <data_table.Table table={@table} label="Reports" cards={false} class="reports">
      view cell(entry, field) {
        match field {
          "person" => "{entry.person}"
          "day" => "{date_of(entry.day)} Mar"
          else => if entry.is_repeat {
            <span class="badge warning">"Repeat"</span>
          } else {
            "Counted"
          }
        }
      }
    </data_table.Table>
  </section>
}
