// The answers of the sick beside those of the well, under a sentence that says where they point.
import extra/data_table
import ../casebook
import ../rules/answers { Topic }
import ../rules/calendar { day_name, joined }
import ../rules/comparison { Group, Row, compare, fewest_answers }
import ../rules/ranking { margin }

const columns = [
  data_table.column("topic", "Asked about", has_data: false),
  data_table.column("sick", "The sick", cell_class: "wrap", has_data: false),
  data_table.column("well", "The well", cell_class: "wrap", has_data: false),
  data_table.column("points", "Points", numeric: true, cell_class: "card-top", has_data: false),
]

pub view ComparisonPanel() {
  live rows = compare(casebook.village, casebook.asked)
  live lead = comparison.lead(@rows.map(row => row.score()))

  // A table's items have to be `fields.Fields`, which the rules' Row has no other need to be. Every
  // cell is drawn here, so the table is only given the rows' positions.
  live positions = List.filled_by(@rows.size, at => at)
  live table = data_table.table(@positions, at => "{at}", columns)

  <section class="panel comparison">
    <header><h2>"The sick and the well"</h2></header>
    <p
      class="sentence lead"
      class.one={@lead is :points_to(_)}
      class.several={@lead is :unresolved(_)}
      role="status"
    >
      match @lead {
        :nothing_yet => <b>"Nothing stands out yet"</b>
        :points_to(topic) => <b>"The interviews point to {name_of(topic)}"</b>
        :unresolved(topics) => <span>
          <b>"Unresolved"</b> " between {joined(topics.map(name_of))}"
        </span>
      }
    </p>
    <data_table.Table table={@table} label="Answers of the sick and the well" class="rows">
      view cell(at, field) { <Cell row={@rows[at]} field={field}/> }
    </data_table.Table>
    <p class="hint explanation">
      "Each bar is the share of yes among those who remember. "
      <b>"Points"</b>
      " say how hard it would be for chance alone to put the sick's bar so far ahead of the well's. "
      "A wider gap and more answers both add points. A row has none until {fewest_answers} of the "
      "sick and {fewest_answers} of the well have said yes or no, and it's only singled out if it "
      "leads every other by more than {margin}. Even then, chance can mislead."
    </p>
  </section>
}

view Cell(row: Row, field: Text) {
  match field {
    "topic" => <div class="topic">
      match row.topic {
        :gathering(gathering) => {
          <b>{gathering.name}</b>
          <small>
            "{day_name(gathering.day)} · "
            <span class="already-ill">"{row.already_ill} already ill"</span>
          </small>
        }
        :water => <b>"Shared water"</b>
      }
    </div>
    "sick" => <Answers group={row.sick} class="group sick"/>
    "well" => <Answers group={row.well} class="group well"/>
    else => <div class="points">
      <b>{row.score().points.with_noun("point", "points")}</b>
      if row.counts().are_too_few() { <small>"Too few answers"</small> }
    </div>
  }
}

view Answers(group: Group, ...div) {
  <div ...>
    <span class="said">
      "{group.yes} yes, {group.no} no, " <span>"{group.cant_remember} can't remember"</span>
    </span>
    <span class="bar"><i style.width="{percent_yes(group) else 0}%"></i></span>
    <small class="share">
      if percent_yes(group) is some(percent) { "{percent}%" }
    </small>
  </div>
}

// The share of yes among those who remember, if anyone does.
fn percent_yes(group: Group) -> Int? {
  remember = group.yes + group.no
  if remember == 0 { none } else { (100 * group.yes + remember / 2) / remember }
}

fn name_of(topic: Topic) -> Text {
  if topic is :gathering(gathering) { gathering.name } else { "the shared water" }
}
