// The table of learners on a weigh sheet.
import avatar { Avatar }
import fields
import extra/data_table
import ../../share/climb { JudgedDay }
import ../../share/ladder { Ladder }
import ../../src/weighing { Line }
import ./figures { figure_columns, FigureCell, Figures }
import ./outcome { Outcome, OutcomeBadges }

// What the column "Result" goes by. It sorts in this order, and its filter shows these very names,
// so renaming or moving a case changes the page.
type ResultName = not_recorded | absent | too_short | too_many_broken | careful_but_slow | met_both

fn result_name(outcome: Outcome) -> ResultName {
  match outcome {
    :not_recorded => :not_recorded
    :absent => :absent
    :weighed(day) => match day.verdict {
      :too_short => :too_short
      :broken => :too_many_broken
      :slow => :careful_but_slow
      :met => :met_both
    }
  }
}

// A line of the sheet, with the values that its columns sort by.
data Row { id: Text, name: Text, figures: Figures, result: ResultName }

Row is fields.Fields

fn judged(line: Line, ladder: Ladder) -> JudgedDay? {
  line.start.work_day(line.slot.date, try line.slot.mark.weights(), ladder)
}

// Until a learner is weighed, their only figure is the full day's target.
fn Row.new(line: Line, ladder: Ladder) -> Row {
  day = judged(line, ladder)
  Row {
    id: line.slot.learner_id,
    name: line.name,
    figures: day.map(Figures.of) else Figures { target: ladder.target(line.start.rung) },
    result: result_name(Outcome(line.slot.mark, day)),
  }
}

// `on.pick` is given the id of the learner to weigh.
pub view SheetTable(lines: List<Line>, ladder: Ladder, may_record: Bool, on.pick: Text) {
  live columns = [data_table.column("name", "Learner")]
    + figure_columns(share_class: "wide-only")
    + [
      data_table.column("result", "Result", filter: true, searchable: false),
      data_table.actions_column("Record", width: 116),
    ]
  live rows = lines.map(line => Row(line, ladder))
  var query = data_table.Query { page_size: 100 }
  live table = data_table.table(
    @rows,
    row => row.id,
    @columns,
    @query,
    default_sort: "name",
    on.query: @query = value,
  )

  // The search is cleared, ready for the next person at the scale.
  fn pick(learner_id: Text) {
    @query.search = ""
    on.pick(learner_id)
  }

  <div class="row finder">
    <data_table.Search table={@table} label="Find a learner"/>
    <data_table.Filter table={@table} field="result"/>
  </div>
  <data_table.Table
    table={@table}
    label="Weigh sheet"
    class="sheet"
    empty="There are no learners yet. A trainer adds them under People."
  >
    view cell(row, field) {
      match field {
        "name" => <a class="person" href="/learners/{row.id}">
          <Avatar name={row.name}/>{row.name}
        </a>
        "result" => {
          line = lines.first_where(it => it.slot.learner_id == row.id) else return
          <OutcomeBadges outcome={Outcome(line.slot.mark, judged(line, ladder))}/>
        }
        "actions" => if may_record { <RecordButton row={row} on.click={pick(row.id)}/> }
        else => <FigureCell figures={row.figures} field={field}/>
      }
    }
  </data_table.Table>
  if @table.page_count > 1 { <data_table.Footer table={@table}/> }
}

view RecordButton(row: Row, ...button) {
  live is_new = row.result is :not_recorded
  live verb = if @is_new { "Weigh" } else { "Change" }

  <button class.primary={@is_new} aria-label="{@verb} {row.name}" ...>{@verb}</button>
}
