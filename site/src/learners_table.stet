// The table of everyone in training.
import avatar { Avatar }
import fields
import icons { Icon }
import locale
import extra/data_table
import ../../share/climb { JudgedDay }
import ../../share/ladder { Ladder }
import ../../src/overview { Summary }
import ./cells { Amount, Share }
import ./outcome { tone }
import ./words

// A learner, with the values that the columns sort by.
data Row { id: Text, name: Text, rung: Int, target: Int, shelled: Int, share: Int? }

Row is fields.Fields

fn Row.new(learner: Summary, ladder: Ladder) -> Row {
  Summary { id, name, rung, week, .. } = learner
  shelled = week.whole + week.broken
  share = words.whole_tenths_if_any(week.whole, week.broken)
  Row { id, name, rung, target: ladder.target(rung), shelled, share }
}

pub view LearnersTable(learners: List<Summary>, ladder: Ladder) {
  live columns = [
    data_table.column("name", "Learner"),
    data_table.column("rung", "Rung", cell_class: "wide-only", searchable: false),
    data_table.column("target", "Today's target", searchable: false),
    data_table.column("shelled", "Shelled in 7 days", searchable: false),
    data_table.column("share", "Whole in 7 days", searchable: false),
    data_table.column("recent", "Latest days", has_data: false),
  ]
  live rows = learners.map(learner => Row(learner, ladder))
  live table = data_table.table(@rows, row => row.id, @columns, default_sort: "name")

  <data_table.Search table={@table} label="Find a learner"/>
  <data_table.Table table={@table} label="Learners" class="learners">
    view cell(row, field) {
      match field {
        "name" => <a class="person row-link" href="/learners/{row.id}">
          <Avatar name={row.name}/>{row.name}
        </a>
        "rung" => "{row.rung}"
        "target" => <Amount grams={row.target}/>
        "shelled" => <Amount grams={row.shelled}/>
        "share" => <Share tenths={row.share}/>
        else => <Recent days={learners.first_where(it => it.id == row.id)?.recent else []}/>
      }
    }
  </data_table.Table>
  <data_table.Footer table={@table}/>
}

view Recent(days: List<JudgedDay>) {
  <span class="recent">
    for day in days {
      caption = "{locale.date(day.date, :month_and_day)}: {day.verdict.label()}"
      <span class="badge {tone(day.verdict)}" role="img" aria-label={caption} data-tip={caption}>
        match day.verdict {
          :met => <Icon name={icons.check}/>
          :slow => <Icon name={icons.minus}/>
          :broken => <Icon name={icons.x}/>
          :too_short => <Icon name={icons.clock}/>
        }
      </span>
    }
  </span>
}
