// Every recorded day of one learner, with who recorded it, and what any correction replaced.
import fields
import icons { Icon }
import locale
import time { Date }
import extra/data_table
import widgets/menus
import ../../src/progress { LoggedDay }
import ./figures { figure_columns, FigureCell, Figures }
import ./outcome { Outcome, OutcomeBadges }
import ./words

// A day, with the values that its columns sort by.
data Row { date: Date, figures: Figures }

Row is fields.Fields

fn Row.new(day: LoggedDay) -> Row {
  Row { date: day.date, figures: day.judged.map(Figures.of) else Figures {} }
}

// With `links_to_sheets`, each date leads to the sheet on which that day can be corrected.
pub view DaysTable(days: List<LoggedDay>, links_to_sheets: Bool) {
  live columns = [data_table.column("date", "Day")] + figure_columns() + [
    data_table.column("result", "Result", cell_class: "card-top", has_data: false),
    data_table.column("by", "Recorded by", has_data: false),
  ]
  live rows = days.map(day => Row(day))
  var query = data_table.Query { page_size: 10 }
  live table = data_table.table(
    @rows,
    row => "{row.date}",
    @columns,
    @query,
    default_sort: "-date",
    on.query: @query = value,
  )

  <data_table.Table table={@table} label="Day by day" class="days">
    view cell(row, field) {
      day = days.first_where(it => it.date == row.date) else return
      match field {
        "date" => <DayName date={row.date} is_link={links_to_sheets}/>
        "result" => <OutcomeBadges outcome={Outcome(day.entry.mark, day.judged)}/>
        "by" => <Signature day={day}/>
        else => <FigureCell figures={row.figures} field={field}/>
      }
    }
  </data_table.Table>
  <data_table.Footer table={@table}/>
}

view DayName(date: Date, is_link: Bool) {
  name = "{locale.date(date, :short_weekday)}, {locale.date(date)}"

  if is_link { <a href="/weigh?date={date}">{name}</a> } else { {name} }
}

view Signature(day: LoggedDay) {
  <span class="row">
    {day.entry.by}
    if not day.replaced.is_empty() {
      <menus.Popover class="small" popup_label="Corrections">
        view label() { <Icon name={icons.history}/> "Corrected" }
        <ol class="list">
          for i, entry in day.replaced + [copy day.entry] key i {
            <li>
              <div>
                {words.describe(entry.mark)}
                <small>"{entry.by}, {locale.date_time(entry.at)}"</small>
              </div>
            </li>
          }
        </ol>
      </menus.Popover>
    }
  </span>
}
