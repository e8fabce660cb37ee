// The whole log as a CSV file, for a workshop's own records.
import csv
import server/backend { User }
import ../share/climb { JudgedDay }
import ./access
import ./logbook
import ./progress
import ./state { State }

const headings: List<Text> = [
  "Learner", "Day", "Result", "Whole g", "Broken g", "Rung", "Target g", "Target % whole",
  "Next rung", "Recorded by", "Minutes worked", "Full day minutes",
]

// This has a row for each day that's weighed or absent, including those of people who have left.
export query all_days(user: User, db: State) -> Text {
  var sheet = csv.Writer.for_people(',', [:words])
  sheet.write_row(headings)
  for id in access.everyone(db, user) {
    // `progress.of` would also go through everyone else's days, for each person in turn.
    name = db.name_of(id)
    for day in progress.logged_days(db, logbook.of(db, user, id)) {
      if day.entry.mark is :blank { continue }
      who_and_when: List<Text> = [name, "{day.date}"]
      sheet.write_row(
        who_and_when + result_cells(day.judged) + [copy day.entry.by] + time_cells(day.judged)
      )
    }
  }

  // Without this mark, Excel garbles accented names.
  "\u{feff}{sheet.take_text()}"
}

fn result_cells(judged: JudgedDay?) -> List<Text> {
  day = judged else return ["Absent", "", "", "", "", "", ""]
  numbers = [
    day.weights.whole,
    day.weights.broken,
    day.rung,
    day.target,
    day.whole_percent,
    day.next_rung(),
  ]
  [Text(day.verdict.label())] + numbers.map(number => "{number}")
}

fn time_cells(judged: JudgedDay?) -> List<Text> {
  day = judged else return ["", ""]
  ["{day.weights.minutes}", "{day.full_day}"]
}
