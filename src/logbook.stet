// A learner's entries, gathered into days.
import time { Date }
import server/backend { User }
import ../share/climb { Climb }
import ./access
import ./calendar
import ./state { Entry, State }

// `entry` is the one that counts, and `replaced` has any that it corrects, oldest first.
pub data Day { date: Date, entry: Entry, replaced: List<Entry> = [] }

// Returns the days that have an entry, oldest first.
pub fn days_of(db: State, user: User, learner_id: Str) -> List<Day> {
  var days = List<Day>()
  for row in db.entries.all().under(learner_id) {
    (date, entry) = (row.key().1, access.open(user, row.value()))
    if edit days.last() is some(day) and day.date == date {
      day.replaced.push(replace(edit day.entry, entry))
    } else {
      days.push(Day { date, entry })
    }
  }

  days
}

// This judges every day, even one that's in the future because the clock has been set back.
pub fn climb_of(db: State, days: [Day]) -> Climb {
  var climb = Climb()
  for day in days {
    ladder = calendar.ladder_on(db, day.date) else panic("weighing needs a ladder")
    climb.add(day.date, day.entry.mark.weights(), ladder)
  }

  climb
}
