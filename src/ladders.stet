// The ladder, which everyone may read and trainers set.
import calls { Edit }
import time { Date }
import server/backend { Now, Staff, Tx, User }
import ../share/ladder { Ladder }
import ./calendar
import ./state { State }

// The two differ only on a day when a trainer has changed the ladder.
pub data CurrentLadders { today: Ladder?, tomorrow: Ladder? }

export query current(_user: User, db: State, now: Now) -> CurrentLadders {
  today = calendar.today(db, now)
  CurrentLadders {
    today: calendar.ladder_on(db.ladders, today),
    tomorrow: calendar.ladder_on(db.ladders, calendar.day_after(today)),
  }
}

// Once weighing has begun, a change waits for tomorrow, since learners are already working toward
// the targets that they saw this morning. Until then, a trainer can mend a mistake at once.
// allow(mass-assignment): a trainer is meant to set every part of a ladder.
export mutation set(_: Staff, edit db: State, edit tx: Tx, change: Edit<Ladder?>) -> Ladder? {
  // No earlier change can take over from this one.
  claim if succeeds {
    every date: Date {
      if date >= calendar.day_after(calendar.today(old db, (old tx).now)) {
        result is some(saved) and calendar.stands_on(db.ladders, saved, date)
      }
    }
  }

  tomorrow = calendar.day_after(calendar.today(db, tx.now))
  ladder = change.over(calendar.ladder_on(db.ladders, tomorrow))
    else fail calls.invalid("The ladder needs at least one rung.")
  if db.last_recorded_day() is some(last) and last >= tomorrow {
    fail calls.invalid(
      "{last} has already been recorded, so the ladder can't be changed until that day. Check the server's clock."
    )
  }

  start = if db.has_begun_weighing() { tomorrow } else { calendar.beginning }
  calendar.replace_from(edit db.ladders, start, ladder)
  ladder
}
