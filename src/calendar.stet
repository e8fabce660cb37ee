// The workshop's days, and the ladder that stands on each.
import time { Date }
import tzdata
import ../share/ladder { Ladder }
import ./state { State }

// The first ladder is saved under this day, so that it also covers days that are recorded late.
pub const beginning = Date { year: 0, month: 1, day: 1 }

pub fn today(db: State, now: Moment) -> Date {
  zone = tzdata.load(db.time_zone) else panic("only a known time zone is saved")
  zone.to_local(now).date
}

pub fn day_after(date: Date) -> Date { date.plus_days(1) else panic("the calendar has run out") }

// This is none only until a trainer has set the first one.
pub fn ladder_on(db: State, date: Date) -> Ladder? {
  db.ladders.all().through(date).reversed().limit(1).values().first()
}
