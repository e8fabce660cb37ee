// The workshop's days, and the ladder that stands on each.
import time { Date }
import tzdata
import server/store
import ../share/ladder { Ladder }
import ./state { State }

// The first ladder is saved under this day, so that it also covers days that are recorded late.
pub const beginning = Date { year: 0, month: 1, day: 1 }

// Each version of the ladder, by the day that it starts.
pub type LadderVersions = store.Table<Date, Ladder>

pub fn today(db: State, now: Moment) -> Date {
  zone = tzdata.load(db.time_zone) else panic("only a known time zone is saved")
  zone.to_local(now).date
}

pub fn day_after(date: Date) -> Date { date.plus_days(1) else panic("the calendar has run out") }

// This is none only until a trainer has set the first one.
pub fn ladder_on(ladders: LadderVersions, date: Date) -> Ladder? {
  claim is_ladder_on(result, ladders, date)

  ladders.get(try latest_start(ladders, date))
}

fn latest_start(ladders: LadderVersions, date: Date) -> Date? {
  claim if result is some(start) {
    is_latest_start(ladders, start, date)
  } else {
    has_no_ladder(ladders, date)
  }

  prove every start: Date { is_through(start, date) == (start <= date) } by {
    keys_compare_as_dates(start, date)
  }

  ladders.all().through(date).reversed().limit(1).keys().first()
}

// A version can only be waiting beyond `start` if it was saved while the clock was fast.
pub fn replace_from(edit ladders: LadderVersions, start: Date, ladder: Ladder) {
  claim ladders.row(start) == ladder
  claim every date: Date {
    if date < start { identical(ladders.row(date), (old ladders).row(date)) }
  }

  claim every date: Date {
    if date > start { ladders.row(date) is none }
  }

  for other in ladders.all().keys() {
    if other > start { ladders.remove(other) }
  }

  ladders.put(start, ladder)
}

// ## A ladder stands from the day that it starts until the next one does

pub spec fn is_ladder_on(found: Ladder?, ladders: LadderVersions, date: Date) -> Bool {
  if found is some(ladder) {
    stands_on(ladders, ladder, date)
  } else {
    has_no_ladder(ladders, date)
  }
}

pub spec fn stands_on(ladders: LadderVersions, ladder: Ladder, date: Date) -> Bool {
  any start: Date {
    is_latest_start(ladders, start, date) and ladders.row(start) == ladder
  }
}

pub spec fn has_no_ladder(ladders: LadderVersions, date: Date) -> Bool {
  every start: Date {
    if start <= date { ladders.row(start) is none }
  }
}

spec fn is_latest_start(ladders: LadderVersions, start: Date, date: Date) -> Bool {
  start <= date and ladders.row(start) is not none and every later: Date {
    if start < later <= date { ladders.row(later) is none }
  }
}

// Whether the store's `through` keeps this key. It compares keys as they're saved.
spec fn is_through(key: Date, limit: store.Prefix<Date>) -> Bool {
  limit.follows(key) or limit.covers(key)
}

proof fn keys_compare_as_dates(key: Date, date: Date) {
  claim is_through(key, date) == (key <= date)
}
