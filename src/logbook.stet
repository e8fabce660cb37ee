// Reads a learner's entries for every screen. `of` gathers all of them into days and judges those,
// and `latest_entry` looks up a single day.
import time { Date }
import server/backend { User }
import server/private_rows { Private }
import ../share/climb { Climb, is_judged_by, JudgedDay, Place, Standing }
import ../share/ladder { Ladder }
import ../share/marks { Mark }
import ./access
import ./calendar { LadderVersions }
import ./roles { Role }
import ./state { Entry, EntryKey, State }

// `entry` is the latest, and `replaced` has any that it corrects, oldest first.
pub data Day { date: Date, entry: Entry, replaced: List<Entry> = [] }

// `days` has each day that has an entry, oldest first, and `climb` has those that were weighed.
pub data Logbook { days: List<Day>, climb: Climb }

pub fn of(db: State, user: User, learner_id: Str) -> Logbook {
  claim if succeeds { is_log_of(result.days, db, learner_id) }
  claim if succeeds { is_climb_of(result.climb, db, learner_id) }

  days = days_in(rows_of(db, learner_id), user)
  Logbook { climb: climb_of(days, db.ladders), days }
}

// Which rung the learner is on that morning, and of which ladder. It's none until there's a ladder.
pub fn place_on(db: State, so_far: Climb, date: Date) -> Place? {
  ladder = try calendar.ladder_on(db.ladders, date)
  Place { standing: so_far.standing_before(date).on(ladder), ladder }
}

// A day's latest entry, and how many entries that day has.
pub data LatestEntry { entry: Entry, entry_count: Int }

// This is none if the day has no entry. It's inline since the comparison calls it for every person
// on every day.
pub inline fn latest_entry(db: State, user: User, learner_id: Str, date: Date) -> LatestEntry? {
  claim if user.role >= Role.weigher.rank() { succeeds }
  claim if succeeds {
    (result is none) == every number: Int { db.entries.row((learner_id, date, number)) is none }
  }

  claim if succeeds and result is some(found) {
    key = (learner_id, date, found.entry_count - 1)
    is_latest(db, key) and mark_in(db.entries.row(key)) == found.entry.mark
  }

  entry_count = db.next_revision(learner_id, date)
  stored = try db.entries.get((learner_id, date, entry_count - 1))
  LatestEntry { entry: access.open(user, stored), entry_count }
}

type Row = (EntryKey, Private<Entry>)

// The functions after this one aren't given the State, so can't look at anyone else's entries.
fn rows_of(db: State, learner_id: Str) -> List<Row> {
  claim identical(result, own_rows(db, learner_id))
  claim are_rows_of(result, db, learner_id)
  claim every i in 0..result.size {
    if ends_its_day(result, i) { is_latest(db, result[i].0) }
  }

  rows = db.entries.all().under(learner_id).to_list()
  prove are_rows_of(rows, db, learner_id)
  proof same_members_sorted(rows, own_rows(db, learner_id), (a, b) => a.0 < b.0)
  rows
}

fn days_in(rows: [Row], user: User) -> List<Day> {
  proved require every i in 1..rows.size { rows[i - 1].0.1 <= rows[i].0.1 }
  claim if succeeds { is_in_order(result) }
  claim if succeeds {
    every day in result { is_from_last_row(day, rows) }
  }

  claim if succeeds {
    every row in rows {
      any day in result { day.date == row.0.1 }
    }
  }

  var days = List<Day>()
  for at, (key, stored) in rows {
    // The rows are sorted, so each belongs to the latest day or starts a later one.
    invariant is_in_order(days) and (at == 0) == days.is_empty()
    invariant if days.last() is some(last) { is_from(last, rows[at - 1]) }
    invariant every i in 0..days.size - 1 { is_from_last_row(days[i], rows) }
    invariant every i in 0..at {
      any day in days { day.date == rows[i].0.1 }
    }

    (date, entry) = (key.1, access.open(user, stored))
    if edit days.last() is some(day) and day.date == date {
      day.replaced.push(replace(edit day.entry, entry))
    } else {
      days.push(Day { date, entry })
    }
  }

  days
}

// This judges every day, even one that's in the future because the clock has been set back.
fn climb_of(days: [Day], ladders: LadderVersions) -> Climb {
  proved require is_in_order(days)
  claim judges_each(result, days, ladders)

  var climb = Climb()
  for at, day in days {
    invariant judges_each(climb, days[..at], ladders)

    ladder = calendar.ladder_on(ladders, day.date) else panic("weighing needs a ladder")
    climb.add(day.date, day.entry.mark.weights(), ladder)
  }

  climb
}

// ## What the saved rows mean
// These look rows up by their keys, where the code above walks through them.

pub spec fn mark_in(stored: Private<Entry>?) -> Mark? {
  row = try stored
  row.read(private_rows.read_as(row.owner))?.mark
}

pub spec fn is_latest(db: State, key: EntryKey) -> Bool {
  db.entries.row(key) is not none and every later: Int {
    if later > key.2 { db.entries.row((key.0, key.1, later)) is none }
  }
}

// Whether `mark` is the last that was put down for this learner's day.
pub spec fn is_latest_mark(db: State, learner_id: Str, date: Date, mark: Mark) -> Bool {
  any key: EntryKey {
    key.0 == learner_id
      and key.1 == date
      and is_latest(db, key)
      and mark_in(db.entries.row(key)) == mark
  }
}

// Each day that has an entry is there once, in order, with its latest mark, and no other day is.
pub spec fn is_log_of(days: [Day], db: State, learner_id: Str) -> Bool {
  is_in_order(days)
    and every day in days { is_latest_mark(db, learner_id, day.date, day.entry.mark) }
    and every key: EntryKey {
      if key.0 == learner_id and db.entries.row(key) is not none {
        any day in days { day.date == key.1 }
      }
    }
}

// Each day whose latest mark is a weighing is there, with those weights and that day's ladder, and
// no other day is. A Climb's own claims put its days in order, and say how they move the learner.
pub spec fn is_climb_of(climb: Climb, db: State, learner_id: Str) -> Bool {
  every day in climb.days {
    is_latest_mark(db, learner_id, day.date, :weighed(day.weights))
      and has_its_days_ladder(day, db.ladders)
  }
    and every key: EntryKey {
      if key.0 == learner_id
          and is_latest(db, key)
          and mark_in(db.entries.row(key)) is some(:weighed(_)) {
        any day in climb.days { day.date == key.1 }
      }
    }
}

// Whether the learner's earlier days had left them at `standing` on the morning of `date`.
pub spec fn stood_at(db: State, learner_id: Str, date: Date, standing: Standing) -> Bool {
  any climb: Climb {
    is_climb_of(climb, db, learner_id) and climb.standing_before(date) == standing
  }
}

spec fn has_its_days_ladder(day: JudgedDay, ladders: LadderVersions) -> Bool {
  any ladder: Ladder {
    calendar.stands_on(ladders, ladder, day.date) and is_judged_by(day, day.weights, ladder)
  }
}

// All of one learner's entries, in the order of their keys.
pub spec fn own_rows(db: State, learner_id: Str) -> List<Row> {
  claim are_rows_of(result, db, learner_id)

  db.entries.entries().filter(row => row.0.0 == learner_id)
}

// ## Steps on the way from rows to a climb

spec fn are_rows_of(rows: [Row], db: State, learner_id: Str) -> Bool {
  every (key, stored) in rows {
    key.0 == learner_id and identical(db.entries.row(key), some(stored))
  }
    and every key: EntryKey {
      if key.0 == learner_id and db.entries.row(key) is not none {
        any row in rows { row.0 == key }
      }
    }
    and every j in 0..rows.size {
      every i in 0..j { rows[i].0 < rows[j].0 }
    }
}

spec fn ends_its_day(rows: [Row], i: Int) -> Bool {
  i + 1 == rows.size or rows[i + 1].0.1 != rows[i].0.1
}

spec fn is_from(day: Day, row: Row) -> Bool {
  day.date == row.0.1 and mark_in(row.1) == day.entry.mark
}

spec fn is_from_last_row(day: Day, rows: [Row]) -> Bool {
  any i in 0..rows.size { ends_its_day(rows, i) and is_from(day, rows[i]) }
}

spec fn is_in_order(days: [Day]) -> Bool {
  every j in 0..days.size {
    every i in 0..j { days[i].date < days[j].date }
  }
}

spec fn judges_each(climb: Climb, days: [Day], ladders: LadderVersions) -> Bool {
  every judged in climb.days {
    has_its_days_ladder(judged, ladders) and any day in days {
      day.date == judged.date and day.entry.mark == :weighed(judged.weights)
    }
  }
    and every day in days {
      if day.entry.mark is :weighed(_) {
        any judged in climb.days { judged.date == day.date }
      }
    }
}
