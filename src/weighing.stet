// The weigh sheet, and recording a learner's day on it.
import calls { Seen }
import time { Date }
import server/backend { Now, Tx, User }
import server/private_rows { Private }
import ../share/climb { Standing }
import ../share/ladder { Ladder, time_text }
import ../share/marks { Mark }
import ./access
import ./calendar
import ./logbook
import ./roles { Role }
import ./state { Entry, State }

// A learner's day as a weigher saw it. `revision` counts its entries, so that a late save is
// refused even if the day has been changed and changed back.
pub data Slot { learner_id: Text, date: Date, mark: Mark = :blank, revision: Int = 0 }

// `start` is where the learner's earlier days left them. Unlike a Place's standing, it can be above
// the top of the sheet's ladder. That's because the page judges the day from it with `work_day`, as
// the server does, and a day that's too short leaves even a rung that's off the ladder as it was.
pub data Line { name: Text, slot: Slot, start: Standing, recorded_by: Text? }

// `refusal` says why the user can't record on this sheet, if they can't.
pub data Sheet { date: Date, today: Date, ladder: Ladder?, refusal: Text?, lines: List<Line> }

// With no date, this is today's.
export query sheet(user: User, db: State, now: Now, date: Date?) -> Sheet {
  claim if succeeds { result.date == (date else calendar.today(db, now)) }
  claim if succeeds {
    calendar.is_ladder_on(result.ladder, db.ladders, result.date)
  }

  claim if succeeds {
    every it in result.lines { is_line_on(it, db, result.date) }
  }

  claim if succeeds {
    every id: Text {
      db.is_learning(id) == any it in result.lines { it.slot.learner_id == id }
    }
  }

  today = calendar.today(db, now)
  day = date else today
  Sheet {
    date: day,
    today,
    ladder: calendar.ladder_on(db.ladders, day),
    refusal: access.date_refusal(user.role, day, today).map(reason => Text(reason)),
    lines: access.learners(db, user).map(id => line(db, user, id, day)),
  }
}

fn line(db: State, user: User, learner_id: Str, date: Date) -> Line {
  claim if succeeds {
    result.slot.learner_id == learner_id and is_line_on(result, db, date)
  }

  latest = logbook.latest_entry(db, user, learner_id, date)
  Line {
    name: db.name_of(learner_id),
    slot: slot(learner_id, date, latest),
    start: logbook.of(db, user, learner_id).climb.standing_before(date),
    recorded_by: latest.map(it => db.name_of(it.entry.by)),
  }
}

fn slot(learner_id: Str, date: Date, latest: logbook.LatestEntry?) -> Slot {
  found = latest else return Slot { learner_id, date }
  Slot { learner_id, date, mark: found.entry.mark, revision: found.entry_count }
}

// This makes a day's first entry, and each correction to it.
export mutation record(user: User, edit db: State, edit tx: Tx, seen: Seen<Slot>, mark: Mark) {
  spec shown = seen.value

  // Nobody overwrites a record that they haven't seen, and a valid save is never refused.
  claim if succeeds {
    is_current(shown, old db) and is_within_its_day(mark, old db, shown.date)
  }

  claim if is_current(shown, old db)
      and is_within_its_day(mark, old db, shown.date)
      and user.role == (old tx).role
      and access.may_record(old db, old tx, shown.learner_id, shown.date) {
    succeeds
  }

  // What the weigher put down is now that day's latest mark, and no other row has changed.
  claim if succeeds and mark != shown.mark {
    logbook.is_latest_mark(db, shown.learner_id, shown.date, mark)
  }

  claim if succeeds and mark != shown.mark {
    db.entries.differs_only_at((old db).entries, (shown.learner_id, shown.date, shown.revision))
  } else {
    identical(db, old db)
  }

  Slot { learner_id, date, .. } = seen.value
  access.permit_recording(db, tx, learner_id, date)
  ladder = calendar.ladder_on(db.ladders, date) else never
  if not mark.fits(ladder) {
    fail calls.invalid("That's longer than this day's full day of {time_text(ladder.full_day)}.")
  }

  saved = slot(learner_id, date, logbook.latest_entry(db, user, learner_id, date))
  seen.check_unchanged(saved, message: "Someone else has just recorded this day. Check it first.")
  if mark == saved.mark { return }

  entry = Entry { mark, by: tx.user_id, at: tx.now }
  db.entries.insert((learner_id, date, saved.revision), Private(learner_id, entry))
}

spec fn is_line_on(shown: Line, db: State, date: Date) -> Bool {
  shown.slot.date == date
    and is_current(shown.slot, db)
    and logbook.stood_at(db, shown.slot.learner_id, date, shown.start)
}

spec fn is_within_its_day(mark: Mark, db: State, date: Date) -> Bool {
  :weighed(weights) = mark else return true
  every ladder: Ladder {
    if calendar.stands_on(db.ladders, ladder, date) { weights.minutes <= ladder.full_day }
  }
}

// Whether this is the day as it's saved: its latest entry, or blank if it has none.
spec fn is_current(shown: Slot, db: State) -> Bool {
  Slot { learner_id, date, mark, revision } = shown
  is_unrecorded = every number: Int { db.entries.row((learner_id, date, number)) is none }
  if is_unrecorded { return revision == 0 and mark is :blank }
  any number: Int {
    key = (learner_id, date, number)
    revision == number + 1
      and logbook.is_latest(db, key)
      and logbook.mark_in(db.entries.row(key)) == mark
  }
}
