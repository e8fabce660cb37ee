// The weigh sheet, and recording a learner's day on it.
import calls { Seen }
import time { Date }
import server/backend { Now, Tx, User }
import server/private_rows { Private }
import ../share/climb { Standing }
import ../share/ladder { Ladder }
import ../share/marks { Mark }
import ./access
import ./calendar
import ./logbook
import ./state { Entry, State }

// A learner's day as a weigher saw it. `revision` counts its entries, so that a late save is
// refused even if the day has been changed and changed back.
pub data Slot { learner_id: Text, date: Date, mark: Mark = :blank, revision: Int = 0 }

// `start` is where the learner stood on the morning of the sheet's day.
pub data Line { name: Text, slot: Slot, start: Standing, recorded_by: Text? }

// `refusal` says why the user can't record on this sheet, if they can't.
pub data Sheet { date: Date, today: Date, ladder: Ladder?, refusal: Text?, lines: List<Line> }

// With no date, this is today's.
export query sheet(user: User, db: State, now: Now, date: Date?) -> Sheet {
  today = calendar.today(db, now)
  day = date else today
  Sheet {
    date: day,
    today,
    ladder: calendar.ladder_on(db, day),
    refusal: access.date_refusal(user.role, day, today).map(reason => Text(reason)),
    lines: access.learners(db, user).map(id => line(db, user, id, day)),
  }
}

fn line(db: State, user: User, learner_id: Str, date: Date) -> Line {
  log = logbook.of(db, user, learner_id)
  day = log.days.first_where(it => it.date == date)
  Line {
    name: db.name_of(learner_id),
    slot: slot(db, user, learner_id, date),
    start: log.climb.standing_before(date),
    recorded_by: day.map(it => db.name_of(it.entry.by)),
  }
}

fn slot(db: State, user: User, learner_id: Str, date: Date) -> Slot {
  revision = db.next_revision(learner_id, date)
  latest = db.entries.get((learner_id, date, revision - 1)) else return Slot { learner_id, date }
  Slot { learner_id, date, mark: access.open(user, latest).mark, revision }
}

// This makes a day's first entry, and each correction to it.
export mutation record(user: User, edit db: State, edit tx: Tx, seen: Seen<Slot>, mark: Mark) {
  Slot { learner_id, date, .. } = seen.value
  access.permit_recording(db, tx, learner_id, date)
  saved = slot(db, user, learner_id, date)
  seen.check_unchanged(saved, message: "Someone else has just recorded this day. Check it first.")
  if mark == saved.mark { return }

  entry = Entry { mark, by: tx.user_id, at: tx.now }
  db.entries.insert((learner_id, date, saved.revision), Private(learner_id, entry))
}
