// How everyone else's kernels came out on a learner's days, which shows whether a batch was bad.
// It's only ever shown, and nothing is judged by it.
import time { Date }
import server/backend { User }
import ../share/climb { JudgedDay, Weights }
import ./access
import ./state { State }

// The grams of everyone else who was weighed on a day, added together.
pub data Others { key date: Date, whole: Int, broken: Int }
  where whole >= 0 and broken >= 0 and whole + broken > 0

// This leaves out the days on which nobody else was weighed. A learner gets no days at all, since
// even a total would tell them about someone else's weights.
pub fn everyone_else(db: State, user: User, learner_id: Str, days: [JudgedDay]) -> List<Others> {
  if not access.may_compare(user) { return [] }
  ids = access.everyone(db, user).filter(id => id != learner_id)
  days.filter_map(day => added_up(db, user, ids, day.date))
}

fn added_up(db: State, user: User, ids: [Text], date: Date) -> Others? {
  var whole = 0, broken = 0
  for id in ids {
    weights = latest_weights(db, user, id, date) else continue
    whole += weights.whole
    broken += weights.broken
  }

  if whole + broken > 0 { Others { date, whole, broken } } else { none }
}

fn latest_weights(db: State, user: User, id: Str, date: Date) -> Weights? {
  latest = try db.entries.get((id, date, db.next_revision(id, date) - 1))
  access.open(user, latest).mark.weights()
}
