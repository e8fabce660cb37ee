// How everyone else's kernels came out on a learner's days, which shows whether a batch was bad.
// It's only ever shown, and nothing is judged by it.
import time { Date }
import server/backend { User }
import ../share/climb { JudgedDay, Weights }
import ./access
import ./logbook
import ./roles { Role }
import ./state { State }

// The grams of everyone else who was weighed on a day, added together.
pub data Others { key date: Date, whole: Int, broken: Int }
  where whole >= 0 and broken >= 0 and whole + broken > 0

// This leaves out the days on which nobody else was weighed. A learner gets no days at all, since
// even a total would tell them about someone else's weights.
pub fn everyone_else(db: State, user: User, learner_id: Str, days: [JudgedDay]) -> List<Others> {
  claim succeeds
  claim if succeeds { is_comparison(result, db, user, learner_id, days) }

  if not access.may_compare(user) { return [] }
  ids = access.everyone(db, user).filter(id => id != learner_id)
  days.filter_map(day => added_up(db, user, ids, day.date))
}

fn added_up(db: State, user: User, ids: [Text], date: Date) -> Others? {
  spec all_whole = ids.sum(id => whole_on(db, id, date))
  spec all_broken = ids.sum(id => broken_on(db, id, date))
  claim if user.role >= Role.weigher.rank() { succeeds }
  claim if succeeds { (result is none) == (all_whole + all_broken == 0) }
  claim if succeeds and result is some(it) {
    it.date == date and it.whole == all_whole and it.broken == all_broken
  }

  var whole = 0, broken = 0
  for at, id in ids {
    invariant whole == ids[..at].sum(it => whole_on(db, it, date)) and whole >= 0
    invariant broken == ids[..at].sum(it => broken_on(db, it, date)) and broken >= 0

    weights = latest_weights(db, user, id, date) else continue
    whole += weights.whole
    broken += weights.broken
  }

  if whole + broken > 0 { Others { date, whole, broken } } else { none }
}

fn latest_weights(db: State, user: User, id: Str, date: Date) -> Weights? {
  claim if user.role >= Role.weigher.rank() { succeeds }
  claim if succeeds { result == weights_on(db, id, date) }
  claim if succeeds {
    every weights: Weights {
      (result == weights) == logbook.is_latest_mark(db, id, date, :weighed(weights))
    }
  }

  logbook.latest_entry(db, user, id, date)?.entry.mark.weights()
}

// ## The rules, as NOTES.md gives them

// A weigher or a trainer has the others' totals for just those of `days` on which there are any.
pub spec fn is_comparison(
  shown: [Others],
  db: State,
  user: User,
  learner_id: Str,
  days: [JudgedDay],
) -> Bool {
  if user.role < Role.weigher.rank() { return shown.is_empty() }

  // The list of people has each person once, including those who have left.
  others = db.people.entries().map(row => row.0).filter(id => id != learner_id)
  every it in shown {
    it.whole == others.sum(id => whole_on(db, id, it.date))
      and it.broken == others.sum(id => broken_on(db, id, it.date))
      and any day in days { day.date == it.date }
  }
    and every day in days {
      if others.sum(id => whole_on(db, id, day.date))
            + others.sum(id => broken_on(db, id, day.date))
          > 0 {
        any it in shown { it.date == day.date }
      }
    }
}

spec fn weights_on(db: State, id: Str, date: Date) -> Weights? {
  mark = logbook.mark_in(db.entries.row((id, date, db.next_revision(id, date) - 1)))
  if mark is some(:weighed(weights)) { weights } else { none }
}

spec fn whole_on(db: State, id: Str, date: Date) -> Int { weights_on(db, id, date)?.whole else 0 }

spec fn broken_on(db: State, id: Str, date: Date) -> Int { weights_on(db, id, date)?.broken else 0 }
