// All that's shown about one learner, whether to them or to a weigher or a trainer.
import time { Date }
import server/backend { Now, User }
import ../share/climb { Climb, JudgedDay, Place, Standing }
import ../share/marks { Mark }
import ./access
import ./calendar
import ./comparison { Others }
import ./logbook { Logbook }
import ./state { Entry, State }

pub data SignedMark { mark: Mark, by: Text, at: Moment }

// `judged` is none unless the day was weighed.
pub data LoggedDay {
  key date: Date,
  judged: JudgedDay?,
  entry: SignedMark,
  replaced: List<SignedMark>,
}

// The places are none until there's a ladder. The days are oldest first. A learner is sent no
// `others`.
pub data Progress {
  name: Text,
  is_learning: Bool,
  date: Date,
  today: Place?,
  tomorrow: Place?,
  days: List<LoggedDay>,
  others: List<Others>,
}

export query mine(user: User, db: State, now: Now) -> Progress { of(user, db, now, user.id) }

export query of(user: User, db: State, now: Now, id: Text) -> Progress {
  claim if succeeds { result.date == calendar.today(db, now) }
  claim if succeeds { is_place_on(result.today, db, id, result.date) }
  claim if succeeds {
    is_place_on(result.tomorrow, db, id, calendar.day_after(result.date))
  }

  claim if succeeds {
    any log: Logbook {
      logbook.is_log_of(log.days, db, id)
        and logbook.is_climb_of(log.climb, db, id)
        and lists(result.days, log)
    }
  }

  claim if succeeds {
    any climb: Climb {
      logbook.is_climb_of(climb, db, id)
        and comparison.is_comparison(result.others, db, user, id, climb.days)
    }
  }

  person = access.person(db, user, id)
  log = logbook.of(db, user, id)
  today = calendar.today(db, now)
  tomorrow = calendar.day_after(today)
  Progress {
    name: person.name,
    is_learning: person.is_learning,
    date: today,
    today: logbook.place_on(db, log.climb, today),
    tomorrow: logbook.place_on(db, log.climb, tomorrow),
    days: logged_days(db, log),
    others: comparison.everyone_else(db, user, id, log.climb.days),
  }
}

pub fn logged_days(db: State, log: Logbook) -> List<LoggedDay> {
  claim lists(result, log)

  judged = Map.of(log.climb.days, day => (day.date, copy day))
  log.days.map(day => LoggedDay {
    date: day.date,
    judged: judged.get(day.date),
    entry: signed(db, day.entry),
    replaced: day.replaced.map(entry => signed(db, entry)),
  })
}

fn signed(db: State, entry: Entry) -> SignedMark {
  SignedMark { mark: entry.mark, by: db.name_of(entry.by), at: entry.at }
}

spec fn is_place_on(shown: Place?, db: State, id: Str, date: Date) -> Bool {
  Place { ladder, standing } = shown else return calendar.has_no_ladder(db.ladders, date)
  calendar.stands_on(db.ladders, ladder, date) and any morning: Standing {
    logbook.stood_at(db, id, date, morning)
      and standing == Standing { ..morning, rung: min(morning.rung, ladder.targets.size) }
  }
}

// Each of the log's days is listed with its mark, and with the climb's verdict if it has one.
spec fn lists(shown: [LoggedDay], log: Logbook) -> Bool {
  shown.size == log.days.size and every i, day in shown {
    day.date == log.days[i].date
      and day.entry.mark == log.days[i].entry.mark
      and day.judged == log.climb.days.first_where(it => it.date == day.date)
  }
}
