// Every learner at a glance, for a trainer who is deciding whom to sit with.
import time { Date }
import server/backend { Now, User }
import ../share/climb { days_to_rise, first_rung, JudgedDay, Standing }
import ../share/ladder { Ladder, Rung }
import ./access
import ./calendar
import ./logbook { Logbook }
import ./state { State }

const week_days = 7
const recent_days = 5
const days_to_be_stuck = 5

// Why a trainer might want a word with someone, with the most pressing first.
pub type Note = breaking | eased_down | stuck | finished

// What was shelled today and in the six days before.
pub data Week { whole: Int = 0, broken: Int = 0 }

// `rung` is today's, or the first until there's a ladder. `recent` has the latest weighed days,
// oldest first.
pub data Summary {
  key id: Text,
  name: Text,
  rung: Rung,
  is_recorded_today: Bool,
  week: Week,
  recent: List<JudgedDay>,
  note: Note?,
}

pub data Overview { date: Date, ladder: Ladder?, learners: List<Summary> }

export query everyone(user: User, db: State, now: Now) -> Overview {
  claim if succeeds {
    result.date == calendar.today(db, now)
      and calendar.is_ladder_on(result.ladder, db.ladders, result.date)
  }

  claim if succeeds {
    every it in result.learners { is_rung_on(it.rung, db, it.id, result.date) }
  }

  claim if succeeds {
    every it in result.learners {
      if it.note == :finished {
        result.ladder is some(ladder) and it.rung == ladder.targets.size
      }
    }
  }

  claim if succeeds {
    every id: Text {
      db.is_learning(id) == any it in result.learners { it.id == id }
    }
  }

  today = calendar.today(db, now)
  learners = access.learners(db, user).map(id => summary(db, user, id, today))
  Overview { date: today, ladder: calendar.ladder_on(db.ladders, today), learners }
}

fn summary(db: State, user: User, id: Str, today: Date) -> Summary {
  claim if succeeds { result.id == id and is_rung_on(result.rung, db, id, today) }
  claim if succeeds and result.note == :finished {
    calendar.ladder_on(db.ladders, today) is some(ladder) and result.rung == ladder.targets.size
  }

  Logbook { days, climb: so_far } = logbook.of(db, user, id)
  weighed = so_far.days[..so_far.days.partition_point(day => day.date <= today)]
  place = logbook.place_on(db, so_far, today)
  Summary {
    id,
    name: db.name_of(id),
    rung: place?.standing.rung else first_rung,
    is_recorded_today: days.any(day => day.date == today and day.entry.mark is not :blank),
    week: week_up_to(today, weighed),
    recent: latest(weighed, recent_days),
    note: note(weighed, place?.is_on_top() == true),
  }
}

fn week_up_to(today: Date, weighed: [JudgedDay]) -> Week {
  days = weighed.filter(day => time.days_between(day.date, today) < week_days)
  Week { whole: days.sum(day => day.weights.whole), broken: days.sum(day => day.weights.broken) }
}

fn latest(days: [JudgedDay], count: Size) -> List<JudgedDay> { days[max(days.size - count, 0)..] }

fn note(weighed: [JudgedDay], is_on_top_today: Bool) -> Note? {
  counted = weighed.filter(day => day.verdict is not :too_short)
  last = try counted.last()
  if last.move() is :down { return :eased_down }
  if last.verdict is :broken { return :breaking }
  if last.after.good_run == days_to_rise and is_on_top_today { return :finished }

  slow_days = latest(counted, days_to_be_stuck).count(day => day.verdict is :slow)
  if slow_days == days_to_be_stuck { :stuck } else { none }
}

spec fn is_rung_on(rung: Rung, db: State, id: Str, date: Date) -> Bool {
  any morning: Standing {
    logbook.stood_at(db, id, date, morning) and every ladder: Ladder {
      if calendar.stands_on(db.ladders, ladder, date) {
        rung == min(morning.rung, ladder.targets.size)
      }
    }
  }
}
