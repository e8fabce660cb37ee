// These tests break each rule in `State.rules` on purpose. The mutations never do, so nothing else
// would notice if a rule were weakened or removed. The ways to type a name are in naming.tests.
import ../share/climb { Weights }

const one_rung = Ladder { targets: [1_000], whole_percent: 80 }
const today = Date { year: 2027, month: 3, day: 10 }

fn day(offset: Int) -> Date { today.plus_days(offset) else panic("that's a date") }

fn absence(owner: Str, by: Str = "me", at: Moment = today.start_of_day()) -> Private<Entry> {
  Private(owner, Entry { mark: :absent, by, at })
}

// Asha was absent yesterday, and Bo has left. The user is "me", and is on the weigh sheet too.
fn workshop() -> State {
  var db = State {}
  for id in ["asha", "bo", "me"] {
    db.people.put(id, Person { name: id, is_learning: id != "bo" })
  }

  db.ladders.put(calendar.beginning, one_rung)
  db.entries.put(("asha", day(-1), 0), absence("asha"))
  db
}

// Returns whether the rules let someone in this role make this edit today.
fn is_allowed(role: Role, before: State = workshop(), make_edit: fn(edit State)) -> Bool {
  var after = copy before, tx = saved_state.fake_tx("me", today.start_of_day(), role.rank())
  make_edit(edit after)
  saved_state.run_rules(before, after, edit tx)
  tx.broken_rule is none
}

fn may_record(role: Role, learner_id: Str, date: Date) -> Bool {
  is_allowed(role, db => db.entries.put((learner_id, date, 0), absence(learner_id)))
}

test "only a trainer changes the people, the ladder or the time zone" {
  role = each(Role.learner, Role.weigher, Role.trainer)
  renamed = Person { name: "Bo Lin", is_learning: false }
  expect is_allowed(role, db => db.people.put(each("bo", "cy"), renamed)) == (role is :trainer)
  expect is_allowed(role, db => db.slip_makers.put("bo", "me")) == (role is :trainer)
  expect is_allowed(role, db => db.ladders.put(day(1), one_rung)) == (role is :trainer)
  expect is_allowed(role, db => { db.time_zone = "Asia/Kolkata" }) == (role is :trainer)
}

test "nobody is taken off the list of people, whether or not they have entries" {
  id = each("asha", "bo")
  expect not is_allowed(each(Role.learner, Role.weigher, Role.trainer), db => db.people.remove(id))
}

test "no two people have the same name" {
  namesake = Person { name: each("asha", " ASHA"), is_learning: true }
  expect not is_allowed(:trainer, db => db.people.put(each("bo", "cy"), namesake))
  expect is_allowed(:trainer, db => db.people.put("asha", namesake))
}

test "a new name isn't blank" {
  unseen = Person { name: "\u{2800}", is_learning: true }
  expect not is_allowed(:trainer, db => db.people.put(each("bo", "cy"), unseen))
}

test "namesakes who are already saved can still leave, or be renamed" {
  var before = workshop()
  before.people.put("asha", Person { name: "Asha Nair", is_learning: true })
  before.people.put("cy", Person { name: "Asha  Nair", is_learning: true })
  changed = Person { name: each("Asha  Nair", "Asha Das"), is_learning: false }
  expect is_allowed(:trainer, before: before, db => db.people.put("cy", changed))
}

type Change = listing | role | weighing

test "just the learners who haven't left are in training" {
  (role, has_left, is_learning) =
    (each(Role.learner, Role.weigher, Role.trainer), each(false, true), each(false, true))
  change = each(Change.listing, Change.role, Change.weighing)
  var tx = saved_state.fake_tx("me", today.start_of_day(), Role.trainer.rank())
  id = copy members.add_account(edit tx, "cy", members.no_password(), database).id
  if role is not :learner or change is :role {
    members.set_role(edit tx, id, role.rank(), members.allowed_by_app(), database)
  }

  if has_left {
    members.disable(edit tx, id, members.allowed_by_app(), database)
  }

  var after = workshop()
  after.people.put(id, Person { name: "Cy", is_learning })
  before = if change is :listing { workshop() } else { copy after }
  if change is :weighing { after.entries.put((id, today, 0), absence(id)) }
  saved_state.run_rules(before, after, edit tx)

  is_right = is_learning == (role is :learner and not has_left)
  expect (tx.broken_rule is none) == (is_right and (is_learning or change is not :weighing))
}

test "once weighing has begun, a new ladder waits for tomorrow" {
  harder = Ladder { targets: [2_000], whole_percent: 90 }
  start = each(calendar.beginning, day(-1), today)
  expect not is_allowed(:trainer, db => db.ladders.put(start, harder))
  expect not is_allowed(:trainer, db => db.ladders.remove(calendar.beginning))
  expect is_allowed(:trainer, before: State {}, db => db.ladders.put(start, harder))
}

test "a day that has been recorded keeps its ladder, even if it's after today" {
  var ahead = workshop()
  ahead.ladders.put(day(2), one_rung)
  ahead.entries.put(("asha", day(3), 0), absence("asha"))
  ahead.entries.put(("bo", day(-2), 0), absence("bo"))

  (offset, harder) = (each(1..=4), Ladder { targets: [2_000], whole_percent: 90 })
  expect is_allowed(:trainer, before: ahead, db => db.ladders.put(day(offset), harder))
    == (offset == 4)
  expect not is_allowed(:trainer, before: ahead, db => db.ladders.remove(day(2)))
}

test "a new time zone doesn't bring back yesterday" {
  expect not is_allowed(:trainer, db => { db.time_zone = "America/Fortaleza" })
  expect is_allowed(:trainer, before: State {}, db => { db.time_zone = "America/Fortaleza" })
}

test "only a weigher or a trainer records a day, and never their own" {
  role = each(Role.learner, Role.weigher, Role.trainer)
  expect may_record(role, "asha", today) == (role is not :learner)
  expect not may_record(role, "me", today)
}

test "an entry is never changed or erased" {
  key = ("asha", day(-1), 0)
  cleared = Private("asha", Entry { mark: :blank, by: "me", at: today.start_of_day() })
  expect is_allowed(:trainer, db => db.entries.put(("asha", day(-1), 1), cleared))
  expect not is_allowed(:trainer, db => db.entries.put(key, cleared))
  expect not is_allowed(:trainer, db => db.entries.remove(key))
}

test "an entry goes after those that it corrects" {
  revision = each(-1, 1, 2)
  expect is_allowed(:trainer, db => db.entries.put(("asha", day(-1), revision), absence("asha")))
    == (revision == 1)
}

test "an entry belongs to a learner who has a ladder to climb" {
  expect not may_record(:trainer, each("bo", "nobody"), today)
  expect not is_allowed(:trainer, db => db.entries.put(("asha", today, 0), absence("bo")))

  var no_ladder = workshop()
  no_ladder.ladders.clear()
  if each(false, true) { no_ladder.ladders.put(day(1), one_rung) }
  expect not is_allowed(:trainer, before: no_ladder, db => {
    db.entries.put(("asha", today, 0), absence("asha"))
  })
}

test "no day is recorded early, or over a week late but by a trainer" {
  expect not may_record(each(Role.weigher, Role.trainer), "asha", day(1))
  expect may_record(:weigher, "asha", day(-7)) and not may_record(:weigher, "asha", day(-8))
  expect may_record(:trainer, "asha", day(-400))
}

test "no time is longer than its day's full day" {
  var before = workshop()
  before.ladders.put(today, Ladder { ..one_rung, full_day: 360 })
  (date, minutes) = (each(day(-2), today), each(360, 375, 480, 495))
  mark = Mark.weighed(Weights { whole: 450, broken: 50, minutes })
  entry = Private("asha", Entry { mark, by: "me", at: today.start_of_day() })
  expect is_allowed(:trainer, before: before, db => db.entries.put(("asha", date, 0), entry))
    == (minutes <= if date == today { 360 } else { 480 })
}

test "an entry says who made it, and when" {
  forged = each(absence("asha", by: "bo"), absence("asha", at: Moment.epoch()))
  expect not is_allowed(:trainer, db => db.entries.put(("asha", today, 0), forged))
}
