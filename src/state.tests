// These tests break each rule in `State.rules` on purpose. The mutations never do, so nothing else
// would notice if a rule were weakened or removed.

const one_rung = Ladder { targets: [1_000], whole_percent: 80 }

// Returns whether the rules let someone in this role make this edit.
fn is_allowed(role: Role, make_edit: fn(edit State)) -> Bool {
  before = State {}
  var after = copy before, tx = saved_state.fake_tx("me", Moment.epoch(), role.rank())
  make_edit(edit after)
  saved_state.run_rules(before, after, edit tx)
  tx.broken_rule is none
}

test "only a trainer changes the people, the ladder or the time zone" {
  role = each(Role.learner, Role.weigher, Role.trainer)
  (person, start) = (Person { name: "Asha", is_learning: true }, time.date(Moment.epoch()))
  expect is_allowed(role, db => db.people.put("asha", person)) == (role is :trainer)
  expect is_allowed(role, db => db.ladders.put(start, one_rung)) == (role is :trainer)
  expect is_allowed(role, db => { db.time_zone = "Asia/Kolkata" }) == (role is :trainer)
}
