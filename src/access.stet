// Who may see and do what. Queries and mutations ask these functions, and don't test the user
// themselves. The page is sent `allowed`, so it offers only what the server would accept.
import calls
import error
import time { Date }
import server/backend { Tx, User }
import server/private_rows { Private }
import ./calendar
import ./roles { Role }
import ./state { Entry, Person, State, weigher_days_back }

pub type Action = see_everyone | weigh | run_workshop

// The first row that matches wins.
table may(role: Role, action: Action) -> Bool {
  :trainer | _                       => true
  :weigher | :see_everyone or :weigh => true
  _        | _                       => false
}

table refusal(action: Action) -> Str {
  :see_everyone => "Only a weigher or a trainer can see everyone's weights."
  :weigh        => "Only a weigher or a trainer can record weights."
  :run_workshop => "Only a trainer can do that."
}

pub fn allowed(user: User) -> List<Action> {
  Action.all.filter(action => may(roles.with_rank(user.role), action))
}

// In a mutation, `rank` is `tx.role`, which is the one that `State.rules` goes by.
pub fn permit(rank: Int, action: Action) {
  if not may(roles.with_rank(rank), action) { fail calls.forbidden(refusal(action)) }
}

// A slip's maker has seen its code, so could otherwise use it to get back in after losing their
// role.
pub fn permit_slip(db: State, tx: Tx, person_id: Str) {
  // A slip from before the makers were saved has none, and lasts out its week.
  maker_id = db.slip_makers.get(person_id) else return
  maker = tx.members.get(maker_id) else panic("no account is ever removed")
  if maker.disabled or not may(roles.with_rank(maker.role), :run_workshop) {
    fail error.forbidden("Whoever made this slip is no longer a trainer. Ask for a new one.")
  }
}

// ## Seeing

// This is the only way for a query or a mutation to look inside an entry (see main.stet).
pub fn open(user: User, stored: Private<Entry>) -> Entry {
  claim succeeds == (stored.owner == user.id or user.role >= Role.weigher.rank())

  if stored.owner != user.id { permit(user.role, :see_everyone) }
  stored.read(private_rows.read_as(stored.owner)) else never
}

// A learner gets the same answer for someone else as for nobody, so can't tell who exists.
pub fn person(db: State, user: User, id: Str) -> Person {
  claim succeeds
    == (db.people.row(id) is not none and (id == user.id or user.role >= Role.weigher.rank()))

  may_see = id == user.id or may(roles.with_rank(user.role), :see_everyone)
  if may_see and db.people.get(id) is some(found) { return found }
  fail calls.not_found("There's no such learner, or their page isn't yours to see.")
}

// Whether a chart shows this user how everyone else did.
pub fn may_compare(user: User) -> Bool { may(roles.with_rank(user.role), :see_everyone) }

// The ids of everyone who has an account.
pub fn everyone(db: State, user: User) -> List<Text> {
  permit(user.role, :see_everyone)
  db.people.all().keys()
}

// The ids of those who are in training.
pub fn learners(db: State, user: User) -> List<Text> {
  claim if succeeds {
    every id: Text { result.has(id) == db.is_learning(id) }
  }

  everyone(db, user).filter(id => db.is_learning(id))
}

// ## Recording

// Returns why someone of this rank can't record on `date`, or none if they can.
pub fn date_refusal(rank: Int, date: Date, today: Date) -> Str? {
  if date > today { return "That day hasn't come yet." }
  if rank < Role.trainer.rank() and time.days_between(date, today) > weigher_days_back {
    return "That day is more than a week ago, so only a trainer can change it."
  }

  none
}

pub fn permit_recording(db: State, tx: Tx, learner_id: Str, date: Date) {
  claim succeeds == may_record(db, tx, learner_id, date)

  permit(tx.role, :weigh)
  if learner_id == tx.user_id { fail calls.forbidden("You can't record your own weights.") }
  if not db.is_learning(learner_id) { fail calls.not_found("That person isn't in training.") }
  if calendar.ladder_on(db.ladders, date) is none {
    fail calls.invalid("A trainer has to set the ladder first.")
  }

  if date_refusal(tx.role, date, calendar.today(db, tx.now)) is some(reason) {
    fail calls.forbidden(reason)
  }
}

// The row "Record or correct a day" in NOTES.md, with its own numbers.
pub spec fn may_record(db: State, tx: Tx, learner_id: Str, date: Date) -> Bool {
  days_ago = calendar.today(db, tx.now).day_number() - date.day_number()
  is_in_reach = tx.role >= Role.trainer.rank() or (tx.role >= Role.weigher.rank() and days_ago <= 7)
  days_ago >= 0
    and is_in_reach
    and learner_id != tx.user_id
    and db.is_learning(learner_id)
    and not calendar.has_no_ladder(db.ladders, date)
}
