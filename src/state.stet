// What the server saves, and the rules that it follows. Rows are held in memory, and each change is
// synced to a log on disk before the reply is sent.
import time { Date }
import server/members
import server/private_rows { Private }
import server/saved_state
import server/store
import ../share/ladder { Ladder }
import ../share/marks { Mark }
import ./calendar
import ./naming { as_read }
import ./roles { Role }

// A form shows the message that follows each `where`.
pub type PersonName = Text
  where not it.is_blank() and it.char_count() <= 100, "Enter a name of up to 100 characters."

// `is_learning` is true while their account is a learner's and they haven't left. It's kept
// here because a query that reads the State can't also read the accounts.
pub data Person { name: PersonName, is_learning: Bool }

// What was put down for a learner's day, by whom and when.
pub data Entry { mark: Mark, by: Text, at: Moment }

// The learner's id, the day, and how many entries that day already had. A day goes by its latest.
pub type EntryKey = (Text, Date, Int)

pub const weigher_days_back = 7

pub type State {
  pub people: store.Table<Text, Person> = store.Table(),  // by account id

  // The id of the trainer who made each person's latest slip, by that person's id.
  pub slip_makers: store.Table<Text, Text> = store.Table(),

  // Each version of the ladder, by the day that it starts.
  pub ladders: store.Table<Date, Ladder> = store.Table(),

  // Each is owned by its learner, and only access.stet can look inside one.
  pub entries: store.Table<EntryKey, Private<Entry>> = store.Table(),

  pub time_zone: Text = "UTC",
}

pub State is store.Tables

pub fn State.name_of(self, id: Str) -> Text { @people.get(id)?.name else "" }

// The ids of those whose name reads the same as this one.
pub fn State.people_named(self, name: Str) -> List<Text> {
  wanted = as_read(name)
  @people.all().keys().filter(id => as_read(@name_of(id)) == wanted)
}

// The rules and the mutations both call these four, so only their claims would notice a mistake.
pub fn State.has_begun_weighing(self) -> Bool {
  claim result == (@entries.contents().size() > 0)

  @entries.size() > 0
}

pub fn State.last_recorded_day(self) -> Date? {
  claim every key: EntryKey {
    if @entries.row(key) is not none { result is some(last) and key.1 <= last }
  }

  claim if result is some(last) {
    any key: EntryKey { key.1 == last and @entries.row(key) is not none }
  }

  @entries.all().keys().map(key => key.1).max()
}

pub fn State.is_learning(self, id: Str) -> Bool {
  claim result == (@people.row(id) is some(person) and person.is_learning)

  @people.get(id)?.is_learning == true
}

// The number that a learner's next entry for this day gets.
pub fn State.next_revision(self, learner_id: Str, date: Date) -> Int {
  claim every revision: Int {
    if @entries.row((learner_id, date, revision)) is not none { revision < result }
  }

  claim @entries.row((learner_id, date, result - 1)) is not none
    or (result == 0 and every revision: Int { @entries.row((learner_id, date, revision)) is none })

  if @keys_of_day(learner_id, date).last() is some(latest) { latest.2 + 1 } else { 0 }
}

fn State.keys_of_day(self, learner_id: Str, date: Date) -> List<EntryKey> {
  claim every key in result { key.0 == learner_id and key.1 == date }
  claim every key in result { @entries.row(key) is not none }
  claim every i in 0..result.size { result[i] <= result[result.size - 1] }
  claim every revision: Int {
    if @entries.row((learner_id, date, revision)) is not none {
      result.has((learner_id, date, revision))
    }
  }

  @entries.all().under((learner_id, date)).keys()
}

// Whether this person's `is_learning` says what their account does.
fn State.agrees_with(self, accounts: members.Members, id: Str) -> Bool {
  account = accounts.get(id) else return true
  @is_learning(id) == (account.role == Role.learner.rank() and not account.disabled)
}

pub const database = saved_state.Database<State>.new()

pub const store_options: saved_state.Options = saved_state.Options {
  members: members.Options {
    token_transport: :cookie,
    names: :words,
    top_role: Role.trainer.rank(),  // so that a trainer who leaves can be removed by another
  },
}

pub State is saved_state.Stored {
  keeps_members = true
  keeps_jobs = true
  staff_role = Role.trainer.rank()

  // This runs after every change, whichever mutation made it. If a rule is broken, nothing is
  // saved, whether it's written with `keeps_rule` or with `guard_rule`. The difference is that
  // `stet prove` shows that no mutation ever tries to break a `keeps_rule`, which is what the
  // `proved require` after each one asks for. A `guard_rule` has no such proof.
  fn rules(before: State, after: State, edit tx: saved_state.Tx) {
    // A new field won't compile until it's listed here.
    State { people, slip_makers, ladders, entries: _, time_zone } = after
    is_set_up_alike = people.all_changes(before.people, (_, _, _) => false)
      and slip_makers.all_changes(before.slip_makers, (_, _, _) => false)
      and ladders.all_changes(before.ladders, (_, _, _) => false)
      and time_zone == before.time_zone
    kept = tx.keeps_rule(
      "only a trainer changes the people, the ladder or the time zone",
      is_set_up_alike or tx.role >= Role.trainer.rank(),
    )

    // Without one of these here, those in the functions below aren't passed on to the mutations.
    proved require kept

    today = calendar.today(before, tx.now)
    rules_about_people(before, after, edit tx)
    rules_about_the_ladder_and_the_time_zone(before, after, edit tx, today)
    rules_about_recording(before, after, edit tx, today)
    rules_about_entries(before, after, edit tx)
  }
}

fn rules_about_people(before: State, after: State, edit tx: saved_state.Tx) {
  State { people, entries, .. } = after

  // Every screen finds a learner's days, and the name of whoever recorded one, through this list.
  everyone_stays = people.all_changes(before.people, (_, _, person) => person is not none)
  kept = tx.keeps_rule("nobody is taken off the list of people", everyone_stays)
  proved require kept

  // The two rules about names have no proof, which would have to follow all that `as_read` does.
  has_own_name = people.all_new_values(
    before.people,
    person => person.name,
    name => after.people_named(name).size == 1,
  )
  tx.guard_rule("no two people have the same name", has_own_name)

  // This isn't in PersonName's `where`, since names that are already saved have to open.
  has_visible_name = people.all_new_values(
    before.people,
    person => person.name,
    name => not as_read(name).is_empty(),
  )
  tx.guard_rule("a new name isn't blank", has_visible_name)

  // The accounts are the library's, so this has no proof either. It looks at each one that a
  // change may have affected.
  is_in_step = people.all_changes(before.people, (id, _, _) => after.agrees_with(tx.members, id))
    and tx.members.new_roles().all(given => after.agrees_with(tx.members, given.id))
    and entries.all_changes(before.entries, (key, _, _) => after.agrees_with(tx.members, key.0))
  tx.guard_rule("just the learners who haven't left are in training", is_in_step)
}

fn rules_about_the_ladder_and_the_time_zone(
  before: State,
  after: State,
  edit tx: saved_state.Tx,
  today: Date,
) {
  starts_later = not before.has_begun_weighing()
    or after.ladders.all_changes(before.ladders, (start, _, _) => start > today)
  var kept = tx.keeps_rule("once weighing has begun, a new ladder waits for tomorrow", starts_later)
  proved require kept

  // The rule above goes by the clock, which may be wrong. This one goes by what's saved.
  spares_recorded_days = after.ladders.all_changes(before.ladders, (start, _, _) => {
    last = before.last_recorded_day() else return true
    start > last
  })

  kept = tx.keeps_rule("a day that has been recorded keeps its ladder", spares_recorded_days)
  proved require kept

  goes_forward = not before.has_begun_weighing() or calendar.today(after, tx.now) >= today
  kept = tx.keeps_rule("a new time zone doesn't bring back yesterday", goes_forward)
  proved require kept
}

// Who may record a day, for whom, and when.
fn rules_about_recording(before: State, after: State, edit tx: saved_state.Tx, today: Date) {
  is_by_staff = after.entries.all_changes(before.entries, (key, _, _) => {
    tx.role >= Role.weigher.rank() and key.0 != tx.user_id
  })

  var kept =
    tx.keeps_rule("only a weigher or a trainer records a day, and never their own", is_by_staff)
  proved require kept

  is_for_learner = after.entries.all_changes(before.entries, (key, _, stored) => {
    before.is_learning(key.0)
      and stored?.owner == key.0
      and calendar.ladder_on(before.ladders, key.1) is not none
  })

  kept = tx.keeps_rule("an entry belongs to a learner who has a ladder to climb", is_for_learner)
  proved require kept

  is_trainer = tx.role >= Role.trainer.rank()
  is_in_time = after.entries.all_changes(before.entries, (key, _, _) => {
    key.1 <= today and (is_trainer or time.days_between(key.1, today) <= weigher_days_back)
  })

  kept = tx.keeps_rule("no day is recorded early, or over a week late but by a trainer", is_in_time)
  proved require kept
}

// Where an entry goes, and what's in it.
fn rules_about_entries(before: State, after: State, edit tx: saved_state.Tx) {
  is_only_added_to = after.entries.all_old_rows(before.entries, _ => false)
  var kept = tx.keeps_rule("an entry is never changed or erased", is_only_added_to)
  proved require kept

  // Otherwise a correction could be saved, and yet not be the day's latest entry.
  is_added_last = after.entries.all_changes(
    before.entries,
    (key, _, _) => key.2 == before.next_revision(key.0, key.1),
  )
  kept = tx.keeps_rule("an entry goes after those that it corrects", is_added_last)
  proved require kept

  fits_its_day = after.entries.all_changes(before.entries, (key, _, stored) => {
    entry = stored?.read(private_rows.read_as(key.0)) else return false
    calendar.ladder_on(before.ladders, key.1) is some(ladder) and entry.mark.fits(ladder)
  })

  kept = tx.keeps_rule("no time is longer than its day's full day", fits_its_day)
  proved require kept

  is_signed = after.entries.all_changes(before.entries, (key, _, stored) => {
    entry = stored?.read(private_rows.read_as(key.0)) else return false
    entry.by == tx.user_id and entry.at == tx.now
  })

  kept = tx.keeps_rule("an entry says who made it, and when", is_signed)
  proved require kept
}
