// What the server saves, and the rules that it follows. Rows are held in memory, and each change is
// synced to a log on disk before the reply is sent.
import time { Date }
import server/members
import server/saved_state
import server/store
import ../share/ladder { Ladder }
import ./roles { Role }

// A form shows the message that follows each `where`.
pub type PersonName = Text
  where not it.is_blank() and it.char_count() <= 100, "Enter a name of up to 100 characters."

// `is_learning` is true while their account is a learner's and they haven't left. It's kept here
// because a query that reads the State can't also read the accounts.
pub data Person { name: PersonName, is_learning: Bool }

pub type State {
  pub people: store.Table<Text, Person> = store.Table(),  // by account id

  // Each version of the ladder, by the day that it starts.
  pub ladders: store.Table<Date, Ladder> = store.Table(),
  pub time_zone: Text = "UTC",
}

pub State is store.Tables

pub fn State.name_of(self, id: Str) -> Text { @people.get(id)?.name else "" }

pub const database = saved_state.Database<State>.new()

pub const store_options: saved_state.Options = saved_state.Options {
  members: members.Options {
    token_transport: :cookie,
    names: :words,
    top_role: Role.trainer.rank(),  // so that a trainer who leaves can be removed by another
  },
}

pub State is saved_state.Stored {
  keeps_members = true
  keeps_jobs = true
  staff_role = Role.trainer.rank()

  // This runs after every change, whichever mutation made it. If a rule is broken, nothing is
  // saved.
  fn rules(before: State, after: State, edit tx: saved_state.Tx) {
    State { people, ladders, time_zone } = after

    is_set_up_alike = people.all_changes(before.people, (_, _, _) => false)
      and ladders.all_changes(before.ladders, (_, _, _) => false)
      and time_zone == before.time_zone
    tx.guard_rule(
      "only a trainer changes the people, the ladder or the time zone",
      is_set_up_alike or tx.role >= Role.trainer.rank(),
    )
  }
}
