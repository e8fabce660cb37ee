// Proves that a learner is told nothing about anyone else's entries, and isn't judged by them.
// Nothing calls this code.
import calls { Seen }
import time { Date }
import server/backend { Now, Tx, User }
import server/private_rows { Private }
import server/store
import ../share/marks { Mark }
import ./account
import ./ladders
import ./logbook
import ./overview
import ./progress
import ./roles { Role }
import ./spreadsheet
import ./state { Entry, EntryKey, State }
import ./weighing { Slot }

// Every query that a learner can call and that reads the State. Add a case for each new one.
pub type Query =
  | me
  | has_accounts
  | ladders
  | mine
  | progress_of(id: Text)
  | sheet(date: Date?)
  | overview
  | spreadsheet

type Reply =
  | me(account.Me)
  | has_accounts(Bool)
  | ladders(ladders.CurrentLadders)
  | progress(progress.Progress)
  | sheet(weighing.Sheet)
  | overview(overview.Overview)
  | spreadsheet(Text)

type Outcome<T, E> = replied(T) | refused(E)

fn reply_to(query: Query, user: User, db: State, now: Now) -> Reply {
  match query {
    :me => :me(account.me(user, db))
    :has_accounts => :has_accounts(account.has_accounts(user, db))
    :ladders => :ladders(ladders.current(user, db, now))
    :mine => :progress(progress.mine(user, db, now))
    :progress_of(id) => :progress(progress.of(user, db, now, id))
    :sheet(date) => :sheet(weighing.sheet(user, db, now, date))
    :overview => :overview(overview.everyone(user, db, now))
    :spreadsheet => :spreadsheet(spreadsheet.all_days(user, db))
  }
}

fn outcome<T, E>(ask: fn() -> T fails E) -> Outcome<T, E> {
  :replied(ask() catch refusal { return :refused(refusal) })
}

// Whatever is added to, changed in or taken from other people's entries, each query gives a learner
// the same reply, or the same refusal.
pub fn others_entries_change_no_reply(
  query: Query,
  user: User,
  edit db: State,
  now: Now,
  other_entries: store.Table<EntryKey, Private<Entry>>,
) -> ProofOnly<Bool> fails nothing {
  claim result

  if user.role >= Role.weigher.rank() { return proof_only(true) }
  spec own_rows = logbook.own_rows(db, user.id)
  before = outcome(() => reply_to(query, user, db, now))
  db.entries = copy other_entries
  after = outcome(() => reply_to(query, user, db, now))
  proof_only(if identical(logbook.own_rows(db, user.id), own_rows) { identical(before, after) })
}

// Whoever is looking, other people's entries change nothing on a learner's page but the comparison.
// So a bad batch excuses nothing.
pub fn others_entries_change_no_result(
  user: User,
  edit db: State,
  now: Now,
  id: Text,
  other_entries: store.Table<EntryKey, Private<Entry>>,
) -> ProofOnly<Bool> fails nothing {
  claim result

  spec own_rows = logbook.own_rows(db, id)
  before = outcome(() => progress.Progress { ..progress.of(user, db, now, id), others: [] })
  db.entries = copy other_entries
  after = outcome(() => progress.Progress { ..progress.of(user, db, now, id), others: [] })
  proof_only(if identical(logbook.own_rows(db, id), own_rows) { identical(before, after) })
}

// The only mutation that reads entries refuses a learner in the same way, whatever is saved and
// whatever they've guessed in `seen`.
pub fn entries_change_no_refusal(
  user: User,
  edit db: State,
  edit other_db: State,
  edit tx: Tx,
  seen: Seen<Slot>,
  mark: Mark,
) -> ProofOnly<Bool> fails nothing {
  claim result

  if tx.role >= Role.weigher.rank() { return proof_only(true) }
  one = outcome(() => weighing.record(user, edit db, edit tx, seen, mark))
  other = outcome(() => weighing.record(user, edit other_db, edit tx, seen, mark))
  proof_only(one is :refused(_) and identical(one, other))
}
