// What trainers do to people's accounts. Nobody can change their own role or mark themselves as
// left, so there's always a trainer.
//
// Many shellers have no email address. So a trainer hands each person a slip with a code on it, and
// they use that to choose their own password.
import calls { Edit }
import fields
import server/backend { ShownOnce, Staff, Tx }
import server/members
import server/password_reset
import ../share/usernames { Username }
import ./naming
import ./roles { Role }
import ./state { database, Person, State }

// If the role went to whoever came first, a stranger could take over a new server. If no trainer
// can sign in, a new ADMIN_EMAIL adds another.
pub fn add_first_trainer() {
  members.add_admin_from_env_with(
    "ADMIN_EMAIL",
    "ADMIN_PASSWORD",
    database,
    Role.trainer.rank(),
    (draft, trainer) => {
      if draft.tx.role < Role.trainer.rank() { panic("this change is the new trainer's own") }
      name = free_trainer_name(draft.state)
      draft.state.people.insert(trainer.id, Person { name, is_learning: false })
    },
  )
}

fn free_trainer_name(db: State) -> Text {
  var name = "Trainer", number = 1
  while not db.people_named(name).is_empty() {
    number += 1
    name = "Trainer {number}"
  }

  name
}

pub type PersonName = state.PersonName
pub type Status = active | invited | left

pub data Account {
  key id: Text,
  name: PersonName,
  username: Text,
  role: Role,
  status: Status,
  is_me: Bool,
}

pub Account is fields.Fields

export query list(trainer: Staff) -> List<Account> {
  database.members().list().items.map(member => Account {
    id: member.id,
    name: database.state().people.get(member.id)?.name else "Unnamed",
    username: member.name,
    role: roles.with_rank(member.role),
    status: if member.disabled { :left } else if member.invited { :invited } else { :active },
    is_me: member.id == trainer.id,
  })
}

// Returns the code for their slip. A learner can be weighed before they've used it.
export mutation add(
  trainer: Staff,
  edit db: State,
  edit tx: Tx,
  name: PersonName,
  username: Username,
  role: Role,
) -> ShownOnce {
  check_new_name(db, name, except_id: "")

  // Inviting the same username again would hand this person someone else's account.
  if tx.members.by_name(username) is not none {
    fail calls.invalid("Someone already has that username.", field: "username")
  }

  (id, code) = make_slip(trainer, edit db, edit tx, username)
  members.set_role(edit tx, id, role.rank(), members.as_staff(trainer), database)
  db.people.insert(id, Person { name, is_learning: role is :learner })
  code
}

// Returns the account's id, and the slip's code.
fn make_slip(trainer: Staff, edit db: State, edit tx: Tx, username: Str) -> (Text, ShownOnce) {
  permission = members.as_staff(trainer)
  (member, code) = password_reset.invite_by_hand(edit tx, username, permission, database)
  db.slip_makers.put(member.id, trainer.id)
  (member.id, backend.show_once(code))
}

export mutation rename(_: Staff, edit db: State, id: Text, change: Edit<PersonName>) -> PersonName {
  saved = db.people.get(id) else fail calls.not_found("There's no such person.")
  name = change.over(saved.name)
  if name != saved.name { check_new_name(db, name, except_id: id) }
  db.people.put(id, Person { ..saved, name })
  name
}

// A weigher picks each learner by name, so two who shared one would get each other's weights.
fn check_new_name(db: State, name: Str, except_id: Str) {
  if naming.as_read(name).is_empty() { fail calls.invalid("Enter a name that isn't blank.") }
  if db.people_named(name).any(id => id != except_id) {
    fail calls.invalid("Someone already has that name. Add something that tells them apart.")
  }
}

// For a lost slip or a forgotten password, neither of which works after this.
export mutation renew_slip(trainer: Staff, edit db: State, edit tx: Tx, id: Text) -> ShownOnce {
  member = someone_else(trainer, tx, id)
  if member.disabled { fail calls.invalid("They've left. Bring them back first.") }

  // Accounts don't let anyone clear the password of an equal.
  if roles.with_rank(member.role) is :trainer {
    fail calls.invalid("Make them a weigher first, and a trainer again once they've used the slip.")
  }

  members.set_password(edit tx, id, members.no_password(), members.as_staff(trainer), database)
  (_, code) = make_slip(trainer, edit db, edit tx, member.name)
  code
}

export mutation set_role(trainer: Staff, edit db: State, edit tx: Tx, id: Text, role: Role) {
  member = someone_else(trainer, tx, id)
  members.set_role(edit tx, id, role.rank(), members.as_staff(trainer), database)
  set_learning(edit db, id, role is :learner and not member.disabled)
}

// Someone who has left is signed out and can't sign in. Their days are kept.
export mutation set_left(trainer: Staff, edit db: State, edit tx: Tx, id: Text, has_left: Bool) {
  member = someone_else(trainer, tx, id)
  if has_left {
    members.disable(edit tx, id, members.as_staff(trainer), database)
  } else {
    members.enable(edit tx, id, members.as_staff(trainer), database)
  }

  set_learning(edit db, id, roles.with_rank(member.role) is :learner and not has_left)
}

fn someone_else(trainer: Staff, tx: Tx, id: Str) -> members.Member {
  if id == trainer.id {
    fail calls.forbidden("Ask another trainer to change your account.")
  }

  tx.members.get(id) else fail calls.not_found("There's no such person.")
}

fn set_learning(edit db: State, id: Str, is_learning: Bool) {
  _ = db.people.update(id, person => { person.is_learning = is_learning })
}
