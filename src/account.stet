// Signing in, and a user's own account. Nobody joins by themselves: see people.stet.
import server/backend { Password, Session, User }
import server/backend_password_reset
import ./access
import ./roles { Role }
import ./state { database, State }

pub data Me { name: Text, role: Role, allowed: List<access.Action> }

export query me(user: User, db: State) -> Me {
  Me { name: db.name_of(user.id), role: roles.with_rank(user.role), allowed: access.allowed(user) }
}

// A server that was started with no settings has no trainer, and its first screen says how to add
// one.
export query has_accounts(_user: User?, db: State) -> Bool by anyone { db.people.size() > 0 }

export mutation sign_in(edit session: Session, username: Text, password: Password) by anyone {
  safe to repeat

  backend.sign_in(edit session, username.trim(), password, database)
}

// The code on a slip works once. This signs the person out everywhere, and doesn't sign them in.
export mutation use_slip(edit session: Session, code: Text, password: Password) by anyone {
  backend_password_reset.finish(session, code.trim(), password, database, (draft, member) => {
    access.permit_slip(draft.state, draft.tx, member.id)
  })
}

export mutation change_password(
  edit session: Session,
  user: User,
  old_password: Password,
  new_password: Password,
) {
  backend.change_password(edit session, user, old_password, new_password, database, (_, _) => {})
}
