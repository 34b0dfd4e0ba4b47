// Signing in, and a user's own account.
import calls
import server/backend { Password, Session, User }
import ./access
import ./access { Action }
import ./state { database, State }

pub type UserName = state.UserName

pub fn name_of(db: State, user_id: Str) -> Text { db.names.get(user_id) else "" }

pub data Me { id: Text, name: Text, may: List<Action> }

export query me(user: User, db: State) -> Me {
  Me { id: user.id, name: name_of(db, user.id), may: access.allowed(user.role) }
}

// Everyone is invited (people.stet), and the page never calls this. It's kept, with the
// arguments that it has always taken, so that any other caller is told why they can't join.
export mutation join(
  edit _session: Session,
  name: UserName,
  email: Text,
  password: Password,
  code: Text?,
) by anyone {
  safe to repeat

  _ = (name, email, password, code)
  fail calls.forbidden("You need an invitation to join.")
}

export mutation sign_in(edit session: Session, email: Text, password: Password) by anyone {
  safe to repeat

  backend.sign_in(edit session, email, password, database)
}

export mutation change_password(
  edit session: Session,
  user: User,
  old_password: Password,
  new_password: Password,
) {
  backend.change_password(edit session, user, old_password, new_password, database, (_, _) => {})
}
