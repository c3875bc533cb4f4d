// Signing in, and a user's own account.
import server/backend { Password, Session, User }
import ./access
import ./record { Record }
import ./roles
import ./roles { Role }
import ./state { database, State }

pub fn name_of(db: State, user_id: Str) -> Text { db.names.get(user_id) else "Unnamed" }

pub data Me { name: Text, role: Role }

export query me(user: User, db: State) -> Me {
  Me { name: name_of(db, user.id), role: roles.with_rank(user.role) }
}

export query my_record(user: User, db: State) -> Record? {
  // It's never refused, so there's no refusal to give anything away.
  claim succeeds and result == access.own_record(db, user)

  access.own_record(db, user)
}

export mutation sign_in(edit session: Session, email: Text, password: Password) by anyone {
  safe to repeat

  backend.sign_in(edit session, email, password, database)
}

export mutation change_password(
  edit session: Session,
  user: User,
  old_password: Password,
  new_password: Password,
) {
  backend.change_password(edit session, user, old_password, new_password, database, (_, _) => {})
}
