// Signing in, and a user's own account. Nobody joins by themselves: a manager invites them.
import server/backend { Password, Session, User }
import ./person_names
import ./state { database, State }

pub type UserName = person_names.UserName

pub data Me { name: UserName, is_manager: Bool }

export query me(user: User, db: State) -> Me {
  name = db.names.get(user.id) else panic("every account is made with a name")
  Me { name, is_manager: state.is_manager(user) }
}

export mutation sign_in(edit session: Session, email: Text, password: Password) by anyone {
  safe to repeat

  backend.sign_in(edit session, email, password, database)
}

export mutation change_password(
  edit session: Session,
  user: User,
  old_password: Password,
  new_password: Password,
) {
  backend.change_password(edit session, user, old_password, new_password, database, (_, _) => {})
}
