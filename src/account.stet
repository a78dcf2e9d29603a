// Signing in, and a user's own account. Nobody joins by themselves: people.stet invites them.
import server/backend { Password, Session, User }
import ../share/roles { Role }
import ./state { Action, database, State }

pub data Me { name: Text, role: Role, actions: List<Action> }

export query me(user: User, db: State) -> Me {
  role = roles.with_rank(user.role)
  Me { name: db.own_name(user), role, actions: state.allowed_actions(role) }
}

export mutation sign_in(edit session: Session, email: Text, password: Password) by anyone {
  safe to repeat

  backend.sign_in(edit session, email, password, database)
}

export mutation change_password(
  edit session: Session,
  user: User,
  old_password: Password,
  new_password: Password,
) {
  backend.change_password(edit session, user, old_password, new_password, database, (_, _) => {})
}
