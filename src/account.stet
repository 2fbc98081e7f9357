// Signing in, and a user's own account.
import server/backend { Password, Session, User }
import ./access
import ./state { database, State }

pub data Me { name: Text, is_manager: Bool, crew_led: Text? }

export query me(user: User, db: State) -> Me {
  Me {
    name: db.name_of(user.id),
    is_manager: access.is_manager(user),
    crew_led: access.crew_led_by(db, user),
  }
}

export mutation sign_in(edit session: Session, email: Text, password: Password) by anyone {
  safe to repeat

  backend.sign_in(edit session, email, password, database)
}

export mutation change_password(
  edit session: Session,
  user: User,
  old_password: Password,
  new_password: Password,
) {
  backend.change_password(edit session, user, old_password, new_password, database, (_, _) => {})
}
