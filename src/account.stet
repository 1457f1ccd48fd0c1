// Signing in, and a user's own account. People join by invitation, in people.stet.
import calls { Edit }
import server/backend { Password, Session, User }
import ./access
import ./naming
import ./state { database, State }

pub type UserName = state.UserName

pub fn name_of(db: State, user_id: Str) -> Text { db.names.get(user_id) else "" }

// Someone who has left keeps their name, since it's still on their notes and proposals.
pub fn set_name(edit db: State, user_id: Text, new_name: UserName) {
  naming.check_readable(new_name)
  db.names.put(user_id, new_name)
  if db.count_named(new_name) > 1 {
    fail calls.invalid("Someone else on the crew has that name.", field: "name")
  }
}

pub data Me { name: Text, is_family: Bool, is_owner: Bool }

// Returns none to a visitor.
export query me(user: User?, db: State) -> Me? by anyone {
  known = try user
  Me {
    name: name_of(db, known.id),
    is_family: access.is_family(known.role),
    is_owner: access.is_owner(known.role),
  }
}

export query name(user: User, db: State) -> UserName {
  db.names.get(user.id) else panic("every account is saved with a name")
}

export mutation rename(user: User, edit db: State, change: Edit<UserName>) -> UserName {
  new_name = change.over(name(user, db))
  set_name(edit db, user.id, new_name)
  new_name
}

export mutation sign_in(edit session: Session, email: Text, password: Password) by anyone {
  safe to repeat

  backend.sign_in(edit session, email, password, database)
}

export mutation change_password(
  edit session: Session,
  user: User,
  old_password: Password,
  new_password: Password,
) {
  backend.change_password(edit session, user, old_password, new_password, database, (_, _) => {})
}
