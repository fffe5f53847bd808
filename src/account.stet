// Signing in, and a user's own account. Only an editor's invitation makes one, in people.stet.
import calls { Edit }
import server/backend { Password, Session, User }
import ./naming
import ./roles
import ./state { database, State }

pub type UserName = state.UserName

pub fn name_of(db: State, user_id: Str) -> Text { db.names.get(user_id) else "" }

export query my_name(user: User, db: State) -> UserName {
  db.names.get(user.id) else panic("every account is given a name")
}

export query is_editor(user: User) -> Bool { roles.is_editor(user.role) }

export mutation sign_in(edit session: Session, email: Text, password: Password) by anyone {
  safe to repeat

  backend.sign_in(edit session, email, password, database)
}

export mutation change_password(
  edit session: Session,
  user: User,
  old_password: Password,
  new_password: Password,
) {
  backend.change_password(edit session, user, old_password, new_password, database, (_, _) => {})
}

// Notes are signed with this, and the first editor's account begins without a real one.
export mutation rename(user: User, edit db: State, name: Edit<UserName>) -> UserName {
  new_name = name.over(my_name(user, db))
  set_name(edit db, user.id, new_name)
  new_name
}

// Notes are signed with a name and nothing else, so two people can't share one.
pub fn set_name(edit db: State, id: Str, name: UserName) {
  if not naming.is_legible(name) {
    fail calls.invalid(
      "Type the name in one alphabet, with no symbols or hidden characters.",
      field: "name",
    )
  }

  db.names.put(id, name)
  if db.names.count_by(it => it.key, naming.key(name)) > 1 {
    fail calls.invalid("Someone else signs their notes with that name.", field: "name")
  }
}
