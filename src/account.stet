// Joining, signing in, and a user's own account.
import calls { CallError }
import unicode
import server/backend { Password, Session, User }
import ./access
import ./names
import ./state { database, State }

pub type UserName = state.UserName

pub data Me { name: Text, may_make_shores: Bool, is_admin: Bool }

pub fn name_on_account(db: State, user_id: Str) -> Text { db.names.get(user_id) else "" }

export query me(user: User, db: State) -> Me {
  Me {
    name: name_on_account(db, user.id),
    may_make_shores: access.may_make_shores(user.role),
    is_admin: access.is_admin(user.role),
  }
}

// Children seldom have an email address, so an account has a username. Others see only its `name`.
export mutation join(
  edit session: Session,
  name: UserName,
  username: Text,
  password: Password,
) by anyone {
  safe to repeat

  names.check_readable(name, "name")
  backend.sign_up(edit session, unicode.trim(username), password, database, (draft, user) => {
    draft.state.names.insert(user.id, name)
  }) catch CallError(refusal) {
    if refusal.code != "bad-name" { fail refusal }
    fail calls.invalid(
      "That username won't work. Try a short one, made of letters and numbers.",
      field: "username",
    )
  }
}

export mutation sign_in(edit session: Session, username: Text, password: Password) by anyone {
  safe to repeat

  backend.sign_in(edit session, unicode.trim(username), password, database)
}

export mutation change_password(
  edit session: Session,
  user: User,
  old_password: Password,
  new_password: Password,
) {
  backend.change_password(edit session, user, old_password, new_password, database, (_, _) => {})
}
