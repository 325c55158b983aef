// Replacing a forgotten password. The app sends no mail, so an admin hands over a code.
import calls
import server/backend { Password, Session, ShownOnce, Staff, Tx }
import server/backend_password_reset
import server/members
import server/password_reset
import ./state { database, State }

// Clears someone's password, which signs them out, and returns the code for choosing another.
export mutation new_code(admin: Staff, edit _db: State, edit tx: Tx, id: Text) -> ShownOnce {
  member = tx.members.get(id) else fail calls.not_found("That account doesn't exist.")
  if member.disabled {
    fail calls.invalid("That account is disabled. Enable it first.")
  }

  members.set_password(edit tx, id, members.no_password(), members.as_staff(admin), database)
  (_, code) = password_reset.invite_by_hand(edit tx, member.name, members.as_staff(admin), database)
  backend.show_once(code)
}

// A code works once, and doesn't sign anyone in.
export mutation set_password(edit session: Session, code: Text, password: Password) by anyone {
  backend_password_reset.finish(session, code, password, database, (_, _) => {})
}
