// Replacing a forgotten password. The app sends no mail, so an admin hands over a code.
import calls
import error
import sha256
import server/backend { Password, Session, ShownOnce, Staff, Tx }
import server/backend_password_reset
import server/members
import server/password_reset
import ./access
import ./roles { Role }
import ./state { database, PasswordCode, State }

// Clears someone's password, which signs them out, and returns the code for choosing another.
export mutation new_code(admin: Staff, edit db: State, edit tx: Tx, id: Text) -> ShownOnce {
  member = tx.members.get(id) else fail calls.not_found("That account doesn't exist.")
  if member.disabled {
    fail calls.invalid("That account is disabled. Enable it first.")
  }

  members.set_password(edit tx, id, members.no_password(), members.as_staff(admin), database)
  (_, code) = password_reset.invite_by_hand(edit tx, member.name, members.as_staff(admin), database)
  db.password_codes.put(id, PasswordCode { maker_id: tx.user_id, hash: code.hash })
  backend.show_once(code)
}

// A code works once, and doesn't sign anyone in.
export mutation set_password(edit session: Session, code: Text, password: Password) by anyone {
  // `finish` judges the password before its change begins, which would give a lapsed code away. So
  // it gets a wrong one in its place.
  offered = if has_lapsed(code) { "" } else { code }
  backend_password_reset.finish(session, offered, password, database, (draft, member) => {
    use_code(edit draft.state, draft.tx.members, member.id)
  })
}

fn has_lapsed(code: Str) -> Bool {
  database.state().password_codes.find(it => it.hash, hash_of(code)) is some((_, made))
    and not access.is_enabled_admin(database.members(), made.maker_id)
}

// A code's hash is of its text as it was handed out, such as "k7qm-2x9d-ht4b-c8wn".
fn hash_of(typed: Str) -> [u8; 32] {
  characters = typed.lower_ascii().bytes.filter(byte => byte.is_letter() or byte.is_digit())
  sha256.sha256(characters.chunks(4).map(group => group.utf8_lossy()).join("-"))
}

// This runs in the change that sets the password, so it stops a code that has only just lapsed.
// It's only tested that every new code's maker is recorded, that failing here saves nothing, and
// that the reply is a wrong code's.
fn use_code(edit db: State, accounts: members.Members, user_id: Str) {
  claim succeeds
    == (if (old db).password_codes.row(user_id) is some(made) {
      accounts.get(made.maker_id) is some(maker)
        and maker.role >= Role.admin.rank()
        and not maker.disabled
    })

  // A code from before makers were recorded has no row, and just runs out.
  made = db.password_codes.get(user_id) else return
  if not access.is_enabled_admin(accounts, made.maker_id) {
    fail error.with_server_kind(error.forbidden(), :bad_code)
  }

  db.password_codes.remove(user_id)
}
