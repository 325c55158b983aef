// What admins do to other people's accounts. They can demote or disable each other, but nobody can
// change their own, so an admin is always left.
import fields
import server/backend { Staff, Tx }
import server/members
import ./account
import ./roles
import ./roles { Role }
import ./state { database, State }

// If the role went to whoever joined first, a stranger could take over a new server. If no admin
// can sign in, a new ADMIN_USERNAME adds another, who can then disable the old ones.
pub fn add_first_admin() {
  members.add_admin_from_env_with(
    "ADMIN_USERNAME",
    "ADMIN_PASSWORD",
    database,
    Role.admin.rank(),
    (draft, admin) => { draft.state.names.insert(admin.id, "Admin") },
  )
}

pub data Person {
  key id: Text,
  name: Text,
  username: Text,
  role: Role,
  is_disabled: Bool,
  may_change: Bool,
}

pub Person is fields.Fields

export query list(admin: Staff) -> List<Person> {
  database.members().list().items.map(member => Person {
    id: member.id,
    name: account.name_on_account(database.state(), member.id),
    username: member.name,
    role: roles.with_rank(member.role),
    is_disabled: member.disabled,
    may_change: member.id != admin.id,
  })
}

export mutation set_role(admin: Staff, edit _db: State, edit tx: Tx, id: Text, role: Role) {
  members.set_role(edit tx, id, role.rank(), members.as_staff(admin), database)
}

// For someone who has left. They're signed out and can't sign in, and their rows stay.
export mutation set_disabled(
  admin: Staff,
  edit _db: State,
  edit tx: Tx,
  id: Text,
  is_disabled: Bool,
) {
  if is_disabled {
    members.disable(edit tx, id, members.as_staff(admin), database)
  } else {
    members.enable(edit tx, id, members.as_staff(admin), database)
  }
}
