// Who may see and do what. Queries and mutations get their rows from these functions, and don't
// test the user themselves.
import server/private_rows
import ./roles { Role }
import ./state { Shore, State }

pub fn may_make_shores(rank: Int) -> Bool { rank >= Role.keeper.rank() }

pub fn is_admin(rank: Int) -> Bool { rank >= Role.admin.rank() }

// The shores that this user keeps, by id.
pub fn shores(db: State, user_id: Str) -> Map<Text, Shore> {
  var found = Map<Text, Shore>()
  for row in db.shores.all() {
    stored = row.value()
    if stored.read(private_rows.read_as(user_id)) is some(shore) { found[row.key()] = shore }
  }

  found
}
