// Who may see and do what. Queries and mutations get their rows from these functions, and don't
// test the user themselves.
import server/private_rows
import ./state { Shore, State }

// The shores that this user keeps, by id.
pub fn shores(db: State, user_id: Str) -> Map<Text, Shore> {
  var found = Map<Text, Shore>()
  for row in db.shores.all() {
    stored = row.value()
    if stored.read(private_rows.read_as(user_id)) is some(shore) { found[row.key()] = shore }
  }

  found
}
