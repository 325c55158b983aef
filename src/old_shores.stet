// Brings up to date the shores that were saved before they had names for their people. An `upgrade`
// can't, since it sees just one row.
import server/private_rows { Private }
import server/rules
import ./account { name_on_account }
import ./names
import ./shore { Shore }
import ./state { database, State }

// Each shore gets a change of its own, so a start that's cut short leaves the rest for the next.
pub fn add_names() {
  current = database.state()
  for row in current.shores.all() {
    if unnamed(row.value()) is none { continue }
    id = row.key()
    database.change(rules.no_caller(), (db, _) => add_names_to(edit db, id))
  }
}

fn add_names_to(edit db: State, id: Str) {
  stored = db.shores.get(id) else return
  var saved = unnamed(stored) else return

  // The players are listed in the order that they joined.
  for user_id in [saved.keeper_id] + saved.players {
    invariant names.all_differ(saved.names)

    saved.add_name(user_id, name_on_account(db, user_id))
  }

  db.save(id, saved)
}

fn unnamed(stored: Private<Shore>) -> Shore? {
  saved = try stored.read(private_rows.read_as(stored.owner))
  if saved.names.is_empty() { saved } else { none }
}
