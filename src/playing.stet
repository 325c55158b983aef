// Joining and leaving a shore, and choosing a stretch.
import calls
import server/backend { Tx, User }
import ./access
import ./account { name_on_account }
import ./shore { max_players }
import ./state { State }

// Returns the shore's id. Joining twice is harmless.
export mutation join(_: User, edit db: State, edit tx: Tx, code: Text) -> Text {
  (id, found) = access.shore_with_code(db, tx.members, code)
  if found.admits(tx.user_id) { return id }
  if found.players.size >= max_players {
    fail calls.invalid("That shore is full. Ask its keeper to make another.", field: "code")
  }

  var saved = found
  saved.add_player(tx.user_id, name_on_account(db, tx.user_id))
  db.save(id, saved)
  id
}

export mutation leave(_: User, edit db: State, edit tx: Tx, id: Text) {
  var saved = access.joined_shore(db, tx.user_id, id)
  saved.remove_player(tx.user_id)
  db.save(id, saved)
}

export mutation take_stretch(_: User, edit db: State, edit tx: Tx, id: Text, stretch: Int) {
  var saved = access.visible_shore(db, tx.user_id, id)
  if saved.stretches.has(tx.user_id) { fail calls.invalid("You already tend a stretch here.") }
  if not (0 <= stretch < saved.board.design.stretch_count) {
    fail calls.invalid("That stretch isn't on the shore any more.")
  }

  if saved.tender_of(stretch) is not none {
    fail calls.invalid("Someone has just taken that stretch. Pick another.")
  }

  saved.stretches[tx.user_id] = stretch
  db.save(id, saved)
}

export mutation give_up_stretch(_: User, edit db: State, edit tx: Tx, id: Text) {
  var saved = access.visible_shore(db, tx.user_id, id)
  saved.free_stretch_of(tx.user_id)
  db.save(id, saved)
}
