// Moving a rock.
import calls
import server/backend { Tx, User }
import ../share/board { Move }
import ../share/diary { Entry }
import ./access
import ./state { State }

// A move is judged by the rocks as they are now, so a neighbor's latest move never spoils it.
export mutation move(_: User, edit db: State, edit tx: Tx, id: Text, wanted: Move) {
  var saved = access.visible_shore(db, tx.user_id, id)
  stretch = access.own_stretch(saved, tx.user_id)
  if saved.is_paused {
    fail calls.invalid("The keeper has paused building, so that rock didn't move.")
  }

  moved = saved.board.after(stretch, wanted) catch refusal { fail calls.invalid(refusal.message) }

  (granted, spoiled) = diary.wish_changes(saved.board, moved)
  entry = Entry {
    id: tx.new_id(),
    at: tx.now,
    player: saved.name_on_shore(tx.user_id),
    move: wanted,
    gains: diary.gains(saved.board, moved),
    granted,
    spoiled,
  }

  diary.add(edit saved.diary, entry)
  saved.board = moved
  db.save(id, saved)
}
