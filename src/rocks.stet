// Moving a rock.
import calls
import server/backend { Tx, User }
import ../share/board { Move }
import ../share/diary { Entry }
import ./access
import ./account { name_of }
import ./state { State }

// A move is judged by the rocks as they are now, so a neighbor's latest move never spoils it.
export mutation move(_: User, edit db: State, edit tx: Tx, id: Text, wanted: Move) {
  spec before = access.shore_for(old db, (old tx).user_id, id)
  claim succeeds
    == (before is some(was)
      and not was.is_paused
      and was.stretches.get(tx.user_id) is some(own)
      and was.board.is_fair(own, wanted))

  // What's saved is the move that was asked for, with the homes that it won and lost.
  claim if succeeds {
    before is some(was)
      and access.shore_for(db, tx.user_id, id) is some(now)
      and now.board.differs_by(was.board, wanted)
      and now.diary.first() is some(newest)
      and newest.move == wanted
      and newest.gains == diary.gains(was.board, now.board)
  }

  var saved = access.visible_shore(db, tx.user_id, id)
  stretch = access.own_stretch(saved, tx.user_id)
  if saved.is_paused {
    fail calls.invalid("The keeper has paused building, so that rock didn't move.")
  }

  moved = saved.board.after(stretch, wanted) catch refusal { fail calls.invalid(refusal.message) }

  entry = Entry {
    id: tx.new_id(),
    at: tx.now,
    player: name_of(db, tx.user_id),
    move: wanted,
    gains: diary.gains(saved.board, moved),
  }

  diary.add(edit saved.diary, entry)
  saved.board = moved
  db.save(id, saved)
}
