// How a keeper runs a shore that's being played on.
import server/backend { After, Tx, User }
import ../share/board { Board }
import ./access
import ./codes
import ./state { State }

export mutation set_paused(_: User, edit db: State, edit tx: Tx, id: Text, is_paused: Bool) {
  var saved = access.kept_shore(db, tx.user_id, id)
  saved.is_paused = is_paused
  db.save(id, saved)
}

export mutation start_over(_: User, edit db: State, edit tx: Tx, id: Text) {
  var saved = access.kept_shore(db, tx.user_id, id)
  saved.board = Board { design: saved.board.design }
  saved.diary.clear()
  db.save(id, saved)
}

// This names the player and not the stretch, so a screen that's behind can't unseat someone else.
export mutation free_stretch(_: User, edit db: State, edit tx: Tx, id: Text, player_id: Text) {
  var saved = access.kept_shore(db, tx.user_id, id)
  saved.free_stretch_of(player_id)
  db.save(id, saved)
}

// The shore gets a new code, or the player could come straight back.
export mutation remove_player(_: User, id: Text, player_id: Text) -> After<Removal, ()> {
  After(Removal { id, player_id, shore_code: codes.random() })
}

pub data Removal { id: Text, player_id: Text, shore_code: Text }

pub Removal is backend.Change {
  fn save(self, _user: User, edit db: State, edit tx: Tx) {
    var saved = access.kept_shore(db, tx.user_id, @id)
    saved.remove_player(@player_id)
    saved.code = @shore_code
    db.save(@id, saved)
  }
}

// For shutting out someone who knows the code, but isn't there to be removed.
export mutation renew_code(_: User, id: Text) -> After<Renewal, ()> {
  After(Renewal { id, shore_code: codes.random() })
}

pub data Renewal { id: Text, shore_code: Text }

pub Renewal is backend.Change {
  fn save(self, _user: User, edit db: State, edit tx: Tx) {
    var saved = access.kept_shore(db, tx.user_id, @id)
    saved.code = @shore_code
    db.save(@id, saved)
  }
}

export mutation delete(_: User, edit db: State, edit tx: Tx, id: Text) {
  _ = access.kept_shore(db, tx.user_id, id)
  db.shores.remove(id)
}
