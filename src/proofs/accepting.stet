// A server that refused everything would keep `State.rules`. These prove which calls it accepts,
// and what they save. The claims aren't on the mutations themselves, since the proofs of the
// rules would then know only what those claims say.
//
// They trust the sign-in to say who is calling, and say nothing of a call that panics. A new code
// is whichever one the server has just drawn. That it's random, and so differs from the old one, is
// only tested.
import unicode
import server/backend { Tx, User }
import ../../share/board { Move }
import ../../share/diary
import ../access
import ../codes
import ../keeping { NewCopy }
import ../plan_checks
import ../playing
import ../rocks
import ../roles { Role }
import ../shore { Shore }
import ../shores { ShoreView }
import ../state { State }
import ../supervising { Removal, Renewal }

pub fn accepts_fair_move(user: User, edit db: State, edit tx: Tx, id: Text, wanted: Move) {
  spec before = access.shore_for(old db, (old tx).user_id, id)
  claim succeeds
    == (before is some(was)
      and not was.is_paused
      and was.stretches.get(tx.user_id) is some(own)
      and was.board.is_fair(own, wanted))

  // What's saved is the move that was asked for, with what it did to homes and wishes.
  claim if succeeds {
    before is some(was)
      and access.shore_for(db, tx.user_id, id) is some(now)
      and now.board.differs_by(was.board, wanted)
      and now.diary.first() is some(newest)
      and newest.move == wanted
      and newest.gains == diary.gains(was.board, now.board)
      and (newest.granted, newest.spoiled) == diary.wish_changes(was.board, now.board)
  }

  rocks.move(user, edit db, edit tx, id, wanted)
}

pub fn gives_free_stretch(user: User, edit db: State, edit tx: Tx, id: Text, stretch: Int) {
  claim succeeds
    == (access.shore_for(old db, tx.user_id, id) is some(was)
      and 0 <= stretch < was.board.design.stretch_count
      and every tender, tended in was.stretches { tender != tx.user_id and tended != stretch })
  claim if succeeds {
    access.shore_for(db, tx.user_id, id) is some(now) and now.stretches.get(tx.user_id) == stretch
  }

  playing.take_stretch(user, edit db, edit tx, id, stretch)
}

// How `index_key` compares codes is only tested, and so is that a disabled keeper's code gets the
// reply of a wrong one.
pub fn joins_only_by_code(user: User, edit db: State, edit tx: Tx, code: Text) -> Text {
  claim if succeeds {
    db.shores.differs_only_at((old db).shores, result)
      and access.shore_for(db, tx.user_id, result) is some(now)
      and codes.index_key(now.code) == codes.index_key(code)
      and tx.members.get(now.keeper_id) is some(keeper)
      and not keeper.disabled
  }

  playing.join(user, edit db, edit tx, code)
}

pub fn shuts_removed_player_out(user: User, edit db: State, edit tx: Tx, removal: Removal) {
  claim succeeds
    == (access.shore_for(old db, tx.user_id, removal.id) is some(was)
      and was.keeper_id == tx.user_id)
  claim if succeeds {
    access.shore_for(db, tx.user_id, removal.id) is some(now)
      and not now.players.has(removal.player_id)
      and not now.stretches.has(removal.player_id)
      and now.code == removal.shore_code
  }

  removal.save(user, edit db, edit tx)
}

pub fn renews_just_the_code(user: User, edit db: State, edit tx: Tx, renewal: Renewal) {
  spec before = access.shore_for(old db, (old tx).user_id, renewal.id)
  claim succeeds == (before is some(was) and was.keeper_id == tx.user_id)
  claim if succeeds {
    before is some(was)
      and access.shore_for(db, tx.user_id, renewal.id) is some(now)
      and identical(now, Shore { ..was, code: renewal.shore_code })
  }

  renewal.save(user, edit db, edit tx)
}

// Water, homes, wishes and the score are all worked out from a board, which is just a design and
// its rocks. So a copy with the same design plays as its shore does. `has_wrong_name` is
// only tested, and so are the words and the number of the copy's name.
pub fn copies_just_the_design(user: User, edit db: State, edit tx: Tx, wanted: NewCopy) -> Text {
  spec before = access.shore_for(old db, (old tx).user_id, wanted.id)
  claim succeeds
    == (tx.role >= Role.keeper.rank()
      and before is some(original)
      and not plan_checks.has_wrong_name(original))
  claim if succeeds {
    before is some(original)
      and access.shore_for(db, tx.user_id, result) is some(made)
      and identical(made.board.design, original.board.design)
      and made.keeper_id == tx.user_id
      and made.code == wanted.code
      and made.board.rocks.is_empty()
      and made.players.is_empty()
      and made.stretches.is_empty()
      and made.diary.is_empty()
      and not made.is_paused
  }

  claim if succeeds {
    access.shore_for(db, tx.user_id, result) is some(made)
      and every _, listed in access.visible_shores(old db, tx.user_id) {
        unicode.name_key(listed.name) != unicode.name_key(made.name)
      }
  }

  // Nobody finds that the shore they were playing on has changed.
  claim if succeeds {
    result != wanted.id and identical(access.shore_for(db, tx.user_id, wanted.id), before)
  }

  wanted.save(user, edit db, edit tx)
}

// Who is listed, and which stretches the others tend, is only tested.
pub fn shows_what_is_saved(user: User, db: State, id: Text) -> ShoreView {
  claim if succeeds {
    access.shore_for(db, user.id, id) is some(saved)
      and identical(result.board, saved.board)
      and identical(result.diary, saved.diary)
      and result.is_paused == saved.is_paused
      and result.own_stretch == saved.stretches.get(user.id)
      and saved.names.get(saved.keeper_id) == result.keeper
      and every player in result.players { saved.names.get(player.id) == player.name }
  }

  shores.one(user, db, id)
}
