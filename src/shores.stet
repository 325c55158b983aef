// What people see of their shores.
import server/backend { User }
import ../share/board { Board }
import ../share/diary { Entry }
import ./access
import ./shore { Shore }
import ./state { State }

pub data Player { key id: Text, name: Text, stretch: Int?, is_keeper: Bool }

pub data ShoreView {
  key id: Text,
  name: Text,
  keeper: Text,
  board: Board,
  is_paused: Bool,
  players: List<Player>,
  diary: List<Entry>,

  // The rest depends on who is asking.
  is_keeper: Bool,
  own_stretch: Int?,
  code: Text?,
}

export query mine(user: User, db: State) -> List<ShoreView> {
  // Each shore in this list is just as `one` gives it, so proofs/privacy.stet covers it too.
  // That it has all of someone's shores is only tested.
  claim if succeeds {
    every listed in result {
      access.shore_for(db, user.id, listed.id) is some(saved)
        and identical(listed, shown(user.id, listed.id, saved))
    }
  }

  access.visible_shores(db, user.id).map((id, saved) => shown(user.id, id, saved))
}

export query one(user: User, db: State, id: Text) -> ShoreView {
  claim if access.shore_for(db, user.id, id) is some(saved) {
    succeeds and identical(result, shown(user.id, id, saved))
  } else {
    fails
  }

  shown(user.id, id, access.visible_shore(db, user.id, id))
}

fn shown(user_id: Str, id: Str, saved: Shore) -> ShoreView {
  is_keeper = access.is_keeper(saved, user_id)
  ShoreView {
    id,
    name: saved.name,
    keeper: saved.name_on_shore(saved.keeper_id),
    board: saved.board,
    is_paused: saved.is_paused,
    players: players_of(saved),
    diary: saved.diary,
    is_keeper,
    own_stretch: saved.stretches.get(user_id),
    code: if is_keeper { saved.code } else { none },
  }
}

// The keeper counts as a player while they tend a stretch.
fn players_of(saved: Shore) -> List<Player> {
  var ids = copy saved.players
  if saved.stretches.has(saved.keeper_id) { ids.push(saved.keeper_id) }
  ids.map(id => Player {
    id,
    name: saved.name_on_shore(id),
    stretch: saved.stretches.get(id),
    is_keeper: access.is_keeper(saved, id),
  })
}
