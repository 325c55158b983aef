// What people see of their shores.
import server/backend { User }
import ../share/board { Board }
import ./access
import ./account { name_of }
import ./shore { Shore }
import ./state { State }

pub data ShoreView { key id: Text, name: Text, keeper: Text, is_keeper: Bool, board: Board }

export query mine(user: User, db: State) -> List<ShoreView> {
  access.visible_shores(db, user.id).map((id, saved) => shown(db, user.id, id, saved))
}

export query one(user: User, db: State, id: Text) -> ShoreView {
  shown(db, user.id, id, access.visible_shore(db, user.id, id))
}

fn shown(db: State, user_id: Str, id: Str, saved: Shore) -> ShoreView {
  ShoreView {
    id,
    name: saved.name,
    keeper: name_of(db, saved.keeper_id),
    is_keeper: access.is_keeper(saved, user_id),
    board: saved.board,
  }
}
