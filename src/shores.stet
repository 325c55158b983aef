// What people see of their shores.
import server/backend { User }
import ./access
import ./state { State }

pub data ListedShore { key id: Text, name: Text }

export query mine(user: User, db: State) -> List<ListedShore> {
  access.shores(db, user.id).map((id, shore) => ListedShore { id, name: shore.name })
}
