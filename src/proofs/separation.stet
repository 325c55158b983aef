// Proves that a call about one shore changes no other, so a copy and its shore are separate.
import server/backend { Tx, User }
import ../state { State }
import ./requests { Answer, Request, serve }

pub fn other_shores_are_untouched(
  user: User,
  edit db: State,
  edit tx: Tx,
  id: Text,
  request: Request,
) -> Answer {
  claim if succeeds and request is not :make_copy(_) {
    db.shores.differs_only_at((old db).shores, id)
  }

  // Copying adds a shore, and changes none that was there.
  claim if succeeds and request is :make_copy(_) {
    result is :made(made_id)
      and not (old db).shores.has(made_id)
      and db.shores.differs_only_at((old db).shores, made_id)
  }

  serve(user, edit db, edit tx, id, request)
}
