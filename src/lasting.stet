// `State.rules` lets any of a keeper's calls put every rock back, or empty the diary. This proves
// that only those that are meant to do so can. Nothing calls this code.
import server/backend { Tx, User }
import ./requests { Answer, Request, saved_shore, serve }
import ./state { State }

pub fn walls_stay_up(
  user: User,
  edit db: State,
  edit tx: Tx,
  id: Text,
  request: Request,
) -> Answer {
  spec may_change_rocks =
    request is :move_rock(_) | :start_over | :delete | :change_plan(:rocks_and_diary, _)
  spec may_change_diary = may_change_rocks or request is :change_plan(:diary, _)
  claim if succeeds and not may_change_rocks { has_same_rocks(old db, db, id) }
  claim if succeeds and not may_change_diary { has_same_diary(old db, db, id) }
  claim if succeeds and request is not :make_copy(_) {
    db.shores.differs_only_at((old db).shores, id)
  }

  // Copying adds a shore, and changes none that was there.
  claim if succeeds and request is :make_copy(_) {
    result is :made(made_id)
      and not (old db).shores.has(made_id)
      and db.shores.differs_only_at((old db).shores, made_id)
  }

  spec before = db
  answer = serve(user, edit db, edit tx, id, request)
  prove if request is :change_plan(:no_loss | :diary, _) { has_same_rocks(before, db, id) }
  prove if request is :change_plan(:no_loss, _) { has_same_diary(before, db, id) }
  answer
}

spec fn has_same_rocks(before: State, after: State, id: Str) -> Bool {
  saved_shore(before, id) is some(was)
    and saved_shore(after, id) is some(now)
    and now.board.rocks == was.board.rocks
}

spec fn has_same_diary(before: State, after: State, id: Str) -> Bool {
  saved_shore(before, id) is some(was)
    and saved_shore(after, id) is some(now)
    and now.diary == was.diary
}
