// `State.rules` lets any of a keeper's calls put every rock back, or empty the diary. This proves
// that only those that are meant to do so can. The server takes the page's word for what the keeper
// has agreed to lose, and site/src/app.stet proves that the page has asked.
import server/backend { Tx, User }
import ../../share/design { Design }
import ../../share/loss { Loss }
import ../shore { Shore }
import ../state { State }
import ./requests { Answer, Request, saved_shore, serve }

pub fn rocks_and_diary_last(
  user: User,
  edit db: State,
  edit tx: Tx,
  id: Text,
  request: Request,
) -> Answer {
  spec may_change_rocks =
    request is :move_rock(_) | :start_over | :delete | :change_plan(:rocks_and_diary, _)
  spec may_change_diary = may_change_rocks or request is :change_plan(:diary, _)
  claim if succeeds and not may_change_rocks { has_same_rocks(old db, db, id) }
  claim if succeeds and not may_change_diary { has_same_work(old db, db, id) }

  spec before = db
  answer = serve(user, edit db, edit tx, id, request)

  // The search is too long unless it takes the requests one kind at a time.
  prove if request is :change_plan(:diary, _) { has_same_rocks(before, db, id) }
  prove if request is :change_plan(:no_loss, _) { has_same_work(before, db, id) }
  prove if request is :look | :read_plan { has_same_work(before, db, id) }
  prove if request is :make_copy(_) { has_same_work(before, db, id) }
  prove if request is :leave { has_same_work(before, db, id) }
  prove if request is :take_stretch(_) { has_same_work(before, db, id) }
  prove if request is :give_up_stretch { has_same_work(before, db, id) }
  prove if request is :set_paused(_) { has_same_work(before, db, id) }
  prove if request is :free_stretch(_) { has_same_work(before, db, id) }
  prove if request is :remove_player(_, _) { has_same_work(before, db, id) }
  prove if request is :renew_code(_) { has_same_work(before, db, id) }

  answer
}

// The loss that a keeper is asked about is just what their change would do, and no more.
pub fn names_the_loss(edit saved: Shore, planned: Design) -> Loss {
  claim (result is :rocks_and_diary) == (saved.board.rocks != (old saved).board.rocks)
  claim (result is :no_loss)
    == (saved.board.rocks == (old saved).board.rocks and saved.diary == (old saved).diary)

  lost = loss.of_change(saved.board, saved.diary, planned)
  saved.redesign(planned)
  lost
}

spec fn has_same_rocks(before: State, after: State, id: Str) -> Bool {
  saved_shore(before, id) is some(was)
    and saved_shore(after, id) is some(now)
    and now.board.rocks == was.board.rocks
}

spec fn has_same_work(before: State, after: State, id: Str) -> Bool {
  saved_shore(before, id) is some(was)
    and saved_shore(after, id) is some(now)
    and now.board.rocks == was.board.rocks
    and now.diary == was.diary
}
