// The calls about a shore as one type, so that a claim can cover them all. They're listed by hand,
// and don't include joining, or making a shore from the form.
import calls { CallError, Edit }
import error
import server/backend { Tx, User }
import server/private_rows
import ../../share/board { Move }
import ../../share/loss { Loss }
import ../../share/plan { Plan }
import ../keeping
import ../playing
import ../rocks
import ../shore { Shore }
import ../shores { ShoreView }
import ../state { State }
import ../supervising

// The exports that take a shore's id, with their other arguments. Add a case for each new one.
// `make_copy`, `remove_player` and `renew_code` draw a random code first, so here they're given
// one.
pub type Request =
  | look
  | read_plan
  | change_plan(agreed: Loss, edited: Edit<Plan>)
  | make_copy(shore_code: Text)
  | leave
  | take_stretch(Int)
  | give_up_stretch
  | move_rock(Move)
  | set_paused(Bool)
  | start_over
  | free_stretch(player_id: Text)
  | remove_player(player_id: Text, shore_code: Text)
  | renew_code(shore_code: Text)
  | delete

pub type Answer =
  | shore(ShoreView)
  | plan(Plan)
  | made(id: Text)
  | done
  | refused(CallError)
  | failed(error.Error)

pub fn serve(user: User, edit db: State, edit tx: Tx, id: Text, request: Request) -> Answer {
  match request {
    :look => return :shore(shores.one(user, db, id))
    :read_plan => return :plan(keeping.plan_of(user, db, id))
    :change_plan(agreed, edited) =>
      return :plan(keeping.change(user, edit db, edit tx, id, agreed, edited))
    :make_copy(code) => return :made(keeping.NewCopy { id, code }.save(user, edit db, edit tx))
    :leave => playing.leave(user, edit db, edit tx, id)
    :take_stretch(stretch) => playing.take_stretch(user, edit db, edit tx, id, stretch)
    :give_up_stretch => playing.give_up_stretch(user, edit db, edit tx, id)
    :move_rock(wanted) => rocks.move(user, edit db, edit tx, id, wanted)
    :set_paused(is_paused) => supervising.set_paused(user, edit db, edit tx, id, is_paused)
    :start_over => supervising.start_over(user, edit db, edit tx, id)
    :free_stretch(player_id) => supervising.free_stretch(user, edit db, edit tx, id, player_id)
    :remove_player(player_id, shore_code) =>
      supervising.Removal { id, player_id, shore_code }.save(user, edit db, edit tx)
    :renew_code(shore_code) => supervising.Renewal { id, shore_code }.save(user, edit db, edit tx)
    :delete => supervising.delete(user, edit db, edit tx, id)
  }

  :done
}

pub fn saved_shore(db: State, id: Str) -> Shore? {
  stored = try db.shores.get(id)
  stored.read(private_rows.read_as(stored.owner))
}
