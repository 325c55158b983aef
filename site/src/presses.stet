// Sends what someone has pressed, so that it's never taken for an earlier press.
//
// While Stet's page doesn't know what became of a button's call, it treats that button's next press
// as another try at it (`stet doc WEB.lost`). A call that a task makes belongs to no button, so
// it's always new. But it misses what Stet does for a button, such as dropping a double click, so
// the task is only used when there's an earlier press that this one could be taken for.
import calls { CallError, Edit }
import form_state
import ../../share/loss { Loss }
import ../../share/plan { Plan }
import ../../src/keeping
import ../../src/people
import ../../src/playing
import ../../src/reset
import ../../src/roles { Role }
import ../../src/supervising

// Each case stands for an export, with its arguments.
pub type Press =
  | create(Plan)
  | make_copy(id: Text)
  | change(id: Text, agreed: Loss, edited: Edit<Plan>)
  | set_paused(id: Text, is_paused: Bool)
  | start_over(id: Text)
  | free_stretch(id: Text, player_id: Text)
  | remove_player(id: Text, player_id: Text)
  | renew_code(id: Text)
  | delete(id: Text)
  | join(code: Text)
  | leave(id: Text)
  | take_stretch(id: Text, stretch: Int)
  | give_up_stretch(id: Text)
  | set_role(person_id: Text, role: Role)
  | set_disabled(person_id: Text, is_disabled: Bool)
  | make_password_code(person_id: Text)

type Reply = done | shore(id: Text) | password_code(Text)

// A form's draft remembers its doubt through a reload, so the tab has to as well.
const doubt_key = "a press is in doubt"
var is_any_in_doubt = Storage.get(:session, doubt_key) is not none
var on_their_way = 0

// For a press that has no function below.
pub fn send(press: Press) { _ = await reply_to(press) }

// Each of these three returns the id of the shore to open.
pub fn create(plan: Plan) -> Text { (await reply_to(:create(plan))).shore_id() }
pub fn make_copy(id: Text) -> Text { (await reply_to(:make_copy(id))).shore_id() }
pub fn join(code: Text) -> Text { (await reply_to(:join(code))).shore_id() }

pub fn make_password_code(person_id: Text) -> Text {
  reply = await reply_to(:make_password_code(person_id))
  if reply is :password_code(code) { code } else { panic("that export returns a code") }
}

fn Reply.shore_id(self) -> Text {
  if self is :shore(id) { id } else { panic("that export returns a shore's id") }
}

fn reply_to(press: Press) -> Reply {
  is_alone = @on_their_way == 0 and not @is_any_in_doubt
  @on_their_way += 1
  on_exit(() => { @on_their_way -= 1 })
  (if is_alone { await call(press) } else { await call_by_task(press) }) catch error {
    if error.kind is :uncertain {
      @is_any_in_doubt = true
      _ = Storage.set(:session, doubt_key, "yes")
    }

    fail error
  }
}

type Outcome = answered(Reply) | failed(CallError)

// Both maps go by the press's number.
var last_number = 0
var unsent = Map<Int, Press>()
var outcomes = Map<Int, Outcome>()

fn call_by_task(press: Press) -> Reply {
  @last_number += 1
  number = @last_number
  @unsent[number] = apart_from_its_form(press)
  await until @outcomes.has(number)
  match @outcomes.swap_remove(number) else panic("it has just come") {
    :answered(reply) => reply
    :failed(error) => fail error
  }
}

// A form's own Edit would tie the call to the form's draft, which remembers an earlier try too.
fn apart_from_its_form(press: Press) -> Press {
  :change(id, agreed, edited) = press else return press
  typed = form_state.for_later(edited)

  // allow(unchecked-edit): It has just what the form's own had.
  :change(id, agreed, Edit.of(typed.was, typed.now))
}

task start_unsent {
  run while not @unsent.is_empty()

  for number, press in @unsent { fetch_reply(number, press) }
  @unsent.clear()
}

action fetch_reply(number: Int, press: Press) {
  overlap if running

  @outcomes[number] = Outcome.answered(await call(press)) catch error { :failed(error) }
}

fn call(press: Press) -> Reply {
  match press {
    :create(plan) => return :shore(await Server.keeping.create(plan))
    :make_copy(id) => return :shore(await Server.keeping.make_copy(id))
    :change(id, agreed, edited) => await Server.keeping.change(id, agreed, edited)
    :set_paused(id, is_paused) => await Server.supervising.set_paused(id, is_paused)
    :start_over(id) => await Server.supervising.start_over(id)
    :free_stretch(id, player_id) => await Server.supervising.free_stretch(id, player_id)
    :remove_player(id, player_id) => await Server.supervising.remove_player(id, player_id)
    :renew_code(id) => await Server.supervising.renew_code(id)
    :delete(id) => await Server.supervising.delete(id)
    :join(code) => return :shore(await Server.playing.join(code))
    :leave(id) => await Server.playing.leave(id)
    :take_stretch(id, stretch) => await Server.playing.take_stretch(id, stretch)
    :give_up_stretch(id) => await Server.playing.give_up_stretch(id)
    :set_role(person_id, role) => await Server.people.set_role(person_id, role)
    :set_disabled(person_id, is_disabled) =>
      await Server.people.set_disabled(person_id, is_disabled)
    :make_password_code(person_id) => return :password_code(await Server.reset.new_code(person_id))
  }

  :done
}
