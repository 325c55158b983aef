// How a keeper makes a shore, copies one, and changes it. plan_checks.stet has what's refused.
import calls { Edit }
import unicode
import server/backend { After, Tx, User }
import ../share/board { Board }
import ../share/design { Design, ShoreName }
import ../share/loss { Loss }
import ../share/numbering
import ../share/plan { Plan }
import ../share/samples { Sample }
import ./access
import ./account { name_on_account }
import ./codes
import ./plan_checks
import ./shore { Shore }
import ./state { State }

// ## Making

export query sample_plan(user: User, sample: Sample) -> Plan {
  access.check_may_make_shores(user.role)
  Plan(sample.title, sample.design())
}

// Returns the new shore's id. A transaction can't draw a random code, so that's done before it.
export mutation create(_: User, plan: Plan) -> After<NewShore, Text> {
  After(NewShore { plan, code: codes.random() })
}

data NewShore { plan: Plan, code: Text }

NewShore is backend.Change {
  fn save(self, _user: User, edit db: State, edit tx: Tx) -> Text {
    access.check_may_make_shores(tx.role)
    add_shore(edit db, edit tx, @plan.name, @code, plan_checks.checked_design(@plan))
  }
}

fn add_shore(edit db: State, edit tx: Tx, name: ShoreName, code: Str, design: Design) -> Text {
  id = tx.new_id()
  var made = Shore { keeper_id: tx.user_id, name, code, board: Board { design } }
  made.add_name(tx.user_id, name_on_account(db, tx.user_id))
  db.add(id, made)
  id
}

// ## Copying

// Returns the copy's id.
export mutation make_copy(_: User, id: Text) -> After<NewCopy, Text> {
  After(NewCopy { id, code: codes.random() })
}

pub data NewCopy { id: Text, code: Text }

pub NewCopy is backend.Change {
  fn save(self, _user: User, edit db: State, edit tx: Tx) -> Text {
    access.check_may_make_shores(tx.role)
    original = access.visible_shore(db, tx.user_id, @id)
    plan_checks.check_can_copy(original)
    name = name_for_copy(original, access.visible_shores(db, tx.user_id))
    add_shore(edit db, edit tx, name, @code, original.board.design)
  }
}

fn name_for_copy(original: Shore, listed: Map<Text, Shore>) -> ShoreName {
  claim every _, saved in listed { unicode.name_key(saved.name) != unicode.name_key(result) }

  numbering.for_copy(original.name, listed.values().map(saved => saved.name))
}

// ## Changing

export query plan_of(user: User, db: State, id: Text) -> Plan {
  saved = access.kept_shore(db, user.id, id)
  Plan(saved.name, saved.board.design)
}

// `agreed` is what the keeper was asked about, and has agreed to lose.
export mutation change(
  _: User,
  edit db: State,
  edit tx: Tx,
  id: Text,
  agreed: Loss,
  edited: Edit<Plan>,
) -> Plan {
  var saved = access.kept_shore(db, tx.user_id, id)
  typed = edited.over(Plan(saved.name, saved.board.design))
  planned = plan_checks.checked_design(typed)
  check_agreed(loss.of_change(saved.board, saved.diary, planned), agreed)
  saved.name = typed.name
  saved.redesign(planned)
  db.save(id, saved)
  Plan(typed.name, planned)
}

// The children may have played on since the keeper's page last heard.
fn check_agreed(lost: Loss, agreed: Loss) {
  if lost.is_within(agreed) { return }
  harm = if lost is :diary { "empty the diary" } else { "put them all back" }
  fail calls.invalid("That wasn't saved. Rocks have just moved, so it would now {harm}.")
}
