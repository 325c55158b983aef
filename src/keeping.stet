// How a keeper makes a shore, copies one, and changes it.
import calls { Edit }
import unicode
import server/backend { After, Tx, User }
import ../share/board { Board }
import ../share/design { Creature, Design, ShoreName, max_creatures }
import ../share/loss { Loss }
import ../share/most_homes
import ../share/numbering
import ../share/plan { Plan }
import ../share/samples { Sample }
import ../share/words
import ./access
import ./account { name_on_account }
import ./codes
import ./names
import ./shore { Shore }
import ./state { State }

export query sample_plan(user: User, sample: Sample) -> Plan {
  access.check_may_make_shores(user.role)
  Plan(sample.title, sample.design())
}

// Returns the new shore's id. A transaction can't draw a random code, so that's done before it.
export mutation create(_: User, plan: Plan) -> After<NewShore, Text> {
  After(NewShore { plan, code: codes.random() })
}

data NewShore { plan: Plan, code: Text }

NewShore is backend.Change {
  fn save(self, _user: User, edit db: State, edit tx: Tx) -> Text {
    access.check_may_make_shores(tx.role)
    add_shore(edit db, edit tx, @plan.name, @code, design_of(@plan))
  }
}

// Returns the copy's id.
export mutation make_copy(_: User, id: Text) -> After<NewCopy, Text> {
  After(NewCopy { id, code: codes.random() })
}

pub data NewCopy { id: Text, code: Text }

pub NewCopy is backend.Change {
  fn save(self, _user: User, edit db: State, edit tx: Tx) -> Text {
    access.check_may_make_shores(tx.role)
    original = access.visible_shore(db, tx.user_id, @id)
    check_can_copy(original)
    name = name_for_copy(original, access.visible_shores(db, tx.user_id))
    add_shore(edit db, edit tx, name, @code, original.board.design)
  }
}

fn name_for_copy(original: Shore, listed: Map<Text, Shore>) -> ShoreName {
  claim every _, saved in listed { unicode.name_key(saved.name) != unicode.name_key(result) }

  numbering.for_copy(original.name, listed.values().map(saved => saved.name))
}

fn check_can_copy(original: Shore) {
  if has_wrong_name(original) {
    fail calls.invalid(
      "This shore can't be copied yet. It has a name that can't be read, or two creatures with the same name. Its keeper can put that right under Change the shore."
    )
  }

  // The proof of `State.invariants` can't take this for granted of a row that's already saved.
  if most_homes.first_impossible(original.board.design) is not none {
    panic("every saved wish can be granted")
  }
}

// An old shore can have names that a new one may not.
pub fn has_wrong_name(saved: Shore) -> Bool {
  check_names(saved.name, saved.board.design.creatures) catch _ { return true }
  false
}

fn add_shore(edit db: State, edit tx: Tx, name: ShoreName, code: Str, design: Design) -> Text {
  id = tx.new_id()
  var made = Shore { keeper_id: tx.user_id, name, code, board: Board { design } }
  made.add_name(tx.user_id, name_on_account(db, tx.user_id))
  db.add(id, made)
  id
}

export query plan_of(user: User, db: State, id: Text) -> Plan {
  saved = access.kept_shore(db, user.id, id)
  Plan(saved.name, saved.board.design)
}

// `agreed` is what the keeper was asked about, and has agreed to lose.
export mutation change(
  _: User,
  edit db: State,
  edit tx: Tx,
  id: Text,
  agreed: Loss,
  edited: Edit<Plan>,
) -> Plan {
  var saved = access.kept_shore(db, tx.user_id, id)
  typed = edited.over(Plan(saved.name, saved.board.design))
  planned = design_of(typed)
  check_agreed(loss.of_change(saved.board, saved.diary, planned), agreed)
  saved.name = typed.name
  saved.redesign(planned)
  db.save(id, saved)
  Plan(typed.name, planned)
}

// The children may have played on since the keeper's page last heard.
fn check_agreed(lost: Loss, agreed: Loss) {
  if lost.is_within(agreed) { return }
  harm = if lost is :diary { "empty the diary" } else { "put them all back" }
  fail calls.invalid("That wasn't saved. Rocks have just moved, so it would now {harm}.")
}

// Every plan that's saved comes through here, which refuses what its types don't.
fn design_of(plan: Plan) -> Design {
  planned =
    plan.design() else fail calls.invalid("A shore needs from 1 to {max_creatures} creatures.")
  check_names(plan.name, plan.creatures)
  check_needs(plan, planned)
  check_wishes(plan, planned)
  planned
}

fn check_needs(plan: Plan, planned: Design) {
  for creature in planned.creatures {
    if planned.need_of(creature) <= creature.dry_hours { continue }
    row = plan.needs.find_where(need => need.creature_id == creature.id)
      else panic("the need came from the plan")
    fail calls.invalid(
      "{creature.name} can't need more dry hours than the {creature.dry_hours} that it can bear.",
      field: "needs[{row}].dry_hours",
    )
  }
}

fn check_wishes(plan: Plan, planned: Design) {
  claim succeeds == most_homes.are_all_possible(planned)

  (stretch, most) = most_homes.first_impossible(planned) else return
  row = plan.wishes.find_where(it => it.stretch == stretch)
    else panic("the wish came from the plan")
  fail calls.invalid(
    "Stretch {words.stretch_letter(stretch)}'s wish can't be granted. The most homes that it can get is {most}.",
    field: "wishes[{row}].homes",
  )
}

fn check_names(shore_name: Str, creatures: [Creature]) {
  names.check_readable(shore_name, "name")
  keys = creatures.map(creature => unicode.name_key(creature.name))
  for row, creature in creatures {
    field = "creatures[{row}].name"
    names.check_readable(creature.name, field)
    if keys[..row].find(keys[row]) is some(twin) {
      fail calls.invalid("Another creature is called {creatures[twin].name}.", field: field)
    }
  }
}
