// What a new, changed or copied shore is refused for, beyond what its types rule out.
import calls
import unicode
import ../share/design { Creature, Design, max_creatures }
import ../share/most_homes
import ../share/plan { Plan }
import ../share/words
import ./names
import ./shore { Shore }

// Every plan that's saved comes through here.
pub fn checked_design(plan: Plan) -> Design {
  planned =
    plan.design() else fail calls.invalid("A shore needs from 1 to {max_creatures} creatures.")
  check_names(plan.name, plan.creatures)
  check_needs(plan, planned)
  check_wishes(plan, planned)
  planned
}

pub fn check_can_copy(original: Shore) {
  if has_wrong_name(original) {
    fail calls.invalid(
      "This shore can't be copied yet. It has a name that can't be read, or two creatures with the same name. Its keeper can put that right under Change the shore."
    )
  }

  // The proof of `State.invariants` can't take this for granted of a row that's already saved.
  if most_homes.first_impossible(original.board.design) is not none {
    panic("every saved wish can be granted")
  }
}

// An old shore can have names that a new one may not.
pub fn has_wrong_name(saved: Shore) -> Bool {
  check_names(saved.name, saved.board.design.creatures) catch _ { return true }
  false
}

fn check_names(shore_name: Str, creatures: [Creature]) {
  names.check_readable(shore_name, "name")
  keys = creatures.map(creature => unicode.name_key(creature.name))
  for row, creature in creatures {
    field = "creatures[{row}].name"
    names.check_readable(creature.name, field)
    if keys[..row].find(keys[row]) is some(twin) {
      fail calls.invalid("Another creature is called {creatures[twin].name}.", field: field)
    }
  }
}

fn check_needs(plan: Plan, planned: Design) {
  for creature in planned.creatures {
    if planned.need_of(creature) <= creature.dry_hours { continue }
    row = plan.needs.find_where(need => need.creature_id == creature.id)
      else panic("the need came from the plan")
    fail calls.invalid(
      "{creature.name} can't need more dry hours than the {creature.dry_hours} that it can bear.",
      field: "needs[{row}].dry_hours",
    )
  }
}

// The words of this refusal are only tested, as are all the other checks here.
fn check_wishes(plan: Plan, planned: Design) {
  claim succeeds == most_homes.are_all_possible(planned)

  (stretch, most) = most_homes.first_impossible(planned) else return
  row = plan.wishes.find_where(it => it.stretch == stretch)
    else panic("the wish came from the plan")
  fail calls.invalid(
    "Stretch {words.stretch_letter(stretch)}'s wish can't be granted. The most homes that it can get is {most}.",
    field: "wishes[{row}].homes",
  )
}
