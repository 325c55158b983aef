// These tests break each rule in `State.rules` on purpose. The mutations never do, so nothing else
// would notice if a rule were weakened or removed.
import ../share/board { Board, little_cove }

// Returns whether the rules let `user_id` make this edit, starting from a State in which Ann has
// one shore.
fn is_allowed(user_id: Str, role: Int = 0, make_edit: fn(edit State)) -> Bool {
  var before = State {}
  before.shores.insert("cove", kept_by("ann"))
  var after = copy before, tx = saved_state.fake_tx(user_id, Moment.epoch(), role)
  make_edit(edit after)
  saved_state.run_rules(before, after, edit tx)
  tx.broken_rule is none  // It's an Error, whose text() is the rule's message, or else its name.
}

test "nobody can set someone else's name" {
  expect is_allowed("ann", current => current.names.put("ann", "Ann"))
  expect not is_allowed("bo", current => current.names.put("ann", "Ann"))
}

fn kept_by(keeper_id: Str) -> Private<Shore> {
  Private("cove", Shore { keeper_id, name: "Cove", board: Board { design: little_cove() } })
}

test "a shore has one keeper, who makes and deletes it" {
  keeper = Role.keeper.rank()
  expect is_allowed("bo", keeper, current => current.shores.put("bay", kept_by("bo")))
  expect not is_allowed("bo", current => current.shores.put("bay", kept_by("bo")))
  expect not is_allowed("bo", keeper, current => current.shores.put("bay", kept_by("ann")))
  expect not is_allowed("bo", keeper, current => current.shores.put("cove", kept_by("bo")))
  expect is_allowed("ann", current => current.shores.remove("cove"))
  expect not is_allowed("bo", keeper, current => current.shores.remove("cove"))
}
