// These tests break each of State's rules and invariants on purpose. The mutations never do, so
// nothing else would notice if one were weakened or removed.
import ../share/board { Board, little_cove }

// Returns whether the rules let `user_id` make this edit, starting from a State in which Ann has
// one shore.
fn is_allowed(user_id: Str, role: Int = 0, make_edit: fn(edit State)) -> Bool {
  var before = State {}
  before.shores.insert("cove", kept_by("ann"))
  var after = copy before, tx = saved_state.fake_tx(user_id, Moment.epoch(), role)
  make_edit(edit after)
  saved_state.run_rules(before, after, edit tx)
  tx.broken_rule is none  // It's an Error, whose text() is the rule's message, or else its name.
}

test "nobody can set someone else's name" {
  expect is_allowed("ann", current => current.names.put("ann", "Ann"))
  expect not is_allowed("bo", current => current.names.put("ann", "Ann"))
}

fn kept_by(keeper_id: Str) -> Private<Shore> {
  Private("cove", Shore {
    keeper_id,
    name: "Cove",
    code: "",
    board: Board { design: little_cove() },
  })
}

test "a shore has one keeper, who makes and deletes it" {
  keeper = Role.keeper.rank()
  expect is_allowed("bo", keeper, current => current.shores.put("bay", kept_by("bo")))
  expect not is_allowed("bo", current => current.shores.put("bay", kept_by("bo")))
  expect not is_allowed("bo", keeper, current => current.shores.put("bay", kept_by("ann")))
  expect not is_allowed("bo", keeper, current => current.shores.put("cove", kept_by("bo")))
  expect is_allowed("ann", current => current.shores.remove("cove"))
  expect not is_allowed("bo", keeper, current => current.shores.remove("cove"))
}

// Kim keeps this shore. Ann tends the first stretch and Bo the second, and each has a rock out. Cy
// is watching.
fn busy_shore() -> Shore {
  Shore {
    keeper_id: "kim",
    name: "Cove",
    code: "BBB",
    board: Board { design: little_cove(), rocks: [1, 5] },
    players: ["ann", "bo", "cy"],
    stretches: Map.of([("ann", 0), ("bo", 1)], ((id, stretch)) => (Text(id), stretch)),
  }
}

// Returns those whom the rules let make this edit to a shore. Mal is a stranger.
fn who_may(start: Shore = busy_shore(), make_edit: fn(edit Shore)) -> List<Text> {
  var before = State {}, edited = copy start
  before.add("cove", start)
  make_edit(edit edited)
  var after = copy before
  after.save("cove", edited)
  everyone: List<Text> = ["kim", "ann", "bo", "cy", "mal"]
  everyone.filter(user_id => {
    var tx = saved_state.fake_tx(user_id, Moment.epoch(), Role.admin.rank())
    saved_state.run_rules(before, after, edit tx)
    tx.broken_rule is none
  })
}

test "people take their own places, and only the keeper can take one away" {
  expect who_may(cove => cove.players.push("mal")) == ["mal"]
  expect who_may(cove => cove.remove_player("cy")) == ["kim", "cy"]
  expect who_may(cove => cove.free_stretch_of("bo")) == ["kim", "bo"]

  var with_room = busy_shore()
  with_room.free_stretch_of("bo")
  expect who_may(with_room, cove => { cove.stretches["cy"] = 1 }) == ["cy"]
}

test "only a shore's players and its keeper tend its stretches" {
  var with_room = busy_shore()
  with_room.free_stretch_of("bo")
  expect who_may(with_room, cove => { cove.stretches["kim"] = 1 }) == ["kim"]
  expect who_may(with_room, cove => { cove.stretches["mal"] = 1 }).is_empty()
  expect who_may(cove => cove.players.retain(id => id != "bo")).is_empty()
}

fn with_players(count: Int) -> Shore {
  var cove = busy_shore()
  for number in cove.players.size..count { cove.players.push("child{number}") }

  cove
}

test "a shore has at most 40 players" {
  expect who_may(with_players(39), cove => cove.players.push("mal")) == ["mal"]
  expect who_may(with_players(40), cove => cove.players.push("mal")).is_empty()
}

test "nobody is on a shore twice" {
  again = each("cy", "kim")
  expect who_may(cove => cove.players.push(again)).is_empty()
}

fn set_rocks(edit cove: Shore, rocks: List<Int>) { cove.board = Board { ..cove.board, rocks } }

test "players move rocks only within their own stretch" {
  expect who_may(cove => set_rocks(edit cove, [1, 3, 5])) == ["ann"]
  expect who_may(cove => set_rocks(edit cove, [1, 5, 5])) == ["bo"]
  expect who_may(cove => set_rocks(edit cove, [1])) == ["bo"]
  expect who_may(cove => set_rocks(edit cove, [4, 5])).is_empty()
}

test "only the keeper can put every rock back" {
  expect who_may(cove => set_rocks(edit cove, [])) == ["kim"]
}

test "only its keeper changes how a shore is set up" {
  expect who_may(cove => { cove.name = "Mine" }) == ["kim"]
  expect who_may(cove => { cove.code = "CCC" }) == ["kim"]
  expect who_may(cove => { cove.board.design.rocks_each = 20 }) == ["kim"]
}

test "nobody builds while a shore is paused, and only its keeper ends the pause" {
  paused = Shore { ..busy_shore(), is_paused: true }
  expect who_may(paused, cove => set_rocks(edit cove, [1, 3, 5])).is_empty()
  expect who_may(paused, cove => set_rocks(edit cove, [])) == ["kim"]
  expect who_may(paused, cove => { cove.is_paused = false }) == ["kim"]
}
