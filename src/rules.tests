// These tests break each of State's rules and invariants on purpose. The mutations never do, so
// nothing else would notice if one were weakened or removed.
import ../share/board { Board, Move, little_cove, put_on, take_from }
import ../share/design { Need, Wish, WishedHomes }
import ../share/diary { Entry }

// Returns whether the rules let `user_id` make this edit, starting from a State in which Ann has
// one shore.
fn is_allowed(user_id: Str, role: Int = 0, make_edit: fn(edit State)) -> Bool {
  var before = State {}
  before.shores.insert("cove", kept_by("ann"))
  var after = copy before, tx = saved_state.fake_tx(user_id, Moment.epoch(), role)
  make_edit(edit after)
  saved_state.run_rules(before, after, edit tx)
  tx.broken_rule is none  // It's an Error, whose text() is the rule's message, or else its name.
}

test "nobody can set someone else's name" {
  expect is_allowed("ann", current => current.names.put("ann", "Ann"))
  expect not is_allowed("bo", current => current.names.put("ann", "Ann"))
}

test "a password code names its maker, and is used only while they're an enabled admin" {
  (admin, by_sue) = (Role.admin.rank(), PasswordCode { maker_id: "sue", hash: [0; 32] })
  expect is_allowed("sue", admin, current => current.password_codes.put("ann", by_sue))
  expect not is_allowed("bo", admin, current => current.password_codes.put("ann", by_sue))
  expect not is_allowed(
    "sue",
    Role.keeper.rank(),
    current => current.password_codes.put("ann", by_sue),
  )

  // Sue has no account here.
  var before = State {}, tx = saved_state.fake_tx("ann", Moment.epoch())
  before.password_codes.put("ann", by_sue)
  var after = copy before
  after.password_codes.remove("ann")
  saved_state.run_rules(before, after, edit tx)
  expect tx.broken_rule is not none
}

// Everyone goes by their id.
fn names_for(ids: [Str]) -> Map<Text, Text> { Map.of(ids, id => (Text(id), Text(id))) }

fn kept_by(keeper_id: Str) -> Private<Shore> {
  Private("cove", Shore {
    keeper_id,
    name: "Cove",
    code: "",
    board: Board { design: little_cove() },
    names: names_for([keeper_id]),
  })
}

test "a shore has one keeper, who makes and deletes it" {
  keeper = Role.keeper.rank()
  expect is_allowed("bo", keeper, current => current.shores.put("bay", kept_by("bo")))
  expect not is_allowed("bo", current => current.shores.put("bay", kept_by("bo")))
  expect not is_allowed("bo", keeper, current => current.shores.put("bay", kept_by("ann")))
  expect not is_allowed("bo", keeper, current => current.shores.put("cove", kept_by("bo")))
  expect is_allowed("ann", current => current.shores.remove("cove"))
  expect not is_allowed("bo", keeper, current => current.shores.remove("cove"))
}

fn may_make(make_edit: fn(edit Shore)) -> Bool {
  var made = Shore {
    keeper_id: "bo",
    name: "Bay",
    code: "CCC",
    board: Board { design: little_cove() },
    names: names_for(["bo"]),
  }

  make_edit(edit made)
  is_allowed("bo", Role.keeper.rank(), current => current.add("bay", made))
}

test "a new shore has no players, rocks or diary" {
  expect may_make(bay => { bay.name = "Gull Bay" })
  expect not may_make(bay => add_player(edit bay, "ann"))
  expect not may_make(bay => { bay.stretches["bo"] = 0 })
  expect not may_make(bay => set_rocks(edit bay, [1]))
  expect not may_make(bay => bay.diary.push(entry_for(put_on(1))))
}

// Kim keeps this shore. Ann tends the first stretch and Bo the second, and each has a rock out. Cy
// is watching.
fn busy_shore() -> Shore {
  Shore {
    keeper_id: "kim",
    name: "Cove",
    code: "BBB",
    board: Board { design: little_cove(), rocks: [1, 5] },
    players: ["ann", "bo", "cy"],
    stretches: Map.of([("ann", 0), ("bo", 1)], ((id, stretch)) => (Text(id), stretch)),
    diary: [entry_for(put_on(5)), entry_for(put_on(1))],
    names: names_for(["kim", "ann", "bo", "cy"]),
  }
}

fn entry_for(move: Move) -> Entry {
  Entry { id: "", at: Moment.epoch(), player: "Sam", move, gains: [0, 0] }
}

// In a new entry, this stands for the name of whoever is trying the edit.
const own_name = "me"

// Returns those whom the rules let make this edit to a shore. Mal is a stranger.
fn who_may(start: Shore = busy_shore(), make_edit: fn(edit Shore)) -> List<Text> {
  everyone: List<Text> = ["kim", "ann", "bo", "cy", "mal"]
  var before = State {}
  for user_id in everyone { before.names.put(user_id, "Sam") }
  before.add("cove", start)
  everyone.filter(user_id => {
    var after = copy before, edited = copy start
    make_edit(edit edited)
    for edit entry in edited.diary {
      if entry.player == own_name { entry.player = user_id }
    }

    after.save("cove", edited)
    var tx = saved_state.fake_tx(user_id, Moment.epoch(), Role.admin.rank())
    saved_state.run_rules(before, after, edit tx)
    tx.broken_rule is none
  })
}

fn add_player(edit cove: Shore, id: Str) {
  cove.players.push(id)
  cove.names[id] = id
}

test "people take their own places, and only the keeper can take one away" {
  expect who_may(cove => add_player(edit cove, "mal")) == ["mal"]
  expect who_may(cove => cove.remove_player("cy")) == ["kim", "cy"]
  expect who_may(cove => cove.free_stretch_of("bo")) == ["kim", "bo"]

  var with_room = busy_shore()
  with_room.free_stretch_of("bo")
  expect who_may(with_room, cove => { cove.stretches["cy"] = 1 }) == ["cy"]
}

test "only a shore's players and its keeper tend its stretches" {
  var with_room = busy_shore()
  with_room.free_stretch_of("bo")
  expect who_may(with_room, cove => { cove.stretches["kim"] = 1 }) == ["kim"]
  expect who_may(with_room, cove => { cove.stretches["mal"] = 1 }).is_empty()
  expect who_may(cove => {
    cove.players.retain(id => id != "bo")
    _ = cove.names.swap_remove("bo")
  }).is_empty()
}

fn with_players(count: Int) -> Shore {
  var cove = busy_shore()
  for number in cove.players.size..count { add_player(edit cove, "child{number}") }

  cove
}

test "a shore has at most 40 players" {
  expect who_may(with_players(39), cove => add_player(edit cove, "mal")) == ["mal"]
  expect who_may(with_players(40), cove => add_player(edit cove, "mal")).is_empty()
}

test "nobody is on a shore twice" {
  again = each("cy", "kim")
  expect who_may(cove => cove.players.push(again)).is_empty()
}

test "a shore has a name for everyone on it, and for nobody else" {
  expect not may_make(bay => bay.names.clear())
  expect who_may(cove => cove.players.push("mal")).is_empty()
  expect who_may(cove => cove.players.retain(id => id != "cy")).is_empty()
}

test "people keep their names for as long as they're on a shore" {
  expect who_may(cove => { cove.names["cy"] = "cy (2)" }).is_empty()
}

test "no two people on a shore go by the same name" {
  taken = each("ann", " ANN ", "Kim")
  expect who_may(cove => {
    cove.players.push("mal")
    cove.names["mal"] = taken
  }).is_empty()
}

fn set_rocks(edit cove: Shore, rocks: List<Int>) { cove.board = Board { ..cove.board, rocks } }

// Sets the rocks, and has the diary say that `move` did that.
fn record(edit cove: Shore, move: Move, rocks: List<Int>) {
  set_rocks(edit cove, rocks)
  cove.diary.insert(0, Entry { ..entry_for(move), player: own_name })
}

fn clear(edit cove: Shore) {
  set_rocks(edit cove, [])
  cove.diary.clear()
}

test "players move rocks only within their own stretch" {
  expect who_may(cove => record(edit cove, put_on(3), [1, 3, 5])) == ["ann"]
  expect who_may(cove => record(edit cove, put_on(5), [1, 5, 5])) == ["bo"]
  expect who_may(cove => record(edit cove, take_from(5), [1])) == ["bo"]
  across = Move { from: :spot(1), to: :spot(4) }
  expect who_may(cove => record(edit cove, across, [4, 5])).is_empty()
}

test "only the keeper can put every rock back" {
  expect who_may(cove => clear(edit cove)) == ["kim"]
}

test "nobody rewrites the diary, or empties it while its rocks are out" {
  expect who_may(cove => cove.diary.clear()).is_empty()
  expect who_may(cove => cove.diary.truncate(1)).is_empty()
  expect who_may(cove => cove.diary.reverse()).is_empty()
  expect who_may(cove => { cove.diary[1].player = "Cy" }).is_empty()
}

test "no rock moves without an entry, and there's no entry without its move" {
  expect who_may(cove => set_rocks(edit cove, [1, 3, 5])).is_empty()
  expect who_may(cove => set_rocks(edit cove, [])).is_empty()
  expect who_may(cove => record(edit cove, put_on(2), [1, 3, 5])).is_empty()
  expect who_may(cove => record(edit cove, put_on(3), [1, 3, 3, 5])).is_empty()
  for made_up in [put_on(3), put_on(99), Move { from: :bucket, to: :bucket }] {
    expect who_may(cove => record(edit cove, made_up, [1, 5])).is_empty()
  }
}

// Returns those who may put a rock in Ann's stretch, and then make this edit to the diary.
fn who_may_build_and(start: Shore = busy_shore(), tamper: fn(edit List<Entry>)) -> List<Text> {
  who_may(start, cove => {
    record(edit cove, put_on(3), [1, 3, 5])
    tamper(edit cove.diary)
  })
}

test "a move is recorded under its player's name and its time, and leaves the older entries alone" {
  other_name = each("bo", "Sam")  // Sam is the name on her account, but not on this shore.
  expect who_may_build_and(entries => { entries[0].player = other_name }).is_empty()
  expect who_may_build_and(entries => { entries[0].at = Moment.epoch() + 1s }).is_empty()
  expect who_may_build_and(entries => { entries[1].gains = [9, 9] }).is_empty()
  expect who_may_build_and(entries => { entries[1].granted = [0] }).is_empty()
  expect who_may_build_and(entries => entries.truncate(2)).is_empty()
}

test "a full diary drops just its oldest entry" {
  full = Shore { ..busy_shore(), diary: List.filled_by(20, i => entry_for(put_on(i % 8))) }
  expect who_may_build_and(full, entries => entries.truncate(20)) == ["ann"]
  for size in [19, 21] {
    expect who_may_build_and(full, entries => entries.truncate(size)).is_empty()
  }
}

test "only its keeper changes how a shore is set up" {
  expect who_may(cove => { cove.name = "Mine" }) == ["kim"]
  expect who_may(cove => { cove.code = "CCC" }) == ["kim"]
  expect who_may(cove => { cove.board.design.rocks_each = 20 }) == ["kim"]
  expect who_may(cove => cove.board.design.needs.push(Need { creature_id: 0, dry_hours: 0 }))
    == ["kim"]
  expect who_may(cove => wish_for_limpets(edit cove, 1)) == ["kim"]
}

// The first stretch has four spots, and they suit limpets as they are.
fn wish_for_limpets(edit cove: Shore, homes: WishedHomes) {
  cove.board.design.creatures[2].id = 2
  cove.board.design.wishes = [Wish { stretch: 0, creature_id: 2, homes }]
}

test "some placing of rocks grants each wish" {
  expect may_make(bay => wish_for_limpets(edit bay, 4))
  expect not may_make(bay => wish_for_limpets(edit bay, 5))
  expect who_may(cove => wish_for_limpets(edit cove, 5)).is_empty()

  var wishful = busy_shore()
  wish_for_limpets(edit wishful, 4)
  expect who_may(wishful, cove => { cove.board.design.wishes[0].homes = 3 }) == ["kim"]
  expect who_may(wishful, cove => { cove.board.design.creatures[2].dry_hours = 0 }).is_empty()
}

test "nobody builds while a shore is paused, and only its keeper ends the pause" {
  paused = Shore { ..busy_shore(), is_paused: true }
  expect who_may(paused, cove => record(edit cove, put_on(3), [1, 3, 5])).is_empty()
  expect who_may(paused, cove => clear(edit cove)) == ["kim"]
  expect who_may(paused, cove => { cove.is_paused = false }) == ["kim"]
}
