// A shore as it's saved.
import ../share/board { Board }
import ../share/design { Design, ShoreName }
import ../share/diary { Entry }
import ../share/numbering
import ./names

pub const max_players = 40

pub data Shore {
  keeper_id: Text,
  name: ShoreName,
  code: Text,
  board: Board,
  is_paused: Bool = false,
  players: List<Text> = [],           // Those who have no stretch are watching.
  stretches: Map<Text, Int> = Map(),  // by the id of whoever tends it
  diary: List<Entry> = [],
  names: Map<Text, Text> = Map(),  // by id: what the keeper and each player go by here
} where are_separate(stretches, board.design.stretch_count)

// Each stretch that's tended exists, and has just one player.
fn are_separate(stretches: Map<Text, Int>, count: Int) -> Bool {
  stretches.all((id, stretch) => {
    0 <= stretch < count and stretches.all((other_id, other) => other_id == id or other != stretch)
  })
}

pub fn Shore.admits(self, user_id: Str) -> Bool { @keeper_id == user_id or @players.has(user_id) }

pub fn Shore.admits_its_tenders(self) -> Bool {
  @stretches.all((id, _) => id == @keeper_id or @players.has(id))
}

pub fn Shore.lists_everyone_once(self) -> Bool {
  claim result == (not @players.has(@keeper_id) and @players.all_distinct(id => id))

  for at, id in @players {
    if id == @keeper_id or @players[..at].has(id) { return false }
  }

  true
}

pub fn Shore.names_just_its_people(self) -> Bool {
  @names.has(@keeper_id)
    and @players.all(id => @names.has(id))
    and @names.all((id, _) => @admits(id))
}

// Whether everyone who is on both goes by the name that they had on the earlier one.
pub fn Shore.keeps_names_from(self, earlier: Shore) -> Bool {
  earlier.names.all(
    (id, name) => @names.get(id) == name or not (earlier.admits(id) and @admits(id))
  )
}

// What the others there know someone as, with any number.
pub fn Shore.name_on_shore(self, user_id: Str) -> Text {
  @names.get(user_id) else panic("everyone on a shore has a name there")
}

pub fn Shore.add_name(edit self, user_id: Str, account_name: Str) {
  claim @names.has(user_id)
  claim every id: Text { id == user_id or @names.get(id) == (old @names).get(id) }
  claim if names.all_differ(old @names) { names.all_differ(@names) }

  @names[user_id] = numbering.for_person(account_name, @names)
}

pub fn Shore.tender_of(self, stretch: Int) -> Text? {
  for id, tended in @stretches {
    if tended == stretch { return id }
  }

  none
}

// Their rocks stay where they are, for whoever tends the stretch next.
pub fn Shore.free_stretch_of(edit self, user_id: Str) {
  claim not @stretches.has(user_id)
  claim every id: Text {
    id == user_id or @stretches.get(id) == (old @stretches).get(id)
  }

  @stretches.retain((id, _) => id != user_id)
}

pub fn Shore.add_player(edit self, user_id: Str, account_name: Str) {
  require not @admits(user_id)
  claim identical(@players, (old @players) + [Text(user_id)])
  claim every id, stretch in @stretches { (old @stretches).get(id) == stretch }
  claim if (old self).lists_everyone_once() { @lists_everyone_once() }
  claim if (old self).admits_its_tenders() { @admits_its_tenders() }
  claim if (old self).names_just_its_people() { @names_just_its_people() }
  claim if names.all_differ(old @names) { names.all_differ(@names) }
  claim @keeps_names_from(old self)

  @players.push(user_id)
  @add_name(user_id, account_name)
}

pub fn Shore.remove_player(edit self, user_id: Str) {
  claim not @stretches.has(user_id)
  claim every id: Text {
    id == user_id or @stretches.get(id) == (old @stretches).get(id)
  }

  claim every id: Text {
    @players.has(id) == (id != user_id and (old @players).has(id))
  }

  claim if (old self).lists_everyone_once() { @lists_everyone_once() }
  claim if (old self).admits_its_tenders() { @admits_its_tenders() }
  claim if (old self).names_just_its_people() { @names_just_its_people() }
  claim if names.all_differ(old @names) { names.all_differ(@names) }
  claim @keeps_names_from(old self)

  @free_stretch_of(user_id)
  @players.retain(id => id != user_id)
  if user_id != @keeper_id { @names.retain((id, _) => id != user_id) }
}

// Anyone whose stretch is no longer there is left watching.
pub fn Shore.redesign(edit self, design: Design) {
  claim every id, stretch in @stretches { (old @stretches).get(id) == stretch }
  claim @keeps_names_from(old self)
  claim identical(@board.design, design)
  claim if (old self).lists_everyone_once() { @lists_everyone_once() }
  claim if (old self).admits_its_tenders() { @admits_its_tenders() }

  if not @board.survives(design) { @diary.clear() }
  @stretches.retain((_, stretch) => stretch < design.stretch_count)
  @board = @board.redesigned(design)
}
