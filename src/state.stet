// What the server saves, and the rules that it follows. Rows are held in memory, and each change is
// synced to a log on disk before the reply is sent.
import server/members
import server/private_rows { Private }
import server/saved_state
import server/store
import ../share/most_homes
import ./codes
import ./names { are_distinct }
import ./roles { Role }
import ./shore { Shore }

// A form shows the message that follows each `where`.
pub type UserName = Text
  where not it.is_blank() and it.char_count() <= 100, "Enter a name of up to 100 characters."

pub data ShoreIndexes { person: store.Index<Text>, code: store.Index<[u8; 32]> }

pub ShoreIndexes is store.Indexes<Text, Private<Shore>> {
  fn add_keys(edit self, _id: Text, stored: Private<Shore>) {
    claim every key: [u8; 32] {
      @code.has(key)
        == ((old @code).has(key) or key == codes.index_key(stored.read_for_index(@person).code))
    }

    saved = stored.read_for_index(@person)
    @code.add_unique(codes.index_key(saved.code))
    @person.add(saved.keeper_id)
    for player_id in saved.players { @person.add(player_id) }
  }
}

pub data PasswordCode { maker_id: Text, hash: [u8; 32] }
pub data PasswordCodeIndexes { hash: store.Index<[u8; 32]> }

pub PasswordCodeIndexes is store.Indexes<Text, PasswordCode> {
  fn add_keys(edit self, _id: Text, made: PasswordCode) { @hash.add_unique(made.hash) }
}

pub type State {
  // By user id. Show these to others, and not usernames.
  pub names: store.Table<Text, UserName> = store.Table(),

  // By id. A row's owner is its id too, since several people share it.
  pub shores: store.Table<Text, Private<Shore>, store.InMemory, ShoreIndexes> = store.Table(),

  // By user id: the last code that was made for them, until it's used.
  pub password_codes: store.Table<Text, PasswordCode, store.InMemory, PasswordCodeIndexes> =
    store.Table(),
}

pub State is store.Tables

pub fn State.add(edit self, id: Str, take made: Shore) { @shores.insert(id, Private(id, made)) }

pub fn State.save(edit self, id: Str, take saved: Shore) { @shores.put(id, Private(id, saved)) }

pub const database = saved_state.Database<State>.new()

// People sign in with a username, and their session is in a cookie.
pub const store_options: saved_state.Options = saved_state.Options {
  members: members.Options {
    token_transport: :cookie,
    names: :words,
    // So that an admin who leaves can be removed by another.
    top_role: Role.admin.rank(),
  },
}

pub State is saved_state.Stored {
  keeps_members = true
  keeps_jobs = true
  staff_role = Role.admin.rank()  // The lowest rank for an export that takes `Staff`.

  // This runs after every change, whichever mutation, job or sign-up made it. If a rule is broken,
  // nothing is saved. Each `proved require` shows that no mutation can break its rule.
  fn rules(before: State, after: State, edit tx: saved_state.Tx) {
    // A new table won't compile until it's listed here. Give it a rule, or write `name: _`.
    State { names, shores, password_codes } = after

    only_own_name = names.all_changes(before.names, (member_id, _, _) => member_id == tx.user_id)
    kept_names = tx.keeps_rule("nobody can set someone else's name", only_own_name)
    proved require kept_names

    // A code that has no row counts as an old one, so losing its row would let it work.
    needs_its_admin = password_codes.all_changes(before.password_codes, (_, old_row, new_row) => {
      if new_row is some(made) {
        return made.maker_id == tx.user_id and tx.role >= Role.admin.rank()
      }

      old_row is some(used)
        and tx.members.get(used.maker_id) is some(maker)
        and maker.role >= Role.admin.rank()
        and not maker.disabled
    })

    kept_codes = tx.keeps_rule(
      "a password code names its maker, and is used only while they're an enabled admin",
      needs_its_admin,
    )
    proved require kept_codes

    is_by_keeper = shores.all_changes(before.shores, (_, old_row, new_row) => {
      match (peek(old_row), peek(new_row)) {
        (none, some(made)) => made.keeper_id == tx.user_id and tx.role >= Role.keeper.rank()
        (some(deleted), none) => deleted.keeper_id == tx.user_id
        (was, now) => was?.keeper_id == now?.keeper_id
      }
    })

    kept_keepers = tx.keeps_rule("a shore has one keeper, who makes and deletes it", is_by_keeper)
    proved require kept_keepers

    starts_bare = shores.all_changes(before.shores, (_, old_row, new_row) => {
      (none, some(made)) = (peek(old_row), peek(new_row)) else return true
      made.players.is_empty()
        and made.stretches.is_empty()
        and made.board.rocks.is_empty()
        and made.diary.is_empty()
    })

    kept_start = tx.keeps_rule("a new shore has no players, rocks or diary", starts_bare)
    proved require kept_start

    kept_settings = tx.keeps_rule(
      "only its keeper changes how a shore is set up",
      all_edits(
        before,
        after,
        (was, now) => was.keeper_id == tx.user_id or is_set_up_alike(was, now),
      ),
    )
    proved require kept_settings

    kept_places = tx.keeps_rule(
      "people take their own places, and only the keeper can take one away",
      all_edits(before, after, (was, now) => {
        adds_nobody_else(was, now, tx.user_id)
          and (was.keeper_id == tx.user_id or adds_nobody_else(now, was, tx.user_id))
      }),
    )
    proved require kept_places

    // This isn't an invariant, since an old shore only gets its names once the store is open.
    kept_roll = tx.keeps_rule(
      "a shore has a name for everyone on it, and for nobody else",
      stays_true(before, after, saved => saved.names_just_its_people()),
    )
    proved require kept_roll

    kept_numbers = tx.keeps_rule(
      "people keep their names for as long as they're on a shore",
      all_edits(before, after, (was, now) => now.keeps_names_from(was)),
    )
    proved require kept_numbers

    kept_rocks = tx.keeps_rule(
      "players move rocks only within their own stretch",
      all_edits(before, after, (was, now) => {
        is_cleared_by_keeper(was, now, tx.user_id) or moves_only_own_rocks(was, now, tx.user_id)
      }),
    )
    proved require kept_rocks

    kept_pause = tx.keeps_rule(
      "nobody builds while a shore is paused",
      all_edits(before, after, (was, now) => {
        not was.is_paused
          or was.board.rocks == now.board.rocks
          or is_cleared_by_keeper(was, now, tx.user_id)
      }),
    )
    proved require kept_pause

    kept_diary = tx.keeps_rule(
      "the diary records each move, and is only emptied when the keeper clears the shore",
      all_edits(before, after, (was, now) => {
        (was.diary == now.diary and was.board.rocks == now.board.rocks)
          or (now.diary.is_empty() and is_cleared_by_keeper(was, now, tx.user_id))
          or records_one_move(was, now, tx.user_id, tx.now)
      }),
    )
    proved require kept_diary
  }

  // These run after every change too, and on every saved shore when a release first starts.
  fn invariants(before: State, after: State, edit checks: saved_state.Checks) {
    kept_tenders = checks.keeps_rule(
      "only a shore's players and its keeper tend its stretches",
      stays_true(before, after, saved => saved.admits_its_tenders()),
    )
    proved require kept_tenders

    kept_size = checks.keeps_rule(
      "a shore has at most 40 players",
      stays_true(before, after, saved => saved.players.size <= 40),
    )
    proved require kept_size

    kept_list = checks.keeps_rule(
      "nobody is on a shore twice",
      stays_true(before, after, saved => saved.lists_everyone_once()),
    )
    proved require kept_list

    kept_apart = checks.keeps_rule(
      "no two people on a shore go by the same name",
      stays_true(before, after, saved => are_distinct(saved.names)),
    )
    proved require kept_apart

    // The search takes longer than a move does, so it's only made when a shore's design is new.
    are_possible = after.shores.all_changes(before.shores, (_, old_row, new_row) => {
      now = peek(new_row) else return true
      (peek(old_row) is some(was) and was.board.design == now.board.design)
        or most_homes.first_impossible(now.board.design) is none
    })

    kept_wishes = checks.keeps_rule("some placing of rocks grants each wish", are_possible)
    proved require kept_wishes
  }
}

fn is_cleared_by_keeper(was: Shore, now: Shore, user_id: Str) -> Bool {
  was.keeper_id == user_id and now.board.rocks.is_empty()
}

fn is_set_up_alike(was: Shore, now: Shore) -> Bool {
  was.name == now.name
    and was.code == now.code
    and was.is_paused == now.is_paused
    and was.board.design == now.board.design
}

fn moves_only_own_rocks(was: Shore, now: Shore, user_id: Str) -> Bool {
  was.board.rocks.all(spot => is_own_or_unchanged(was, now, user_id, spot))
    and now.board.rocks.all(spot => is_own_or_unchanged(was, now, user_id, spot))
}

fn is_own_or_unchanged(was: Shore, now: Shore, user_id: Str, spot: Int) -> Bool {
  was.board.pile(spot) == now.board.pile(spot)
    or (was.stretches.get(user_id) is some(own) and was.board.design.stretch_of(spot) == own)
}

// Whether the diary has one new entry, which is true, followed by the latest 19 that it had.
fn records_one_move(was: Shore, now: Shore, user_id: Str, at: Moment) -> Bool {
  entry = now.diary.first() else return false
  was.names.get(user_id) == entry.player
    and entry.at == at
    and now.board.differs_by(was.board, entry.move)
    and now.diary[1..] == was.diary[..min(was.diary.size, 19)]
}

// Whether everyone but this user who has a place in `second` has the same place in `first`.
fn adds_nobody_else(first: Shore, second: Shore, user_id: Str) -> Bool {
  second.players.all(id => id == user_id or first.players.has(id))
    and second.stretches.all((id, stretch) => id == user_id or first.stretches.get(id) == stretch)
}

// Tests each shore that a change has edited, as it was and as it is now.
fn all_edits(before: State, after: State, is_allowed: fn(Shore, Shore) -> Bool) -> Bool {
  after.shores.all_changes(before.shores, (_, old_row, new_row) => {
    (some(was), some(now)) = (peek(old_row), peek(new_row)) else return true
    is_allowed(was, now)
  })
}

// Whether something is true of each new shore, and still true of each edited one that it was true
// of. At a start every shore counts as new, so it's always true of them all.
fn stays_true(before: State, after: State, is_true: fn(Shore) -> Bool) -> Bool {
  after.shores.all_changes(before.shores, (_, old_row, new_row) => {
    now = peek(new_row) else return true
    is_true(now) or (peek(old_row) is some(was) and not is_true(was))
  })
}

// The rules have to see every row. This stays private, so that no query can use it.
fn peek(row: Private<Shore>?) -> Shore? {
  stored = try row
  stored.read(private_rows.read_as(stored.owner))
}
