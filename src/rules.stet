// The rules that every change to the State has to keep. A change that breaks one saves nothing, and
// each `proved require` shows that no mutation can.
part of state

pub State is saved_state.Stored {
  keeps_members = true
  keeps_jobs = true
  staff_role = Role.admin.rank()  // The lowest rank for an export that takes `Staff`.

  // This runs after every change, whichever mutation, job or sign-up made it.
  fn rules(before: State, after: State, edit tx: saved_state.Tx) {
    // A new table won't compile until it's listed here. Give it a rule below.
    State { names, password_codes, shores: _ } = after

    only_own_name_is_set = tx.keeps_rule(
      "nobody can set someone else's name",
      names.all_changes(before.names, (member_id, _, _) => member_id == tx.user_id),
    )
    proved require only_own_name_is_set

    // A code that has no row counts as an old one, so losing its row would let it work.
    codes_need_their_admin = tx.keeps_rule(
      "a password code names its maker, and is used only while they're an enabled admin",
      password_codes.all_changes(before.password_codes, (_, old_row, new_row) => {
        if new_row is some(made) {
          return made.maker_id == tx.user_id and tx.role >= Role.admin.rank()
        }

        old_row is some(used)
          and tx.members.get(used.maker_id) is some(maker)
          and maker.role >= Role.admin.rank()
          and not maker.disabled
      }),
    )
    proved require codes_need_their_admin

    // The rules about shores. Stet only proves those of the mutations while this function has a
    // `proved require` of its own.
    rules_for_keepers(before, after, edit tx)
    rules_for_players(before, after, edit tx)
    rules_for_rocks(before, after, edit tx)
  }

  // These run after every change too, and on every saved shore when a release first starts.
  fn invariants(before: State, after: State, edit checks: saved_state.Checks) {
    tenders_are_on_the_shore = checks.keeps_rule(
      "only a shore's players and its keeper tend its stretches",
      stays_true(before, after, saved => saved.admits_its_tenders()),
    )
    proved require tenders_are_on_the_shore

    players_are_within_limit = checks.keeps_rule(
      "a shore has at most 40 players",
      stays_true(before, after, saved => saved.players.size <= 40),
    )
    proved require players_are_within_limit

    nobody_is_listed_twice = checks.keeps_rule(
      "nobody is on a shore twice",
      stays_true(before, after, saved => saved.lists_everyone_once()),
    )
    proved require nobody_is_listed_twice

    names_differ = checks.keeps_rule(
      "no two people on a shore go by the same name",
      stays_true(before, after, saved => are_distinct(saved.names)),
    )
    proved require names_differ

    // The search takes longer than a move does, so it's only made when a shore's design is new.
    wishes_are_possible = checks.keeps_rule(
      "some placing of rocks grants each wish",
      after.shores.all_changes(before.shores, (_, old_row, new_row) => {
        now = peek(new_row) else return true
        (peek(old_row) is some(was) and was.board.design == now.board.design)
          or most_homes.first_impossible(now.board.design) is none
      }),
    )
    proved require wishes_are_possible
  }
}

// ## Making, setting up and deleting a shore

fn rules_for_keepers(before: State, after: State, edit tx: saved_state.Tx) {
  keeper_makes_and_deletes = tx.keeps_rule(
    "a shore has one keeper, who makes and deletes it",
    after.shores.all_changes(before.shores, (_, old_row, new_row) => {
      match (peek(old_row), peek(new_row)) {
        (none, some(made)) => made.keeper_id == tx.user_id and tx.role >= Role.keeper.rank()
        (some(deleted), none) => deleted.keeper_id == tx.user_id
        (was, now) => was?.keeper_id == now?.keeper_id
      }
    }),
  )
  proved require keeper_makes_and_deletes

  new_shores_are_bare = tx.keeps_rule(
    "a new shore has no players, rocks or diary",
    after.shores.all_changes(before.shores, (_, old_row, new_row) => {
      (none, some(made)) = (peek(old_row), peek(new_row)) else return true
      made.players.is_empty()
        and made.stretches.is_empty()
        and made.board.rocks.is_empty()
        and made.diary.is_empty()
    }),
  )
  proved require new_shores_are_bare

  only_keeper_sets_up = tx.keeps_rule(
    "only its keeper changes how a shore is set up",
    all_edits(
      before,
      after,
      (was, now) => was.keeper_id == tx.user_id or is_set_up_alike(was, now),
    ),
  )
  proved require only_keeper_sets_up
}

fn is_set_up_alike(was: Shore, now: Shore) -> Bool {
  was.name == now.name
    and was.code == now.code
    and was.is_paused == now.is_paused
    and was.board.design == now.board.design
}

// ## Who is on a shore, and under what name

fn rules_for_players(before: State, after: State, edit tx: saved_state.Tx) {
  people_place_themselves = tx.keeps_rule(
    "people take their own places, and only the keeper can take one away",
    all_edits(before, after, (was, now) => {
      adds_nobody_else(was, now, tx.user_id)
        and (was.keeper_id == tx.user_id or adds_nobody_else(now, was, tx.user_id))
    }),
  )
  proved require people_place_themselves

  // This isn't an invariant, since an old shore only gets its names once the store is open.
  // That each old shore does get them is only tested.
  just_its_people_are_named = tx.keeps_rule(
    "a shore has a name for everyone on it, and for nobody else",
    stays_true(before, after, saved => saved.names_just_its_people()),
  )
  proved require just_its_people_are_named

  names_stay_the_same = tx.keeps_rule(
    "people keep their names for as long as they're on a shore",
    all_edits(before, after, (was, now) => now.keeps_names_from(was)),
  )
  proved require names_stay_the_same
}

// Whether everyone but this user who has a place in `second` has the same place in `first`.
fn adds_nobody_else(first: Shore, second: Shore, user_id: Str) -> Bool {
  second.players.all(id => id == user_id or first.players.has(id))
    and second.stretches.all((id, stretch) => id == user_id or first.stretches.get(id) == stretch)
}

// ## Rocks and the diary

fn rules_for_rocks(before: State, after: State, edit tx: saved_state.Tx) {
  only_own_rocks_move = tx.keeps_rule(
    "players move rocks only within their own stretch",
    all_edits(before, after, (was, now) => {
      is_cleared_by_keeper(was, now, tx.user_id) or moves_only_own_rocks(was, now, tx.user_id)
    }),
  )
  proved require only_own_rocks_move

  pause_stops_building = tx.keeps_rule(
    "nobody builds while a shore is paused",
    all_edits(before, after, (was, now) => {
      not was.is_paused
        or was.board.rocks == now.board.rocks
        or is_cleared_by_keeper(was, now, tx.user_id)
    }),
  )
  proved require pause_stops_building

  diary_records_each_move = tx.keeps_rule(
    "the diary records each move, and is only emptied when the keeper clears the shore",
    all_edits(before, after, (was, now) => {
      (was.diary == now.diary and was.board.rocks == now.board.rocks)
        or (now.diary.is_empty() and is_cleared_by_keeper(was, now, tx.user_id))
        or records_one_move(was, now, tx.user_id, tx.now)
    }),
  )
  proved require diary_records_each_move
}

fn is_cleared_by_keeper(was: Shore, now: Shore, user_id: Str) -> Bool {
  was.keeper_id == user_id and now.board.rocks.is_empty()
}

fn moves_only_own_rocks(was: Shore, now: Shore, user_id: Str) -> Bool {
  was.board.rocks.all(spot => is_own_or_unchanged(was, now, user_id, spot))
    and now.board.rocks.all(spot => is_own_or_unchanged(was, now, user_id, spot))
}

fn is_own_or_unchanged(was: Shore, now: Shore, user_id: Str, spot: Int) -> Bool {
  was.board.pile(spot) == now.board.pile(spot)
    or (was.stretches.get(user_id) is some(own) and was.board.design.stretch_of(spot) == own)
}

// Whether the diary has one new entry, which is true, followed by the latest 19 that it had.
fn records_one_move(was: Shore, now: Shore, user_id: Str, at: Moment) -> Bool {
  entry = now.diary.first() else return false
  was.names.get(user_id) == entry.player
    and entry.at == at
    and now.board.differs_by(was.board, entry.move)
    and now.diary[1..] == was.diary[..min(was.diary.size, 19)]
}

// ## Finding the shores that a change has touched

// Tests each shore that a change has edited, as it was and as it is now.
fn all_edits(before: State, after: State, is_allowed: fn(Shore, Shore) -> Bool) -> Bool {
  after.shores.all_changes(before.shores, (_, old_row, new_row) => {
    (some(was), some(now)) = (peek(old_row), peek(new_row)) else return true
    is_allowed(was, now)
  })
}

// Whether something is true of each new shore, and still true of each edited one that it was true
// of. At a start every shore counts as new, so it's always true of them all.
fn stays_true(before: State, after: State, is_true: fn(Shore) -> Bool) -> Bool {
  after.shores.all_changes(before.shores, (_, old_row, new_row) => {
    now = peek(new_row) else return true
    is_true(now) or (peek(old_row) is some(was) and not is_true(was))
  })
}

// The rules have to see every row. This stays private, so that no query can use it.
fn peek(row: Private<Shore>?) -> Shore? {
  stored = try row
  stored.read(private_rows.read_as(stored.owner))
}
