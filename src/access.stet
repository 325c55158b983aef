// Who may see and do what. Queries and mutations get their rows from these functions, and don't
// test the user themselves.
import calls
import server/members { Members }
import server/private_rows { Private }
import ./codes
import ./roles { Role }
import ./shore { Shore }
import ./state { State }

pub fn may_make_shores(rank: Int) -> Bool { rank >= Role.keeper.rank() }

pub fn check_may_make_shores(rank: Int) {
  if not may_make_shores(rank) { fail calls.forbidden("Only a keeper can make a shore.") }
}

pub fn is_admin(rank: Int) -> Bool { rank >= Role.admin.rank() }

fn is_enabled(accounts: Members, user_id: Str) -> Bool {
  accounts.get(user_id) is some(member) and not member.disabled
}

pub fn is_enabled_admin(accounts: Members, user_id: Str) -> Bool {
  accounts.get(user_id) is some(member) and is_admin(member.role) and not member.disabled
}

pub fn is_keeper(saved: Shore, user_id: Str) -> Bool { saved.keeper_id == user_id }

pub fn open(stored: Private<Shore>, user_id: Str) -> Shore? {
  claim if result is some(opened) { opened.keeper_id == user_id or opened.players.has(user_id) }
  claim stored.read(private_rows.read_as(stored.owner)) is some(inside)
    and if inside.keeper_id == user_id or inside.players.has(user_id) {
      identical(result, some(inside))
    } else {
      result is none
    }

  saved = try stored.read(private_rows.read_as(stored.owner))
  if saved.admits(user_id) { saved } else { none }
}

// For claims: the shore that's saved under this id, if this user is on it.
pub spec fn shore_for(db: State, user_id: Str, id: Str) -> Shore? {
  open(try db.shores.row(id), user_id)
}

// The shores that someone keeps or has joined, by id, starting with the newest.
pub fn visible_shores(db: State, user_id: Str) -> Map<Text, Shore> {
  claim every id, saved in result { identical(shore_for(db, user_id, id), some(saved)) }

  var found = Map<Text, Shore>()
  for row in db.shores.all_with_key(it => it.person, user_id).reversed() {
    if open(row.value(), user_id) is some(saved) { found[row.key()] = saved }
  }

  found
}

// A stranger gets the same answer whether or not the shore exists.
pub fn visible_shore(db: State, user_id: Str, id: Str) -> Shore {
  if db.shores.get(id) is some(stored) and open(stored, user_id) is some(saved) { return saved }
  fail calls.not_found("That shore is gone, or you aren't one of its players.")
}

pub fn kept_shore(db: State, user_id: Str, id: Str) -> Shore {
  saved = visible_shore(db, user_id, id)
  if not is_keeper(saved, user_id) {
    fail calls.forbidden("Only this shore's keeper can do that.")
  }

  saved
}

// A shore that someone joined, and so can leave.
pub fn joined_shore(db: State, user_id: Str, id: Str) -> Shore {
  saved = visible_shore(db, user_id, id)
  if is_keeper(saved, user_id) {
    fail calls.forbidden("A keeper can't leave their own shore.")
  }

  saved
}

// Knowing the code is what lets someone in, unless the shore's keeper is disabled. This gives the
// shore's id too.
pub fn shore_with_code(db: State, accounts: Members, code: Str) -> (Text, Shore) {
  claim if succeeds { codes.index_key(result.1.code) == codes.index_key(code) }

  refusal = calls.invalid("No shore has that code. Check it with your keeper.", field: "code")
  (id, stored) = db.shores.find(it => it.code, codes.index_key(code)) else fail refusal
  saved = stored.read(private_rows.read_as(stored.owner)) else never
  if not is_enabled(accounts, saved.keeper_id) { fail refusal }
  (id, saved)
}

pub fn own_stretch(saved: Shore, user_id: Str) -> Int {
  saved.stretches.get(user_id)
    else fail calls.forbidden("You need a stretch of your own to move rocks.")
}
