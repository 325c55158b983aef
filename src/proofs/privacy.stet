// Proves that a shore's secrets make no difference to what other people are sent. It doesn't use
// access.stet, or a mistake there would change the rules too.
//
// Each claim looks at one reply, so they'd miss a call that copied a secret to where a later reply
// shows it. None covers how long a reply takes, or a call that panics. scenes/privacy.tests tests
// whole scenes, and every route.
import calls { CallError }
import error
import server/backend { Tx, User }
import ../state { State, UserName }
import ./requests { Answer, Request, saved_shore, serve }

// A refusal can give a secret away too, so it's kept and compared.
fn reply_to(user: User, db: State, tx: Tx, id: Text, request: Request) -> Answer {
  var own_db = copy db, own_tx = copy tx

  // allow(lost-edit): only the reply is wanted.
  serve(user, edit own_db, edit own_tx, id, request) catch failure {
    match failure {
      CallError(refusal) => :refused(refusal)
      error.Error(cause) => :failed(cause)
    }
  }
}

fn is_on(db: State, id: Str, user_id: Str) -> Bool {
  saved_shore(db, id) is some(saved) and (saved.keeper_id == user_id or saved.players.has(user_id))
}

// Someone who isn't on a shore gets just the reply that they would if it didn't exist.
pub fn outsider_sees_no_shore(
  user: User,
  edit db: State,
  tx: Tx,
  id: Text,
  request: Request,
) -> ProofOnly<Bool> fails nothing {
  claim result

  if tx.user_id != user.id or is_on(db, id, user.id) { return proof_only(true) }

  before = reply_to(user, db, tx, id, request)
  db.shores.remove(id)
  after = reply_to(user, db, tx, id, request)
  proof_only(identical(before, after))
}

// Nor does a shore make any difference to a reply about another.
pub fn shore_changes_no_other_reply(
  user: User,
  edit db: State,
  tx: Tx,
  id: Text,
  request: Request,
  other_id: Str,
) -> ProofOnly<Bool> fails nothing {
  claim result

  if id == other_id { return proof_only(true) }

  before = reply_to(user, db, tx, id, request)
  db.shores.remove(other_id)
  after = reply_to(user, db, tx, id, request)
  proof_only(identical(before, after))
}

// Giving a shore another code changes no reply to anyone but its keeper.
pub fn code_changes_no_reply(
  user: User,
  edit db: State,
  tx: Tx,
  id: Text,
  request: Request,
  other_code: Text,
) -> ProofOnly<Bool> fails nothing {
  claim result

  var saved = saved_shore(db, id) else return proof_only(true)
  if tx.user_id != user.id or saved.keeper_id == user.id { return proof_only(true) }

  before = reply_to(user, db, tx, id, request)
  saved.code = other_code
  db.save(id, saved)
  after = reply_to(user, db, tx, id, request)

  // The search is too long unless it takes the requests that a player may make one at a time.
  prove if request is :look { identical(before, after) }
  prove if request is :leave { identical(before, after) }
  prove if request is :take_stretch(_) { identical(before, after) }
  prove if request is :give_up_stretch { identical(before, after) }
  prove if request is :move_rock(_) { identical(before, after) }
  proof_only(identical(before, after))
}

// The name on a child's account changes no reply about a shore, unless they and the caller are both
// on it. Joining copies that name to the shore, and the diary keeps the names of those who've left.
pub fn name_changes_no_reply(
  user: User,
  edit db: State,
  tx: Tx,
  id: Text,
  request: Request,
  child_id: Str,
  other_name: UserName,
) -> ProofOnly<Bool> fails nothing {
  claim result

  are_both_on_it = is_on(db, id, user.id) and is_on(db, id, child_id)
  if tx.user_id != user.id or are_both_on_it { return proof_only(true) }

  before = reply_to(user, db, tx, id, request)
  db.names.put(child_id, other_name)
  after = reply_to(user, db, tx, id, request)
  proof_only(identical(before, after))
}
