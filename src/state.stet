// What the server saves. Rows are held in memory, and each change is synced to a log on disk before
// the reply is sent. rules.stet has the rules that every change has to keep.
import server/members
import server/private_rows { Private }
import server/saved_state
import server/store
import ../share/most_homes
import ./codes
import ./names { are_distinct }
import ./roles { Role }
import ./shore { Shore }

part rules

// A form shows the message that follows each `where`.
pub type UserName = Text
  where not it.is_blank() and it.char_count() <= 100, "Enter a name of up to 100 characters."

pub data ShoreIndexes { person: store.Index<Text>, code: store.Index<[u8; 32]> }

pub ShoreIndexes is store.Indexes<Text, Private<Shore>> {
  fn add_keys(edit self, _id: Text, stored: Private<Shore>) {
    claim every key: [u8; 32] {
      @code.has(key)
        == ((old @code).has(key) or key == codes.index_key(stored.read_for_index(@person).code))
    }

    saved = stored.read_for_index(@person)
    @code.add_unique(codes.index_key(saved.code))
    @person.add(saved.keeper_id)
    for player_id in saved.players { @person.add(player_id) }
  }
}

pub data PasswordCode { maker_id: Text, hash: [u8; 32] }
pub data PasswordCodeIndexes { hash: store.Index<[u8; 32]> }

pub PasswordCodeIndexes is store.Indexes<Text, PasswordCode> {
  fn add_keys(edit self, _id: Text, made: PasswordCode) { @hash.add_unique(made.hash) }
}

pub type State {
  // By user id. Show these to others, and not usernames.
  pub names: store.Table<Text, UserName> = store.Table(),

  // By id. A row's owner is its id too, since several people share it.
  pub shores: store.Table<Text, Private<Shore>, store.InMemory, ShoreIndexes> = store.Table(),

  // By user id: the last code that was made for them, until it's used.
  pub password_codes: store.Table<Text, PasswordCode, store.InMemory, PasswordCodeIndexes> =
    store.Table(),
}

pub State is store.Tables

pub fn State.add(edit self, id: Str, take made: Shore) { @shores.insert(id, Private(id, made)) }

pub fn State.save(edit self, id: Str, take saved: Shore) { @shores.put(id, Private(id, saved)) }

pub const database = saved_state.Database<State>.new()

// People sign in with a username, and their session is in a cookie.
pub const store_options: saved_state.Options = saved_state.Options {
  members: members.Options {
    token_transport: :cookie,
    names: :words,
    // So that an admin who leaves can be removed by another.
    top_role: Role.admin.rank(),
  },
}
