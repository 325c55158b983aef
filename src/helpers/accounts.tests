// The people in a scene. Everyone's password is "a-password".
import server/scenarios { TestClient, anonymous, as_user }
import ../account { UserName }
import ../people
import ../roles { Role }

// Returns a new player. Their name is their username, unless they're given another.
pub fn joined(username: Str, name: Str? = none) -> TestClient {
  shown = UserName.of(name else username) else panic("that isn't a name")
  reply = anonymous().post_call(Server.account.join(shown, username, "a-password"))
  as_user(username).with_login(reply)
}

// The settings in `play` add an admin, who is `signed_in("admin")`.
pub fn signed_in(username: Str) -> TestClient {
  as_user(username)
    .with_login(anonymous().post_call(Server.account.sign_in(username, "a-password")))
}

pub fn with_role(username: Str, role: Role) -> TestClient {
  person = joined(username)
  signed_in("admin").send(Server.people.set_role(id_of(username), role))
  person
}

pub fn new_keeper(username: Str) -> TestClient { with_role(username, :keeper) }

pub fn id_of(username: Str) -> Text {
  everyone = signed_in("admin").send(Server.people.list())
  copy (everyone.first_where(it => it.username == username) else panic("not listed")).id
}

pub fn can_join_as(name: Str, username: Str) -> Bool {
  typed = UserName.of(name) else return false
  anonymous().send(Server.account.join(typed, username, "a-password")) catch e {
    expect e.field == "name"
    return false
  }

  true
}
