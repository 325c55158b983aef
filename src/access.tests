import server/access_test { Customer }
import server/scenarios { TestClient }
import ../share/board { little_cove, put_on }
import ../share/design { ShoreName }
import ../share/plan { Plan }
import ./keeping
import ./people
import ./playing
import ./rocks
import ./supervising
import ./helpers/accounts { id_of, joined, new_keeper, signed_in }
import ./helpers/running { play }
import ./helpers/test_shores { watcher }

const shared: List<access_test.Exception> = [
  :shared("/_calls/account/join"),
  :shared("/_calls/reset/set_password"),
  :shared("/_calls/keeping/sample_plan"),
  :shared_input("/_calls/playing/join", "code"),
]

// This fails if someone can see or change what's another's, or use what's only for admins. It finds
// each export by itself.
test "each route keeps users apart" with scenarios {
  set_time_limit(5m)
  access_test.run(play, with_admin, shared)
}

// The admin is left out here, since the test would have them sign the keeper out first.
test "a player who has been removed can't get at the shore by any route" with scenarios {
  set_time_limit(5m)
  access_test.run(
    play,
    with_removal,
    shared + [:untested("/_calls/people/*"), :untested("/_calls/reset/new_code")],
  )
}

// A keeper's shore, with a player on it. Each test has two of these, on one server.
fn set_up_shore(name: Str) -> (Customer, Text) {
  keeper = new_keeper(name)
  shore_name = ShoreName.of("{name} cove") else panic("that's short enough")
  id = keeper.send(Server.keeping.create(Plan(shore_name, little_cove())))
  player = watcher(keeper, id, "player-{name}")
  customer = Customer {
    people: [keeper, copy player],
    refused: [(player, "/_calls/keeping/* /_calls/supervising/*")],
  }

  (customer, id)
}

fn with_admin(name: Str) -> Customer {
  (customer, id) = set_up_shore(name)
  (signed_out, admin) = (joined("old-{name}"), signed_in("admin"))
  expect signed_out.post("/_calls/sign_out", "").status() == 204
  leaver = watcher(customer.people[0], id, "left-{name}")
  start_building(customer.people[1], id)
  Customer {
    people: customer.people,
    staff: [copy admin],
    staff_only: ["/_calls/people/*", "/_calls/reset/new_code"],
    refused: customer.refused + [(signed_out, "/_calls/account/me")],
    leavers: [(leaver, admin.new_call(Server.people.set_disabled(id_of("left-{name}"), true)))],
  }
}

fn with_removal(name: Str) -> Customer {
  (customer, id) = set_up_shore(name)
  leaver = watcher(customer.people[0], id, "left-{name}")
  start_building(customer.people[1], id)
  removal = Server.supervising.remove_player(id, id_of("left-{name}"))
  Customer { ..customer, leavers: [(leaver, customer.people[0].new_call(removal))] }
}

// This comes last in a set-up, so that a leaver gets to try the same calls.
fn start_building(player: TestClient, id: Str) {
  player.send(Server.playing.take_stretch(id, 0))
  player.send(Server.rocks.move(id, put_on(1)))
}
