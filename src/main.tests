import server/scenarios
import ./account
import ./shores
import ./helpers/accounts { joined, signed_in }
import ./helpers/running { play }

// `stet eval src/main.stet` looks in this file for the scene to run its lines in.
pub fn with_server(scene: fn()) { play(scene) }

test "the server starts with no settings and no data" with scenarios {
  scenarios.run(main, () => { expect joined("ann").send(Server.shores.mine()).is_empty() })
}

test "the settings add an admin" with scenarios {
  with_server(() => { expect signed_in("admin").send(Server.account.me()).is_admin })
}
