import server/scenarios
import ./shores
import ./helpers/accounts { joined }

test "the server starts with no settings and no data" with scenarios {
  scenarios.run(main, () => { expect joined("ann").send(Server.shores.mine()).is_empty() })
}
