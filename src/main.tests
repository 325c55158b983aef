// Scenes run the real main on a simulated network, disk and clock.
import server/scenarios
import ./account { joined }
import ./shores

// Starts the server and runs a scene.
pub fn play(scene: fn()) {
  scenarios.run(main, settings: ["ADMIN_USERNAME=admin", "ADMIN_PASSWORD=a-password"], scene)
}

test "the server starts with no settings and no data" with scenarios {
  scenarios.run(main, () => { expect joined("ann").send(Server.shores.mine()).is_empty() })
}
