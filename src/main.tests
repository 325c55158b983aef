// Scenes run the real main on a simulated network, disk and clock.
import random
import sim
import tasks
import server/scenarios { Reply }
import ./account { joined }
import ./shores

// Starts the server and runs a scene.
pub fn play(scene: fn()) {
  scenarios.run(main, settings: ["ADMIN_USERNAME=admin", "ADMIN_PASSWORD=a-password"], scene)
}

// Makes some calls at once. `simulate` tries only about ten orders of a whole server's tasks, so
// each seed starts the calls in another order too. The replies are in that order.
pub fn race(seed: sim.Seed, count: Size, call: concurrent fn(Int) -> Reply) -> List<Reply> {
  var rng = random.new(seed), order = List.filled_by(count, i => Int(i))
  rng.shuffle(edit order)
  tasks.map(order, i => call(i))
}

test "the server starts with no settings and no data" with scenarios {
  scenarios.run(main, () => { expect joined("ann").send(Server.shores.mine()).is_empty() })
}
