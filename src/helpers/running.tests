// Scenes run the real main on a simulated network, disk and clock.
import random
import sim
import tasks
import server/scenarios { Reply, day, move_clock, start }
import ../main

// Starts the server and runs a scene.
pub fn play(scene: fn()) {
  scenarios.run(main.main, settings: ["ADMIN_USERNAME=admin", "ADMIN_PASSWORD=a-password"], scene)
}

// Starts the server on the files that an earlier release left, two days later.
pub fn play_after_upgrade(old_data: [(Str, [u8])], scene: fn()) {
  scenarios.run(main.main, autostart: false, () => {
    for (name, bytes) in old_data { scenarios.write_file("data/{name}", bytes) }

    // Every scene uses the same idempotency keys, so the old scene's have to expire.
    move_clock(day * 2)
    start([])
    scene()
  })
}

// Makes some calls at once. `simulate` tries only about ten orders of a whole server's tasks, so
// each seed starts the calls in another order too. The replies are in that order.
pub fn race(seed: sim.Seed, count: Size, call: concurrent fn(Int) -> Reply) -> List<Reply> {
  var rng = random.new(seed), order = List.filled_by(count, i => Int(i))
  rng.shuffle(edit order)
  tasks.map(order, i => call(i))
}
