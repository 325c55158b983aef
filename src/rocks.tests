import sim
import test_tabs { css }
import server/scenarios { anonymous, becomes_true, kill, start, wait }
import ../share/board { put_on, take_from }
import ./helpers/accounts { joined }
import ./helpers/running { play, race }
import ./helpers/test_shores { busy_cove, watcher }

with scenarios

test "Ann's wall changes Bo's pools while he watches, and the diary says how" with test_tabs {
  play(() => {
    cove = busy_cove()
    (ann, bo) = (cove.ann.open_tab("/shores/{cove.id}"), cove.bo.open_tab("/shores/{cove.id}"))
    for _ in 0..2 { ann.click("Put a rock on spot 2") }
    expect becomes_true(2s, () => bo.texts(css(".where"))[2] == "Spot 1")
    expect bo.texts(css(".crew small")) == ["1 home, 3 rocks left", "0 homes, 5 rocks left"]
    expect ann.is_visible("3 of 5 rocks in your bucket")
      and bo.is_visible("5 of 5 rocks in your bucket")

    ann.click("Take a rock from spot 2")
    cove.ann.send(Server.rocks.move(cove.id, Move { from: :spot(1), to: :spot(0) }))
    wait(2s)
    bo.click("Diary")
    expect bo.texts(css(".diary p:first-child")) == [
      "ann moved a rock from spot 2 to spot 1", "ann took a rock from spot 2",
      "ann put a rock on spot 2", "ann put a rock on spot 2",
    ]

    // The first rock makes a pool for a crab, and the second shuts out the evening tide.
    expect bo.texts(css(".diary .badge")) == [
      "A lost 1 home", "A gained 4 homes", "B gained 1 home", "A lost 4 homes", "B lost 1 home",
      "A gained 1 home",
    ]
  })
}

test "nobody else can move the rocks in Ann's stretch" {
  play(() => {
    cove = busy_cove()
    (cy, mal) = (watcher(cove.kim, cove.id, "cy"), joined("mal"))
    cove.ann.send(Server.rocks.move(cove.id, put_on(3)))
    cove.bo.send(Server.rocks.move(cove.id, put_on(4)))
    (theft, gift) = (Move { from: :spot(3), to: :spot(4) }, Move { from: :spot(4), to: :spot(3) })
    for wanted in [put_on(3), take_from(3), theft, gift] {
      call = Server.rocks.move(cove.id, wanted)
      expect cove.bo.send(call) fails e
        and e.message == "You can only move rocks in your own stretch."
      expect cove.kim.send(call) fails e and e.kind is :forbidden
      expect cy.send(call) fails e and e.kind is :forbidden
      expect mal.send(call) fails e and e.kind is :not_found
      expect anonymous().send(call) fails e and e.kind is :signed_out
    }

    expect cove.now().board.rocks == [3, 4]
  })
}

test "neighbors who build at once lose no moves, and get no extra rocks" (seed: sim.Seed) {
  play(() => {
    cove = busy_cove()
    simulate(only: [], () => {
      replies = race(seed, 16, i => {
        call = Server.rocks.move(cove.id, put_on(i % 8))
        if i % 8 < 4 { cove.ann.post_call(call) } else { cove.bo.post_call(call) }
      })

      expect replies.count(reply => reply.status() == 200) == 10
      expect replies.count(reply => reply.contains("Your bucket is empty")) == 6
      expect cove.now().board.rocks.size == 10
    })
  })
}

test "a rock shows at once and lands once, whatever the network does" with test_tabs {
  play(() => {
    cove = busy_cove()
    tab = cove.ann.open_tab("/shores/{cove.id}")
    tab.set_network(each(:lost_request(1), :lost_reply(1), :repeat(5s)))
    tab.click("Put a rock on spot 2")
    always(() => tab.count(css(".rock")) == 1, () => wait(45s))
    expect cove.now().board.rocks == [1]
  })
}

test "a rock that can't be saved goes back in the bucket" with test_tabs {
  play(() => {
    cove = busy_cove()
    tab = cove.ann.open_tab("/shores/{cove.id}")
    tab.set_network(:offline)
    tab.click("Put a rock on spot 2")
    expect tab.is_visible("4 of 5 rocks in your bucket")
    wait(1m)
    expect tab.is_visible("5 of 5 rocks in your bucket")
    expect tab.has_text(css("body"), "The server can't be reached")
  })
}

test "a move outlasts a crash, and isn't made again if it's sent again" {
  play(() => {
    cove = busy_cove()
    same_call = cove.ann.with_header("idempotency-key", "first-rock")
    same_call.send(Server.rocks.move(cove.id, put_on(2)))
    kill()
    start([])
    expect cove.now().board.rocks == [2]
    same_call.send(Server.rocks.move(cove.id, put_on(2)))
    expect cove.now().board.rocks == [2]
  })
}

test "the diary keeps the latest twenty moves" {
  play(() => {
    cove = busy_cove()
    for _ in 0..10 {
      for wanted in [put_on(0), take_from(0)] { cove.ann.send(Server.rocks.move(cove.id, wanted)) }
    }

    cove.bo.send(Server.rocks.move(cove.id, put_on(7)))
    expect cove.now().diary.size == 20 and cove.now().diary[0].player == "bo"
  })
}
