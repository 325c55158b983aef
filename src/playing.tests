import sim
import test_tabs { css }
import server/scenarios { becomes_true }
import ../share/board { put_on }
import ./people
import ./rocks
import ./shores
import ./helpers/accounts { id_of, joined, new_keeper, signed_in }
import ./helpers/running { play, race }
import ./helpers/test_shores {
  TestShore, busy_cove, code_of, little_plan, make_shore, reef_plan, watcher,
}
import ./helpers/texts { no_such_code }

with scenarios

test "a player joins by the code, takes a stretch, gives it up and leaves" with test_tabs {
  play(() => {
    kim = new_keeper("kim")
    desk = kim.open_tab("/shores/{make_shore(kim, little_plan())}")
    tab = joined("ann").open_tab("/")
    tab.type("Shore code", "BBB-BBB-BBB")
    tab.click("Join")
    expect tab.is_visible(no_such_code)
    tab.type("Shore code", desk.texts(css(".join-code b"))[0].lower_ascii().replace("-", " "))
    tab.click("Join")
    expect tab.texts(css(".crew b")) == ["Free", "Free", "ann"]
      and tab.count(css(".join-code")) == 0

    tab.click("Tend B")
    expect tab.is_visible("Put a rock on spot 5") and not tab.is_visible("Put a rock on spot 4")
    expect becomes_true(2s, () => desk.texts(css(".tag")) == ["A Free", "B ann"])
    tab.click("Shores")
    expect tab.is_visible("You tend B") and tab.is_visible("1 player")
    tab.click("Little Cove")
    tab.click("More")
    tab.click("Give up your stretch")
    expect tab.is_visible("Tend B")

    tab.click("More")
    tab.click("Leave this shore")
    tab.click("Leave")
    expect tab.address() == "/" and not tab.is_visible("Little Cove")
  })
}

test "a code works when it's pasted from a letter, with that letter's hyphens and spaces" {
  play(() => {
    kim = new_keeper("kim")
    id = make_shore(kim, little_plan())
    pasted = code_of(kim, id).replace("-", "\u{2011}") + "\u{a0}"
    expect joined("ann").send(Server.playing.join(pasted)) == id
  })
}

test "a disabled keeper's code finds no shore, until they're enabled" {
  play(() => {
    (kim, cy, admin) = (new_keeper("kim"), joined("cy"), signed_in("admin"))
    id = make_shore(kim, reef_plan())
    (ann, code) = (watcher(kim, id, "ann"), code_of(kim, id))
    ann.send(Server.playing.take_stretch(id, 1))
    admin.send(Server.people.set_disabled(id_of("kim"), true))

    expect cy.send(Server.playing.join(code)) fails e and e.message == no_such_code
    for child in [copy cy, copy ann] {
      real = child.post_call(Server.playing.join(code))
      wrong = child.post_call(Server.playing.join("BBB-BBB-BBB"))
      expect (real.status(), real.body) == (wrong.status(), wrong.body)
    }

    ann.send(Server.rocks.move(id, put_on(7)))
    admin.send(Server.people.set_disabled(id_of("kim"), false))
    expect cy.send(Server.playing.join(code)) == id
    expect cy.send(Server.shores.one(id)).board.rocks == [7]
  })
}

test "nobody gets a second stretch, someone else's, or one that isn't there" {
  play(() => {
    TestShore { id, kim, ann, bo } = busy_cove()
    bo.send(Server.playing.give_up_stretch(id))
    expect ann.send(Server.playing.take_stretch(id, 1)) fails e
      and e.message.contains("already tend")
    expect bo.send(Server.playing.take_stretch(id, 0)) fails e and e.message.contains("just taken")
    for missing in [-1, 2] {
      expect bo.send(Server.playing.take_stretch(id, missing)) fails e and e.kind is :invalid
    }

    expect joined("mal").send(Server.playing.take_stretch(id, 1)) fails e and e.kind is :not_found
    expect kim.send(Server.playing.leave(id)) fails e and e.kind is :forbidden
  })
}

test "four players grab the same stretch at once, and one gets it" (seed: sim.Seed) {
  play(() => {
    kim = new_keeper("kim")
    id = make_shore(kim, little_plan())
    players = ["ann", "bo", "cy", "di"].map(name => watcher(kim, id, name))
    simulate(only: [], () => {
      replies = race(seed, 4, i => players[i].post_call(Server.playing.take_stretch(id, 0)))
      expect replies.map(reply => Int(reply.status())).sorted() == [200, 400, 400, 400]
    })
  })
}

test "a shore has room for 40 players, and joining twice takes no more" {
  set_time_limit(2m)
  play(() => {
    TestShore { id, kim, ann, .. } = busy_cove()
    _ = ann.send(Server.playing.join(code_of(kim, id)))
    for number in 3..=40 { _ = watcher(kim, id, "child{number}") }
    expect watcher(kim, id, "late") fails _
    expect kim.send(Server.shores.one(id)).players.size == 40
  })
}

test "a player is never sent the shore's code" {
  play(() => {
    cove = busy_cove()
    expect cove.ann.send(Server.shores.one(cove.id)).code is none
    expect cove.ann.send(Server.shores.mine())[0].code is none
  })
}
