import test_tabs { css }
import server/scenarios { becomes_true, wait }
import ../share/board { put_on }
import ./playing
import ./rocks
import ./shores { ShoreView }
import ./helpers/accounts { id_of, joined, new_keeper, signed_in }
import ./helpers/page { click_all }
import ./helpers/running { play }
import ./helpers/test_shores { busy_cove, code_of, limpet_cove, make_shore, reef_plan, watcher }
import ./helpers/texts { no_such_code }

with scenarios

test "a move that's overtaken by a pause is refused, until the keeper resumes" with test_tabs {
  play(() => {
    cove = busy_cove()
    (desk, ann) = (cove.kim.open_tab("/shores/{cove.id}"), cove.ann.open_tab("/shores/{cove.id}"))
    ann.set_network(:late_request(1s))
    ann.click("Put a rock on spot 1")
    desk.click("Pause building")
    wait(5s)
    expect ann.has_text(css("body"), "The keeper has paused building, so that rock didn't move.")
    expect ann.count(css(".rock")) == 0 and not ann.is_visible("Put a rock on spot 1")

    ann.set_network(:ok)
    desk.click("Resume building")
    wait(5s)
    ann.click("Put a rock on spot 1")
    expect cove.now().board.rocks == [0]
  })
}

test "a keeper frees a stretch, and then removes its player for good" with test_tabs {
  play(() => {
    cove = busy_cove()
    cove.bo.send(Server.rocks.move(cove.id, put_on(5)))
    (desk, bo) = (cove.kim.open_tab("/shores/{cove.id}"), cove.bo.open_tab("/shores/{cove.id}"))
    old_code = code_of(cove.kim, cove.id)
    desk.click("Manage bo")
    desk.click("Free their stretch")
    expect cove.bo.send(Server.rocks.move(cove.id, put_on(5))) fails e and e.kind is :forbidden

    desk.click("Manage bo")
    desk.click("Remove from this shore")
    desk.click("Remove")
    expect becomes_true(5s, () => bo.has_text(css("body"), "you aren't one of its players"))
    expect cove.bo.send(Server.playing.join(old_code)) fails e and e.kind is :invalid
    expect desk.texts(css(".crew b")) == ["ann", "Free"] and cove.now().board.rocks == [5]
  })
}

test "a new code shuts out a child who left, and changes nothing else" with test_tabs {
  play(() => {
    kim = new_keeper("kim")
    id = make_shore(kim, reef_plan())
    (ann, bob, old_code) = (watcher(kim, id, "ann"), watcher(kim, id, "bob"), code_of(kim, id))
    ann.send(Server.playing.take_stretch(id, 1))
    for _ in 0..3 { ann.send(Server.rocks.move(id, put_on(7))) }
    bob.send(Server.playing.leave(id))

    desk = kim.open_tab("/shores/{id}")
    desk.click("Pause building")
    before = kim.send(Server.shores.one(id))
    desk.click("More")
    desk.click("Make a new code")
    desk.click("Make the code")
    expect bob.send(Server.playing.join(old_code)) fails e and e.message == no_such_code

    new_code = copy desk.texts(css(".join-code b"))[0]
    expect kim.send(Server.shores.one(id)) == ShoreView { ..before, code: new_code }
    seen = ann.send(Server.shores.one(id))
    expect seen.own_stretch == 1 and seen.board.rocks == [7, 7, 7]
    expect seen.diary.size == 3 and seen.is_paused
    expect joined("cy").send(Server.playing.join(new_code)) == id
  })
}

test "the code stays if its keeper cancels, or anyone else asks for a new one" with test_tabs {
  play(() => {
    (kim, admin) = (new_keeper("kim"), signed_in("admin"))
    id = make_shore(kim, reef_plan())
    (ann, code) = (watcher(kim, id, "ann"), code_of(kim, id))
    (desk, tab) = (kim.open_tab("/shores/{id}"), ann.open_tab("/shores/{id}"))
    desk.click("More")
    desk.click("Make a new code")
    desk.click("Cancel")

    tab.click("More")
    expect tab.is_visible("Leave this shore") and not tab.is_visible("Make a new code")
    expect ann.send(Server.supervising.renew_code(id)) fails e
      and e.message == "Only this shore's keeper can do that."

    real = admin.post_call(Server.supervising.renew_code(id))
    missing = admin.post_call(Server.supervising.renew_code("nowhere"))
    expect real.status() == 404 and real.body == missing.body
    expect code_of(kim, id) == code
  })
}

test "a keeper starts a shore over, and then deletes it" with test_tabs {
  play(() => {
    cove = busy_cove()
    cove.ann.send(Server.rocks.move(cove.id, put_on(1)))
    desk = cove.kim.open_tab("/shores/{cove.id}")
    desk.click("More")
    desk.click("Put every rock back")
    desk.click("Put them back")
    expect cove.now().board.rocks.is_empty() and cove.now().diary.is_empty()

    desk.click("More")
    desk.click("Delete this shore")
    desk.click("Delete")
    expect desk.address() == "/" and cove.ann.send(Server.shores.mine()).is_empty()
    expect cove.ann.send(Server.rocks.move(cove.id, put_on(1))) fails e and e.kind is :not_found
  })
}

test "canceling a question clears, deletes and removes nothing" with test_tabs {
  play(() => {
    cove = limpet_cove()
    cove.ann.send(Server.rocks.move(cove.id, put_on(3)))
    (before, address) = (cove.now(), "/shores/{cove.id}")
    (desk, ann) = (cove.kim.open_tab(address), cove.ann.open_tab(address))
    click_all(desk, ["More", "Put every rock back", "Cancel"])
    click_all(desk, ["More", "Delete this shore", "Cancel"])
    click_all(desk, ["Manage ann", "Remove from this shore", "Cancel"])
    click_all(ann, ["More", "Leave this shore", "Cancel"])
    wait(5s)
    expect desk.address() == address and ann.address() == address
    expect cove.now() == before and before.board.rocks == [3]
  })
}

test "none of this works for a player, another keeper or an admin" {
  play(() => {
    (cove, lee, admin) = (busy_cove(), new_keeper("lee"), signed_in("admin"))
    for call in [
      Server.supervising.set_paused(cove.id, true),
      Server.supervising.start_over(cove.id),
      Server.supervising.free_stretch(cove.id, id_of("bo")),
      Server.supervising.remove_player(cove.id, id_of("bo")),
      Server.supervising.renew_code(cove.id),
      Server.supervising.delete(cove.id),
    ] {
      expect cove.ann.send(call) fails e and e.message == "Only this shore's keeper can do that."
      expect lee.send(call) fails e and e.kind is :not_found
      expect admin.send(call) fails e and e.kind is :not_found
    }
  })
}

test "a keeper who tends a stretch builds like anyone else, and is held by a pause too" {
  play(() => {
    cove = busy_cove()
    cove.bo.send(Server.playing.leave(cove.id))
    cove.kim.send(Server.playing.take_stretch(cove.id, 1))
    cove.kim.send(Server.rocks.move(cove.id, put_on(4)))
    expect cove.now().players.map(player => player.name) == ["ann", "kim"]
    expect cove.kim.send(Server.rocks.move(cove.id, put_on(3))) fails e and e.kind is :invalid
    cove.kim.send(Server.supervising.set_paused(cove.id, true))
    expect cove.kim.send(Server.rocks.move(cove.id, put_on(4))) fails e and e.kind is :invalid
  })
}
