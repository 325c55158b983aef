// Copying a shore for another team.
import calls { Edit }
import test_tabs { css }
import server/scenarios { TestClient, becomes_true, kill, start, wait }
import ../../share/plan { Plan }
import ../keeping
import ../people
import ../playing
import ../shores { ShoreView }
import ../supervising
import ../helpers/accounts { id_of, joined, new_keeper, signed_in }
import ../helpers/page { creature_name, homes_shown, id_shown, press_copy }
import ../helpers/running { play }
import ../helpers/test_shores {
  TestShore, bay_plan, code_of, make_shore, mussel_bay, names_seen, shore_names, watcher,
}

with scenarios

fn copy_of(keeper: TestClient, id: Str) -> ShoreView {
  keeper.send(Server.shores.one(keeper.send(Server.keeping.make_copy(id))))
}

// Lee is a keeper who has joined Kim's shore.
fn colleague(bay: TestShore) -> TestClient {
  lee = new_keeper("lee")
  _ = lee.send(Server.playing.join(code_of(bay.kim, bay.id)))
  lee
}

test "each copy gets the lowest number that's free in its maker's list" {
  play(() => {
    TestShore { id, kim, .. } = mussel_bay()
    (second, third) = (copy_of(kim, id), copy_of(kim, id))
    expect second.name == "Mussel Bay (2)" and third.name == "Mussel Bay (3)"
    expect copy_of(kim, second.id).name == "Mussel Bay (4)"
    kim.send(Server.supervising.delete(third.id))
    expect copy_of(kim, id).name == "Mussel Bay (3)"
    _ = make_shore(kim, Plan { ..bay_plan(), name: "mussel bay (5)" })
    expect copy_of(kim, id).name == "Mussel Bay (6)"
  })
}

test "a copy's name is cut to 40 characters, and keeps a number that isn't in brackets" {
  play(() => {
    kim = new_keeper("kim")
    long = make_shore(kim, Plan { ..bay_plan(), name: "The long and winding shore of Year Three" })
    expect copy_of(kim, long).name == "The long and winding shore of Year T (2)"
    expect copy_of(kim, long).name == "The long and winding shore of Year T (3)"
    expect copy_of(kim, make_shore(kim, Plan { ..bay_plan(), name: "Year 4" })).name == "Year 4 (2)"
  })
}

test "a keeper copies a colleague's shore, and can change the copy" {
  play(() => {
    bay = mussel_bay()
    second = copy_of(bay.kim, bay.id)
    lee = colleague(bay)
    before = bay.kim.send(Server.shores.mine())
    made = copy_of(lee, bay.id)
    expect made.name == "Mussel Bay (2)" and made.is_keeper and made.keeper == "lee"

    was = lee.send(Server.keeping.plan_of(made.id))
    expect was == Plan { ..bay_plan(), name: "Mussel Bay (2)" }
    var plan = copy was
    plan.wishes[0].homes = 5
    expect lee.send(Server.keeping.change(made.id, :no_loss, Edit.of(was, plan))) == plan
    expect lee.send(Server.shores.mine()).map(it => it.id) == [copy made.id, copy bay.id]
    expect bay.kim.send(Server.shores.mine()) == before and before.size == 2
    expect bay.kim.send(Server.shores.one(made.id)) fails e and e.kind is :not_found

    // The shores that he has only joined count too.
    lee.send(Server.supervising.delete(made.id))
    _ = lee.send(Server.playing.join(code_of(bay.kim, second.id)))
    expect copy_of(lee, bay.id).name == "Mussel Bay (3)"
  })
}

test "a keeper who is numbered on a shore goes by their own name on its copy" {
  play(() => {
    (bay, namesake) = (mussel_bay(), joined("kim2", name: "Kim"))
    signed_in("admin").send(Server.people.set_role(id_of("kim2"), :keeper))
    _ = namesake.send(Server.playing.join(code_of(bay.kim, bay.id)))
    expect names_seen(bay.kim, bay.id) == ["ann", "Kim (2)"]
    expect copy_of(namesake, bay.id).keeper == "Kim"
  })
}

test "a player can't make a copy, even of a shore that they still keep" {
  play(() => {
    bay = mussel_bay()
    signed_in("admin").send(Server.people.set_role(id_of("kim"), :player))
    for person in [copy bay.ann, signed_in("kim")] {
      expect person.send(Server.keeping.make_copy(bay.id)) fails e
        and e.message == "Only a keeper can make a shore."
      expect shore_names(person) == ["Mussel Bay"]
    }
  })
}

test "a keeper or an admin who isn't on a shore gets the reply of a shore that's gone" {
  play(() => {
    bay = mussel_bay()
    removed = colleague(bay)
    bay.kim.send(Server.supervising.remove_player(bay.id, id_of("lee")))
    for outsider in [removed, new_keeper("max"), signed_in("admin")] {
      real = outsider.post_call(Server.keeping.make_copy(bay.id))
      missing = outsider.post_call(Server.keeping.make_copy("nowhere"))
      expect real.status() == 404 and real.body == missing.body
      expect shore_names(outsider).is_empty()
    }
  })
}

test "one press opens a bare copy, which is then played apart from its shore" with test_tabs {
  play(() => {
    bay = mussel_bay([11, 11])
    bay.ann.send(Server.playing.take_stretch(bay.id, 2))
    bay.kim.send(Server.supervising.set_paused(bay.id, true))
    (before, ann_before) = (bay.now(), bay.ann.send(Server.shores.mine()))
    (desk, ann) = (bay.kim.open_tab("/shores/{bay.id}"), bay.ann.open_tab("/shores/{bay.id}"))
    ann_screen = ann.screen()

    press_copy(desk)
    made = bay.kim.send(Server.shores.one(id_shown(desk)))
    expect desk.texts(css("h1")) == ["Mussel Bay (2)"] and made.is_keeper
    expect desk.texts(css(".join-code b")) == [code_of(bay.kim, made.id)]
    expect made.code != before.code and desk.is_visible("Pause building")
    expect made.players.is_empty() and made.board.rocks.is_empty() and made.diary.is_empty()
    expect homes_shown(desk) == [3, 8, 13, 12, 9, 4]
    expect desk.texts(css(".crew .wish")).filter_map(wish => wish.cut_last(' ').1).join(" ")
      == "3/4 1/3 1/3 4/5 3/4 3/4"

    wait(5s)
    expect bay.now() == before and before.is_paused and before.diary.size == 2
    expect bay.ann.send(Server.shores.mine()) == ann_before and ann.screen() == ann_screen

    bob = watcher(bay.kim, made.id, "bob").open_tab("/shores/{made.id}")
    bob.click("Tend C")
    for _ in 0..3 { bob.click("Put a rock on spot 12") }
    expect becomes_true(2s, () => homes_shown(desk) == [4, 11, 12, 5, 4, 5])
    expect homes_shown(ann) == [4, 11, 15, 9, 6, 4] and bay.now() == before
  })
}

test "a copy has the changes that were saved, and outlives its shore" with test_tabs {
  play(() => {
    bay = mussel_bay()
    desk = bay.kim.open_tab("/shores/{bay.id}/change")
    desk.type(css("{creature_name(3)} input"), "Barnacle")
    desk.click("Remove Blenny")
    desk.click("Save shore")
    press_copy(desk)
    bay.kim.send(Server.supervising.delete(bay.id))
    desk.reload()
    expect homes_shown(desk) == [8, 13, 12, 9, 4]
    expect desk.texts(css(".crew .wish")).size == 5
    expect desk.count(css(".crew li:nth-child(2) .wish")) == 0
    expect desk.texts(css(".crew li:nth-child(4) .wish")) == ["Wish: 5 homes for Barnacle 4/5"]

    id = id_shown(desk)
    second = TestShore { ..bay, ann: watcher(bay.kim, id, "bob"), id }
    second.put_rocks([2, 16, 18, 19, 22, 29, 5, 5, 9, 9, 12, 12].map(spot => spot - 1))
    wait(2s)
    expect desk.texts(css(".thriving .score")) == ["The shore is thriving! Wishes granted: 5 of 5"]
  })
}

test "the menu offers a copy to a keeper who has joined, and not to a player" with test_tabs {
  play(() => {
    bay = mussel_bay()
    (ann, lee) = (bay.ann.open_tab("/shores/{bay.id}"), colleague(bay).open_tab("/shores/{bay.id}"))
    ann.click("More")
    expect ann.is_visible("Leave this shore") and not ann.is_visible("Make a copy")
    press_copy(lee)
    expect lee.texts(css("h1")) == ["Mussel Bay (2)"] and lee.has_text(css("hgroup"), "Kept by lee")
  })
}

test "a keeper whose request comes just too late is told that the shore is gone" with test_tabs {
  play(() => {
    bay = mussel_bay()
    lee = colleague(bay)
    tab = lee.open_tab("/shores/{bay.id}")
    tab.set_network(:late_request(1s))
    press_copy(tab)
    bay.kim.send(Server.supervising.delete(bay.id))
    wait(5s)
    expect tab.has_text(css("body"), "That shore is gone") and shore_names(lee).is_empty()
  })
}

test "one press makes one copy and opens it, whatever the network does" with test_tabs {
  play(() => {
    bay = mussel_bay()
    desk = bay.kim.open_tab("/shores/{bay.id}")
    desk.set_network(each(:lost_request(1), :lost_reply(1), :lost_reply(3), :repeat(5s)))
    press_copy(desk)
    wait(45s)
    expect shore_names(bay.kim) == ["Mussel Bay (2)", "Mussel Bay"]
    expect desk.texts(css("h1")) == ["Mussel Bay (2)"]
  })
}

test "a lost reply makes no second copy, even across a crash" with test_tabs {
  play(() => {
    bay = mussel_bay()
    desk = bay.kim.open_tab("/shores/{bay.id}")
    desk.set_network(:lost_reply(3))
    press_copy(desk)
    expect becomes_true(1s, () => shore_names(bay.kim).size == 2)
    expect id_shown(desk) == bay.id
    kill()
    start([])
    wait(45s)
    expect shore_names(bay.kim) == ["Mussel Bay (2)", "Mussel Bay"]
    expect desk.texts(css("h1")) == ["Mussel Bay (2)"]
  })
}
