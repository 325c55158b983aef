// Most of these play a scene twice, changing only a secret, and fail if any route then sends an
// outsider something different. Unlike the proofs, they find each export by themselves.
import calls { Edit }
import test_tabs
import server/scenarios { Reply, TestClient, anonymous, wait }
import server/two_worlds { Worlds }
import ../../share/board { little_cove, put_on }
import ../../share/plan { Plan }
import ../../share/samples { Sample }
import ../account { UserName }
import ../keeping
import ../playing
import ../rocks
import ../supervising
import ../helpers/accounts { id_of, joined, new_keeper, signed_in }
import ../helpers/running { play }
import ../helpers/test_shores {
  TestShore, busy_cove, code_of, join_and_build, little_plan, make_shore, watcher,
}

with scenarios

// Joining is left out, since the test would hand the outsider the shore's real code.
fn compare_worlds(scene: concurrent fn(edit Worlds)) {
  two_worlds.run(play, scene, except: ["POST /_calls/playing/join"])
}

// The server draws these itself.
fn screens_of(id: Str) -> List<Text> { ["/", "/shores/{id}", "/shores/{id}/change"] }

// two_worlds can't make up a change, so each outsider has to be shown one.
fn try_changing(id: Str, outsiders: [TestClient]) {
  plan = little_plan()
  for outsider in outsiders {
    _ = outsider.post_call(Server.keeping.change(id, :no_loss, Edit.of(plan, plan)))
  }
}

test "no route tells a player or an admin the shore's code" {
  set_time_limit(5m)
  is_by_removal = each(false, true)
  compare_worlds(worlds => {
    cove = busy_cove()
    outsiders = [copy cove.ann, watcher(cove.kim, cove.id, "cy"), signed_in("admin")]
    _ = worlds.secretly(
      owner: cove.kim,
      outsiders: outsiders,
      () => renew_code(cove, is_by_removal),
    )
    try_changing(cove.id, outsiders)
    cove.ann.send(Server.rocks.move(cove.id, put_on(1)))
    cove.bo.send(Server.playing.give_up_stretch(cove.id))
    _ = cove.ann.post_call(Server.playing.join("BBB-BBB-BBB"))
    worlds.also_get(screens_of(cove.id))
  })
}

// Removing someone who isn't there changes only the code.
fn renew_code(cove: TestShore, is_by_removal: Bool) -> Reply {
  if is_by_removal {
    cove.kim.post_call(Server.supervising.remove_player(cove.id, "nobody"))
  } else {
    cove.kim.post_call(Server.supervising.renew_code(cove.id))
  }
}

test "a new code reaches the keeper's open screen, and no player's" with test_tabs {
  play(() => {
    cove = busy_cove()
    address = "/shores/{cove.id}"
    (desk, ann, bo) =
      (cove.kim.open_tab(address), cove.ann.open_tab(address), cove.bo.open_tab(address))
    cove.kim.send(Server.supervising.remove_player(cove.id, id_of("bo")))
    ann.click("Put a rock on spot 2")
    wait(5s)
    code = code_of(cove.kim, cove.id)
    expect desk.received_text().contains(code)
    expect not ann.received_text().contains(code) and not bo.received_text().contains(code)
  })
}

test "no route tells an outsider a shore's name, its set-up or its children's names" {
  set_time_limit(5m)
  compare_worlds(worlds => {
    (cove, lee) = (busy_cove(), new_keeper("lee"))
    _ = make_shore(lee, little_plan())
    cove.bo.send(Server.playing.leave(cove.id))
    _ = worlds.secretly_either(
      owner: cove.kim,
      outsiders: [lee, copy cove.bo, anonymous()],
      () => refit(cove, Plan("Gull Bay", little_cove()), "Cyrus"),
      () => refit(cove, Plan("Seal Point", Sample.reef.design()), "Cynthia"),
    )
    _ = cove.bo.post_call(Server.playing.join("BBB-BBB-BBB"))
    worlds.also_get(screens_of(cove.id))
  })
}

// The keeper changes the shore, and then a new child joins it and moves a rock.
fn refit(cove: TestShore, plan: Plan, child: UserName) -> Reply {
  was = cove.kim.send(Server.keeping.plan_of(cove.id))
  _ = cove.kim.send(Server.keeping.change(cove.id, :no_loss, Edit.of(was, plan)))
  join_and_build(joined("cy-the-crab", name: child), cove.kim, cove.id)
}

test "no route tells an outsider where a shore's rocks are" {
  set_time_limit(5m)
  compare_worlds(worlds => {
    cove = busy_cove()
    _ = worlds.secretly_either(
      owner: cove.ann,
      outsiders: [new_keeper("lee"), anonymous()],
      () => cove.ann.post_call(Server.rocks.move(cove.id, put_on(1))),
      () => cove.ann.post_call(Server.rocks.move(cove.id, put_on(2))),
    )
  })
}

test "no route tells an admin, or a player of the keeper's other shore, that a shore exists" {
  set_time_limit(5m)
  compare_worlds(worlds => {
    cove = busy_cove()
    outsiders = [copy cove.ann, signed_in("admin")]
    made = worlds.secretly(
      owner: cove.kim,
      outsiders: outsiders,
      () => join_and_build(cove.bo, cove.kim, make_shore(cove.kim, little_plan())),
    )
    try_changing(made.text_at(""), outsiders)
    cove.ann.send(Server.rocks.move(cove.id, put_on(1)))
    worlds.also_get(screens_of(made.text_at("")))
  })
}

// Joining has to say that a username is taken, and these outsiders know the password to sign in
// with.
test "no route tells a child's username to their keeper, or to the other players" {
  set_time_limit(5m)
  two_worlds.run(
    play,
    worlds => {
      cove = busy_cove()
      cove.bo.send(Server.playing.leave(cove.id))
      _ = worlds.secretly_either(
        owner: signed_in("admin"),
        outsiders: [copy cove.kim, copy cove.ann],
        () => join_and_build(joined("whelk", name: "Cy"), cove.kim, cove.id),
        () => join_and_build(joined("winkle", name: "Cy"), cove.kim, cove.id),
      )
      worlds.also_get(screens_of(cove.id))
    },
    except: ["POST /_calls/account/join", "POST /_calls/account/sign_in"],
  )
}

// This leaves out the same two routes, for the same reasons.
test "only admins can tell what someone's username is" {
  set_time_limit(5m)
  two_worlds.run(
    play,
    worlds => {
      _ = worlds.secretly_either(
        owner: signed_in("admin"),
        outsiders: [new_keeper("kim"), anonymous()],
        () => anonymous().post_call(Server.account.join("Ann", "limpet", "a-password")),
        () => anonymous().post_call(Server.account.join("Ann", "winkle", "a-password")),
      )
    },
    except: ["POST /_calls/account/join", "POST /_calls/account/sign_in"],
  )
}
