import test_tabs { css }
import server/scenarios { anonymous }
import ./people
import ./playing
import ./supervising
import ./helpers/accounts { id_of, joined, new_keeper, signed_in }
import ./helpers/running { play }
import ./helpers/test_shores { code_of, little_plan, make_shore }

with scenarios

test "a newcomer has no shores, and can't make one" with test_tabs {
  play(() => {
    ann = joined("ann")
    expect make_shore(ann, little_plan()) fails e and e.message == "Only a keeper can make a shore."
    expect ann.open_tab("/").has_text(css("main"), "You aren't on a shore yet.")
  })
}

test "a keeper finds their shore in the list, with its score" with test_tabs {
  play(() => {
    kim = new_keeper("kim")
    _ = make_shore(kim, little_plan())
    tab = kim.open_tab("/")
    expect tab.texts(css(".tile .badge")) == ["Happy creatures: 1 of 3", "0 players"]
    tab.click("Little Cove")
    expect tab.texts(css(".where")) == ["Nowhere yet", "Nowhere yet", "Spots 1–5"]
  })
}

test "someone's list has every shore that they're on, starting with the newest" {
  play(() => {
    (kim, lee) = (new_keeper("kim"), new_keeper("lee"))
    keepers = [copy kim, copy lee, copy lee, copy kim, copy lee]
    ids = keepers.map(keeper => make_shore(keeper, little_plan()))
    for id in ids[1..3] { _ = kim.send(Server.playing.join(code_of(lee, id))) }
    kim.send(Server.playing.leave(ids[2]))
    expect kim.send(Server.shores.mine()).map(it => ids.find(it.id)) == [some(3), some(1), some(0)]
  })
}

test "a shore is closed to strangers, other keepers and admins" {
  play(() => {
    id = make_shore(new_keeper("kim"), little_plan())
    expect anonymous().send(Server.shores.one(id)) fails e and e.kind is :signed_out
    for outsider in [joined("mal"), new_keeper("lee"), signed_in("admin")] {
      expect outsider.send(Server.shores.one(id)) fails e and e.kind is :not_found
      expect outsider.send(Server.shores.mine()).is_empty()
    }
  })
}

test "a keeper who is made a player keeps their shore, but can't make another" {
  play(() => {
    kim = new_keeper("kim")
    id = make_shore(kim, little_plan())
    signed_in("admin").send(Server.people.set_role(id_of("kim"), :player))
    expect make_shore(kim, little_plan()) fails e and e.kind is :forbidden
    kim.send(Server.supervising.set_paused(id, true))
    kept = kim.send(Server.shores.one(id))
    expect kept.is_paused and kept.code is not none
  })
}
