import sim
import test_tabs { css }
import server/scenarios
import ./helpers/accounts { id_of, joined, new_keeper, signed_in, with_role }
import ./helpers/running { play, race }

test "an admin makes someone a keeper, and disables them" with scenarios, test_tabs {
  play(() => {
    (ann, office) = (joined("ann"), signed_in("admin").open_tab("/"))
    office.click("People")
    expect office.texts(css("td .badge")) == ["admin", "player"]
    office.click("Change ann")
    office.click("Make keeper")
    expect office.texts(css("td .badge")) == ["admin", "keeper"]
    expect ann.send(Server.account.me()).may_make_shores

    office.click("Change ann")
    office.click("Disable")
    expect ann.send(Server.account.me()) fails e and e.kind is :signed_out
  })
}

test "only an admin can list people, give a role or disable anyone" with scenarios {
  play(() => {
    for caller in [joined("ann"), new_keeper("kim")] {
      id = id_of("ann")
      expect caller.send(Server.people.list()) fails e and e.kind is :forbidden
      expect caller.send(Server.people.set_role(id, :keeper)) fails e and e.kind is :forbidden
      expect caller.send(Server.people.set_disabled(id, true)) fails e and e.kind is :forbidden
    }
  })
}

test "an admin can disable another, even the first, but not themselves" with scenarios {
  play(() => {
    (ann, first) = (with_role("ann", :admin), signed_in("admin"))
    ann_id = id_of("ann")
    ann.send(Server.people.set_disabled(id_of("admin"), true))
    expect first.send(Server.people.list()) fails e and e.kind is :signed_out
    expect ann.send(Server.people.set_disabled(ann_id, true)) fails e and e.kind is :forbidden
  })
}

test "two admins demote or disable each other at once, and one is left" (seed: sim.Seed)
    with scenarios {
  set_time_limit(2m)
  is_disabling = each(false, true)
  play(() => {
    admins = [with_role("ann", :admin), signed_in("admin")]
    rivals = [id_of("admin"), id_of("ann")]
    simulate(only: [], () => {
      _ = race(seed, 2, i => {
        if is_disabling {
          admins[i].post_call(Server.people.set_disabled(rivals[i], true))
        } else {
          admins[i].post_call(Server.people.set_role(rivals[i], :player))
        }
      })

      expect admins.count(admin => admin.post_call(Server.people.list()).status() == 200) == 1
    })
  })
}
