import random
import sim
import test_tabs { css, open_tab }
import server/scenarios { anonymous, day, kill, move_clock, start }
import ./account
import ./people
import ./helpers/accounts { id_of, joined, new_keeper, signed_in, with_role }
import ./helpers/page { replace_password, sign_in_by_form }
import ./helpers/running { play, race }

test "an admin's code replaces a forgotten password, and works once" with scenarios, test_tabs {
  play(() => {
    old_session = joined("ann")
    office = signed_in("admin").open_tab("/people")
    replace_password(office, "ann")
    code = copy office.texts(css("dialog code"))[0]

    tab = open_tab("/")
    tab.click("Forgot your password?")
    tab.type("Code", "a-guess")
    tab.type("New password", "another-password")
    tab.click("Set password")
    expect tab.is_visible("That code is wrong, used or too old. Ask for another.")
    tab.type("Code", code)
    tab.click("Set password")
    tab.click("Sign in with it")
    sign_in_by_form(tab, "ann", "another-password")
    expect tab.is_visible("Your shores")
    expect old_session.send(Server.account.me()) fails e and e.kind is :signed_out
    expect anonymous().send(Server.reset.set_password(code, "a-third-password")) fails _
  })
}

test "nobody but an admin can clear a password, and not their own" with scenarios {
  play(() => {
    for caller in [joined("ann"), new_keeper("kim")] {
      expect caller.send(Server.reset.new_code(id_of("ann"))) fails e and e.kind is :forbidden
    }

    own = Server.reset.new_code(id_of("admin"))
    expect signed_in("admin").send(own) fails e and e.kind is :forbidden
  })
}

test "another admin gets a code only once they've been given a lower role" with scenarios {
  play(() => {
    (_, admin) = (joined("ann"), signed_in("admin"))
    id = id_of("ann")
    admin.send(Server.people.set_role(id, :admin))
    expect admin.send(Server.reset.new_code(id)) fails e and e.kind is :forbidden
    admin.send(Server.people.set_role(id, :keeper))
    anonymous()
      .send(Server.reset.set_password(admin.send(Server.reset.new_code(id)), "a-new-password"))
  })
}

test "a lost code can be replaced, but a disabled account gets none" with scenarios {
  play(() => {
    (_, admin) = (joined("ann"), signed_in("admin"))
    id = id_of("ann")
    lost = admin.send(Server.reset.new_code(id))
    code = admin.send(Server.reset.new_code(id))
    expect anonymous().send(Server.reset.set_password(lost, "another-password")) fails _
    anonymous().send(Server.reset.set_password(code, "another-password"))

    admin.send(Server.people.set_disabled(id, true))
    expect admin.send(Server.reset.new_code(id)) fails e
      and e.message == "That account is disabled. Enable it first."
  })
}

test "a code ends the old password at once, and lasts for a week" with scenarios {
  play(() => {
    (_, _, admin) = (joined("ann"), joined("bo"), signed_in("admin"))
    codes = ["ann", "bo"].map(name => admin.send(Server.reset.new_code(id_of(name))))
    expect anonymous().send(Server.account.sign_in("ann", "a-password")) fails e
      and e.message == "Those details don't match an account."

    move_clock(day * 7 - 1m)
    anonymous().send(Server.reset.set_password(codes[0], "another-password"))
    move_clock(2m)
    expect anonymous().send(Server.reset.set_password(codes[1], "another-password")) fails e
      and e.kind is :invalid
  })
}

test "a code is refused once its maker is disabled, or made a keeper" with scenarios, test_tabs {
  play(() => {
    (_, first, second) = (joined("ann"), signed_in("admin"), with_role("sue", :admin))
    code = second.send(Server.reset.new_code(id_of("ann")))
    first.send(
      each(
        Server.people.set_disabled(id_of("sue"), true),
        Server.people.set_role(id_of("sue"), :keeper),
      )
    )

    tab = open_tab("/forgot-password")
    tab.type("Code", code)
    tab.type("New password", "another-password")
    tab.click("Set password")
    expect tab.is_visible("That code is wrong, used or too old. Ask for another.")
    expect anonymous().send(Server.account.sign_in("ann", "another-password")) fails e
      and e.message == "Those details don't match an account."

    next = first.send(Server.reset.new_code(id_of("ann")))
    anonymous().send(Server.reset.set_password(next, "a-third-password"))
    expect anonymous().send(Server.reset.set_password(next, "a-fourth-password")) fails e
      and e.code == "bad-link"
    anonymous().send(Server.account.sign_in("ann", "a-third-password"))
  })
}

fn reply_to(code: Str, password: Str) -> (Int, Text) {
  reply = anonymous().post_call(Server.reset.set_password(code, password))
  (reply.status(), reply.body)
}

// Sue makes the codes, while the first admin changes her role, disables her and enables her.
test "a code works just while its maker is an enabled admin, and otherwise seems wrong" (
  seed: sim.Seed,
) with scenarios {
  set_time_limit(2m)
  play(() => {
    (_, _, first) = (joined("ann"), with_role("sue", :admin), signed_in("admin"))
    (ann_id, sue_id) = (id_of("ann"), id_of("sue"))
    var rng = random.new(seed), role = Role.admin, is_disabled = false
    var code = signed_in("sue").send(Server.reset.new_code(ann_id))
    for turn in 0..8 {
      if rng.below(2) == 0 {
        role = if role is :admin { Role.all[rng.below(3)] } else { :admin }
        first.send(Server.people.set_role(sue_id, role))
      } else {
        is_disabled = not is_disabled
        first.send(Server.people.set_disabled(sue_id, is_disabled))
      }

      if turn == 4 {
        kill()
        start([])
      }

      typed = [
        copy code,
        code.upper_ascii(),
        code.replace("-", ""),
        " {code.replace("-", " ")} ",
      ][rng.below(4)]
      (password, works) = ("password-{turn}-of-ann", role is :admin and not is_disabled)
      for tried in ["short", password] {
        expect (tried, reply_to(typed, tried) != reply_to("a-guess", tried)) == (tried, works)
      }

      signing_in = anonymous().post_call(Server.account.sign_in("ann", password))
      expect (signing_in.status() == 200) == works
      if works { code = signed_in("sue").send(Server.reset.new_code(ann_id)) }
    }
  })
}

test "a code that's used as its maker is disabled either works, or changes nothing" (seed: sim.Seed)
    with scenarios {
  set_time_limit(2m)
  play(() => {
    (_, first, second) = (joined("ann"), signed_in("admin"), with_role("sue", :admin))
    (code, sue_id) = (second.send(Server.reset.new_code(id_of("ann"))), id_of("sue"))
    replies = simulate(only: [], () => race(seed, 2, i => {
      if i == 0 {
        anonymous().post_call(Server.reset.set_password(code, "another-password"))
      } else {
        first.post_call(Server.people.set_disabled(sue_id, true))
      }
    }))

    refusals = replies.filter(it => it.status() != 200).map(it => (it.status(), it.body))
    signing_in = anonymous().post_call(Server.account.sign_in("ann", "another-password"))
    if signing_in.status() == 200 {
      expect refusals == []
    } else {
      expect refusals == [reply_to("a-guess", "another-password")]
    }
  })
}

test "trying a lapsed code doesn't use up its owner's tries" with scenarios {
  play(() => {
    (_, first, second) = (joined("ann"), signed_in("admin"), with_role("sue", :admin))
    lapsed = second.send(Server.reset.new_code(id_of("ann")))
    first.send(Server.people.set_disabled(id_of("sue"), true))
    wrong = reply_to("a-guess", "another-password")
    for _ in 0..70 { expect reply_to(lapsed, "another-password") == wrong }
    expect reply_to(first.send(Server.reset.new_code(id_of("ann"))), "another-password").0 == 200
  })
}
