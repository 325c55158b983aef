// After an outage, each press is a new request.
import calls { Edit }
import test_tabs { BrowserTab, css }
import server/scenarios { TestClient, anonymous, becomes_true, wait }
import ../../share/board { little_cove, put_on }
import ../../share/plan { Plan }
import ../account
import ../keeping
import ../people { Person }
import ../reset
import ../rocks
import ../shores { ShoreView }
import ../supervising
import ../helpers/accounts { id_of, joined, new_keeper, signed_in }
import ../helpers/page { click_all, homes_shown, id_shown, press_copy, shore_name }
import ../helpers/running { play }
import ../helpers/test_shores {
  TestShore, bay_plan, busy_cove, code_of, limpet_cove, make_shore, mussel_bay, reef_plan,
  shore_names, watcher,
}
import ../helpers/texts { no_such_code, unreadable }
import ../playing

with scenarios, test_tabs

const in_doubt = "This may or may not have been saved."

// The press reaches the server, its reply is lost, and the network is down for 45 seconds.
fn with_outage(tab: BrowserTab, press: fn()) {
  tab.set_network(:lost_reply(1))
  press()
  tab.set_network(:offline)
  wait(45s)
  expect tab.has_text(css("body"), in_doubt)
  tab.set_network(:ok)
}

test "a child who joins again after an outage can be removed again" {
  set_time_limit(2m)
  pause = each(1m, 1h)
  play(() => {
    cove = limpet_cove()
    tab = cove.kim.open_tab("/shores/{cove.id}")
    removal = ["Manage ann", "Remove from this shore", "Remove"]
    with_outage(tab, () => click_all(tab, removal))
    code = code_of(cove.kim, cove.id)
    _ = cove.ann.send(Server.playing.join(code))
    wait(pause)
    click_all(tab, removal)
    expect cove.now().players.map(player => player.name) == ["bo"]
    expect cove.ann.send(Server.playing.join(code)) fails e and e.message == no_such_code
  })
}

test "a new code after an outage stops the one on the screen from working" {
  set_time_limit(2m)
  pause = each(1m, 1h)
  play(() => {
    cove = limpet_cove()
    tab = cove.kim.open_tab("/shores/{cove.id}")
    renewal = ["More", "Make a new code", "Make the code"]
    with_outage(tab, () => click_all(tab, renewal))
    wait(pause)
    shown = copy tab.texts(css(".join-code b"))[0]
    expect shown == code_of(cove.kim, cove.id)
    click_all(tab, renewal)
    expect joined("cy").send(Server.playing.join(shown)) fails e and e.message == no_such_code
    expect tab.texts(css(".join-code b")) == [code_of(cove.kim, cove.id)]
  })
}

test "a copy after an outage is a bare one, of the shore as it is then" {
  play(() => {
    bay = mussel_bay()
    tab = bay.kim.open_tab("/shores/{bay.id}")
    with_outage(tab, () => press_copy(tab))
    expect shore_names(bay.kim) == ["Mussel Bay (2)", "Mussel Bay"]
    first_id = copy bay.kim.send(Server.shores.mine())[0].id
    bob = watcher(bay.kim, first_id, "bob")
    bob.send(Server.playing.take_stretch(first_id, 0))
    bob.send(Server.rocks.move(first_id, put_on(1)))
    first = bay.kim.send(Server.shores.one(first_id))

    click_all(tab, ["More", "Change the shore", "Remove Blenny", "Save shore"])
    press_copy(tab)
    made = bay.kim.send(Server.shores.one(id_shown(tab)))
    expect tab.texts(css("h1")) == ["Mussel Bay (3)"] and homes_shown(tab) == [8, 13, 12, 9, 4]
    expect made.players.is_empty() and made.board.rocks.is_empty()
    expect bay.kim.send(Server.shores.one(first_id)) == first
    expect first.board.design.creatures.size == 6 and first.board.rocks == [1]
  })
}

test "a copy that was made in an outage, and then deleted, can be made again" {
  play(() => {
    bay = mussel_bay()
    tab = bay.kim.open_tab("/shores/{bay.id}")
    with_outage(tab, () => press_copy(tab))
    click_all(tab, [
      "Shores", "Mussel Bay (2)", "More", "Delete this shore", "Delete", "Mussel Bay",
    ])
    press_copy(tab)
    expect tab.texts(css("h1")) == ["Mussel Bay (2)"]
    expect shore_names(bay.kim) == ["Mussel Bay (2)", "Mussel Bay"]
  })
}

test "a press straight after an outage makes a second copy" {
  is_offline = each(true, false)  // Otherwise each try reaches the server, and its reply is lost.
  play(() => {
    bay = mussel_bay()
    tab = bay.kim.open_tab("/shores/{bay.id}")
    if is_offline {
      with_outage(tab, () => press_copy(tab))
    } else {
      tab.set_network(:lost_reply(100))
      press_copy(tab)
      wait(2m)
      expect tab.has_text(css("body"), in_doubt)
      tab.set_network(:ok)
    }

    press_copy(tab)
    expect shore_names(bay.kim) == ["Mussel Bay (3)", "Mussel Bay (2)", "Mussel Bay"]
    expect tab.texts(css("h1")) == ["Mussel Bay (3)"] and not tab.screen().contains("may not")
  })
}

// Everything that saves something and can be pressed twice, other than the account's own forms.
type Button =
  | pause
  | start_over
  | free_stretch
  | remove
  | renew_code
  | make_copy
  | make_shore
  | change_shore
  | join
  | leave
  | take_stretch
  | give_up_stretch
  | put_rock
  | set_role
  | disable
  | replace_password

// Kim is an admin here, and Lee keeps Long Reef.
data School { cove: TestShore, lee: TestClient, reef_id: Text }

// Puts things so that the press has something to do, undoing any earlier one.
fn School.get_ready_for(self, button: Button) {
  TestShore { id, kim, ann, bo } = copy @cove
  match button {
    :pause => kim.send(Server.supervising.set_paused(id, false))
    :start_over => ann.send(Server.rocks.move(id, put_on(1)))
    :free_stretch | :remove => {
      _ = ann.send(Server.playing.join(code_of(kim, id)))
      ann.send(Server.playing.give_up_stretch(id))
      ann.send(Server.playing.take_stretch(id, 0))
    }
    :change_shore => @cove.redesign(little_cove())
    :join | :leave => {
      _ = kim.send(Server.playing.join(code_of(@lee, @reef_id)))
      if button is :join { kim.send(Server.playing.leave(@reef_id)) }
    }
    :take_stretch | :give_up_stretch | :put_rock => {
      for person in [copy kim, copy bo] { person.send(Server.playing.give_up_stretch(id)) }
      if button is not :take_stretch { kim.send(Server.playing.take_stretch(id, 1)) }
    }
    :set_role => kim.send(Server.people.set_role(id_of("ann"), :player))
    :disable => kim.send(Server.people.set_disabled(id_of("ann"), false))
    :replace_password => {
      code = kim.send(Server.reset.new_code(id_of("ann")))
      anonymous().send(Server.reset.set_password(code, "a-password"))
    }
    :renew_code | :make_copy | :make_shore => {}
  }
}

// The tab stays where it is if it can, so that the very same button is pressed again.
fn go_to(tab: BrowserTab, button: Button) {
  (heading, links): (Str, List<Str>) = match button {
    :join => ("Your shores", [])
    :leave => ("Long Reef", ["Long Reef"])
    :make_shore => ("Make a shore", ["Make a shore"])
    :change_shore => ("Change Little Cove", ["Little Cove", "More", "Change the shore"])
    :set_role | :disable | :replace_password => ("People", ["People"])
    else => ("Little Cove", ["Little Cove"])
  }

  if tab.is_visible("Done") { tab.click("Done") }
  if tab.texts(css("h1")) != [heading] { click_all(tab, ["Shores"] + links) }
}

fn School.press(self, tab: BrowserTab, button: Button) {
  if button is :change_shore { tab.type("Weather", "misty") }
  if button is :make_shore { tab.type("Shore name", "Gull Bay") }
  if button is :join { tab.type("Shore code", code_of(@lee, @reef_id)) }
  labels: List<Str> = match button {
    :pause => ["Pause building"]
    :start_over => ["More", "Put every rock back", "Put them back"]
    :free_stretch => ["Manage ann", "Free their stretch"]
    :remove => ["Manage ann", "Remove from this shore", "Remove"]
    :renew_code => ["More", "Make a new code", "Make the code"]
    :make_copy => ["More", "Make a copy"]
    :make_shore | :change_shore => ["Save shore"]
    :join => ["Join"]
    :leave => ["More", "Leave this shore", "Leave"]
    :take_stretch => ["Tend B"]
    :give_up_stretch => ["More", "Give up your stretch"]
    :put_rock => ["Put a rock on spot 5"]
    :set_role => ["Change ann", "Make keeper"]
    :disable => ["Change ann", "Disable"]
    :replace_password => ["Change ann", "Replace a forgotten password", "Make a code"]
  }

  click_all(tab, labels)
}

// Something here changes whenever one of those presses is carried out.
fn School.state(self) -> (List<ShoreView>, List<Person>, Int) {
  signing_in = anonymous().post_call(Server.account.sign_in("ann", "a-password"))
  (@cove.kim.send(Server.shores.mine()), @cove.kim.send(Server.people.list()), signing_in.status())
}

test "every press is carried out once, however many before it were left in doubt" {
  set_time_limit(10m)
  (button, is_reloaded) = (each(Button.all), each(false, true))
  play(() => {
    (cove, lee) = (busy_cove(), new_keeper("lee"))
    signed_in("admin").send(Server.people.set_role(id_of("kim"), :admin))
    school = School { reef_id: make_shore(lee, reef_plan()), cove, lee }
    tab = school.cove.kim.open_tab("/")
    for is_lost in [true, true, false, false] {
      school.get_ready_for(button)
      wait(5s)
      if is_reloaded { tab.reload() }
      go_to(tab, button)
      before = school.state()
      if is_lost { tab.set_network(:lost_reply(100)) }
      school.press(tab, button)
      wait(if is_lost { 1m } else { 2s })
      tab.set_network(:ok)

      after = school.state()
      expect (is_lost, after != before) == (is_lost, true)
      if button is :make_copy | :make_shore { expect after.0.size == before.0.size + 1 }
      if button is :put_rock { expect after.0[0].diary.size == before.0[0].diary.size + 1 }
      if is_lost { expect tab.has_text(css("body"), in_doubt) }
    }
  })
}

// Kim's tab on Mussel Bay, where an earlier press is in doubt.
fn doubtful_tab(bay: TestShore) -> BrowserTab {
  tab = bay.kim.open_tab("/shores/{bay.id}")
  with_outage(tab, () => click_all(tab, ["More", "Make a new code", "Make the code"]))
  tab.click("Dismiss")
  wait(10s)
  tab
}

test "after an outage, one press still makes one copy, whatever the network does" {
  set_time_limit(5m)
  play(() => {
    bay = mussel_bay()
    tab = doubtful_tab(bay)
    tab.set_network(each(:ok, :lost_request(1), :lost_reply(1), :lost_reply(3), :repeat(5s)))
    tab.click("More")
    tab.double_click("Make a copy")
    wait(45s)
    expect shore_names(bay.kim) == ["Mussel Bay (2)", "Mussel Bay"]
    expect tab.texts(css("h1")) == ["Mussel Bay (2)"]
  })
}

test "a press that's made as the page gives up on another isn't taken for that one" {
  set_time_limit(2m)
  play(() => {
    bay = mussel_bay()
    tab = bay.kim.open_tab("/shores/{bay.id}")
    tab.set_network(:lost_reply(1))
    press_copy(tab)
    tab.set_network(:offline)
    wait(each(28s, 29s, 30s, 31s))
    press_copy(tab)
    wait(3s)
    tab.set_network(:ok)
    wait(1m)
    expect shore_names(bay.kim) == ["Mussel Bay (3)", "Mussel Bay (2)", "Mussel Bay"]
  })
}

test "after an outage, a form still shows what's wrong at its field, and is cleared once it's saved" {
  set_time_limit(2m)
  is_new = each(true, false)
  play(() => {
    bay = mussel_bay()
    tab = doubtful_tab(bay)
    click_all(tab, if is_new { ["Shores", "Make a shore"] } else { ["More", "Change the shore"] })
    address = tab.address()
    tab.type("Shore name", "\u{2800}")
    tab.click("Save shore")
    expect tab.texts(css("{shore_name} .field-error")) == [unreadable]

    tab.type("Shore name", "Gull Bay")
    tab.double_click("Save shore")
    expect tab.texts(css("h1")) == ["Gull Bay"]
    expect shore_names(bay.kim).size == if is_new { 2 } else { 1 }
    tab.visit(address)
    expect tab.value("Shore name") == if is_new { "Limpet Cove" } else { "Gull Bay" }
    expect not tab.screen().contains("been saved")
  })
}

test "after an outage, a save still doesn't undo another tab's" {
  play(() => {
    bay = mussel_bay()
    tab = doubtful_tab(bay)
    click_all(tab, ["More", "Change the shore"])
    tab.type("Shore name", "Gull Bay")
    tab.set_network(:late_request(1s))
    tab.click("Save shore")
    more_rocks = Edit.of(bay_plan(), Plan { ..bay_plan(), rocks_each: 4 })
    _ = bay.kim.send(Server.keeping.change(bay.id, :no_loss, more_rocks))
    wait(5s)
    expect bay.now().name == "Mussel Bay" and tab.count(css(".form-error")) == 1

    // The first press only says what has changed.
    for _ in 0..2 {
      wait(2s)
      tab.click("Save shore")
    }

    expect bay.now().name == "Gull Bay" and bay.now().board.design.rocks_each == 4
  })
}

test "after an outage and a reload, a new shore's form says that it may have been saved" {
  play(() => {
    tab = new_keeper("kim").open_tab("/new-shore/cove")
    tab.type("Shore name", "Gull Bay")
    with_outage(tab, () => tab.click("Save shore"))
    tab.reload()
    expect becomes_true(15s, () => tab.has_text(css("form"), "This may already have been saved."))
  })
}
