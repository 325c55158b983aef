// After an outage, each press is a new request.
import test_tabs { BrowserTab, css }
import server/scenarios { wait }
import ../share/board { put_on }
import ./account { joined }
import ./copying { homes_shown, id_shown, press_copy, shore_names }
import ./main { play }
import ./playing { code_of, limpet_cove, no_such_code, watcher }
import ./rocks
import ./shores
import ./wishing { bay_with }

with scenarios, test_tabs

const in_doubt = "This may or may not have been saved."

// The press reaches the server, its reply is lost, and the network is down for 45 seconds.
fn with_outage(tab: BrowserTab, press: fn()) {
  tab.set_network(:lost_reply(1))
  press()
  tab.set_network(:offline)
  wait(45s)
  expect tab.has_text(css("body"), in_doubt)
  tab.set_network(:ok)
}

fn click_all(tab: BrowserTab, labels: [Str]) {
  for label in labels { tab.click(label) }
}

test "a child who joins again after an outage can be removed again" {
  set_time_limit(2m)
  pause = each(1m, 1h)
  play(() => {
    cove = limpet_cove()
    tab = cove.kim.open_tab("/shores/{cove.id}")
    removal = ["Manage ann", "Remove from this shore", "Remove"]
    with_outage(tab, () => click_all(tab, removal))
    code = code_of(cove.kim, cove.id)
    _ = cove.ann.send(Server.playing.join(code))
    wait(pause)
    click_all(tab, removal)
    expect cove.now().players.map(player => player.name) == ["bo"]
    expect cove.ann.send(Server.playing.join(code)) fails e and e.message == no_such_code
  })
}

test "a new code after an outage stops the one on the screen from working" {
  set_time_limit(2m)
  pause = each(1m, 1h)
  play(() => {
    cove = limpet_cove()
    tab = cove.kim.open_tab("/shores/{cove.id}")
    renewal = ["More", "Make a new code", "Make the code"]
    with_outage(tab, () => click_all(tab, renewal))
    wait(pause)
    shown = copy tab.texts(css(".join-code b"))[0]
    expect shown == code_of(cove.kim, cove.id)
    click_all(tab, renewal)
    expect joined("cy").send(Server.playing.join(shown)) fails e and e.message == no_such_code
    expect tab.texts(css(".join-code b")) == [code_of(cove.kim, cove.id)]
  })
}

test "a copy after an outage is a bare one, of the shore as it is then" {
  play(() => {
    bay = bay_with([])
    tab = bay.kim.open_tab("/shores/{bay.id}")
    with_outage(tab, () => press_copy(tab))
    expect shore_names(bay.kim) == ["Mussel Bay (2)", "Mussel Bay"]
    first_id = copy bay.kim.send(Server.shores.mine())[0].id
    bob = watcher(bay.kim, first_id, "bob")
    bob.send(Server.playing.take_stretch(first_id, 0))
    bob.send(Server.rocks.move(first_id, put_on(1)))
    first = bay.kim.send(Server.shores.one(first_id))

    click_all(tab, ["More", "Change the shore", "Remove Blenny", "Save shore"])
    press_copy(tab)
    made = bay.kim.send(Server.shores.one(id_shown(tab)))
    expect tab.texts(css("h1")) == ["Mussel Bay (3)"] and homes_shown(tab) == [8, 13, 12, 9, 4]
    expect made.players.is_empty() and made.board.rocks.is_empty()
    expect bay.kim.send(Server.shores.one(first_id)) == first
    expect first.board.design.creatures.size == 6 and first.board.rocks == [1]
  })
}

test "a copy that was made in an outage, and then deleted, can be made again" {
  play(() => {
    bay = bay_with([])
    tab = bay.kim.open_tab("/shores/{bay.id}")
    with_outage(tab, () => press_copy(tab))
    click_all(tab, [
      "Shores", "Mussel Bay (2)", "More", "Delete this shore", "Delete", "Mussel Bay",
    ])
    press_copy(tab)
    expect tab.texts(css("h1")) == ["Mussel Bay (2)"]
    expect shore_names(bay.kim) == ["Mussel Bay (2)", "Mussel Bay"]
  })
}

test "a press straight after an outage makes a second copy" {
  play(() => {
    bay = bay_with([])
    tab = bay.kim.open_tab("/shores/{bay.id}")
    with_outage(tab, () => press_copy(tab))
    press_copy(tab)
    expect tab.texts(css("h1")) == ["Mussel Bay (3)"] and shore_names(bay.kim).size == 3
  })
}
