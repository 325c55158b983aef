// Needs and wishes, as they're played on Mussel Bay.
import calls { Edit }
import test_tabs { BrowserTab, css }
import server/scenarios { becomes_true }
import ../../share/board { put_on, take_from }
import ../../share/samples { winning_rocks }
import ../keeping
import ../playing
import ../rocks
import ../helpers/running { play }
import ../helpers/test_shores { bay_plan, mussel_bay, watcher }

with scenarios

test "the keeper can wish for the most, which keeps the rocks and the diary, and a player can't" {
  play(() => {
    bay = mussel_bay(winning_rocks)
    before = bay.now()
    var plan = bay_plan()
    for stretch, most in [5, 3, 4, 5, 5, 4] { plan.wishes[stretch].homes = most }

    change = Server.keeping.change(bay.id, :no_loss, Edit.of(bay_plan(), plan))
    expect bay.ann.send(change) fails e and e.message == "Only this shore's keeper can do that."
    expect bay.now() == before
    expect bay.kim.send(change) == plan
    expect bay.now().board.rocks == winning_rocks and bay.now().diary == before.diary
  })
}

test "everyone sees each wish, and a child sees their own by their bucket" with test_tabs {
  play(() => {
    bay = mussel_bay()
    (desk, tab) = (bay.kim.open_tab("/shores/{bay.id}"), bay.ann.open_tab("/shores/{bay.id}"))
    all: List<Text> = [
      "Wish: 4 homes for Shore crab 3/4", "Wish: 3 homes for Blenny 1/3",
      "Wish: 3 homes for Anemone 1/3", "Wish: 5 homes for Mussel 4/5",
      "Wish: 4 homes for Limpet 3/4", "Wish: 4 homes for Periwinkle 3/4",
    ]

    expect tab.texts(css(".picker .wish")) == all and tab.texts(css(".crew .wish")) == all
    expect tab.texts(css(".score")) == ["Happy creatures: 3 of 6 Wishes granted: 0 of 6"]
    tab.click("Tend C")
    expect tab.texts(css(".bucket .wish")) == ["Your wish: 3 homes for Anemone 1/3"]
    for _ in 0..2 { tab.click("Put a rock on spot 12") }
    expect tab.texts(css(".bucket .wish")) == ["Your wish: 3 homes for Anemone 3/3 granted"]
    expect becomes_true(2s, () => desk.texts(css(".crew .wish .success")) == ["3/3 granted"])
    expect desk.texts(css(".picker .wish")).size == 5 and desk.count(css(".bucket")) == 0
  })
}

test "the shore thrives with nobody tending it, but only while every wish is granted"
    with test_tabs {
  play(() => {
    bay = mussel_bay(winning_rocks)
    (home, tab) = (bay.kim.open_tab("/"), bay.kim.open_tab("/shores/{bay.id}"))
    expect tab.texts(css(".thriving .score")) == ["The shore is thriving! Wishes granted: 6 of 6"]
    expect home.texts(css(".tile .success")) == ["The shore is thriving!", "Wishes granted: 6 of 6"]

    bay.ann.send(Server.playing.take_stretch(bay.id, 3))
    bay.ann.send(Server.rocks.move(bay.id, take_from(15)))
    expect becomes_true(2s, () => tab.count(css(".thriving")) == 0)
    expect tab.texts(css(".score")) == ["Happy creatures: 6 of 6 Wishes granted: 5 of 6"]
    expect tab.texts(css(".crew .wish"))[3] == "Wish: 5 homes for Mussel 4/5"
    expect becomes_true(2s, () => home.count(css(".tile .success")) == 0)
    expect home.texts(css(".tile .badge"))
      == ["Happy creatures: 6 of 6", "Wishes granted: 5 of 6", "1 player"]
  })
}

// What the diary's entry says after its move, counting from the newest.
fn news(tab: BrowserTab, entry: Int) -> List<Text> {
  tab.texts(css(".diary li:nth-child({entry}) .badge"))
}

test "the diary says whose wishes a move granted or spoiled, and keeps that" with test_tabs {
  play(() => {
    bay = mussel_bay()
    (ann, bob) = (copy bay.ann, watcher(bay.kim, bay.id, "bob"))
    ann.send(Server.playing.take_stretch(bay.id, 2))
    bob.send(Server.playing.take_stretch(bay.id, 3))
    for _ in 0..2 { ann.send(Server.rocks.move(bay.id, put_on(11))) }
    bob.send(Server.rocks.move(bay.id, put_on(15)))
    ann.send(Server.rocks.move(bay.id, put_on(11)))
    tab = bob.open_tab("/shores/{bay.id}")
    expect tab.texts(css(".bucket .wish")) == ["Your wish: 5 homes for Mussel 1/5"]
    tab.click("Diary")
    expect news(tab, 1)
      == ["C lost 2 homes", "D lost 5 homes", "E lost 1 home", "D's wish was spoiled"]

    ann.send(Server.rocks.move(bay.id, take_from(11)))
    before = bay.now()
    var plan = bay_plan()
    plan.wishes[3].creature_id = none
    _ = bay.kim.send(Server.keeping.change(bay.id, :no_loss, Edit.of(bay_plan(), plan)))
    expect bay.now().board.rocks == before.board.rocks and bay.now().diary == before.diary
    expect becomes_true(2s, () => tab.count(css(".bucket .wish")) == 0)
    expect List.filled_by(5, i => news(tab, 5 - i).filter(text => text.contains("wish")).join(", "))
      == [
        "",
        "C's wish was granted",
        "D's wish was granted",
        "D's wish was spoiled",
        "D's wish was granted",
      ]
  })
}

test "a move can spoil a wish without changing any count of homes" with test_tabs {
  play(() => {
    bay = mussel_bay(winning_rocks + [5])
    tab = bay.ann.open_tab("/shores/{bay.id}")
    tab.click("Diary")
    expect news(tab, 1) == ["B's wish was spoiled"]
  })
}
