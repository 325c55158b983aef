// How the page shows who lives where.
import calls { Edit }
import test_tabs { BrowserTab, css }
import server/scenarios { becomes_true }
import ../../share/design { Look }
import ../../share/samples { winning_rocks }
import ../keeping
import ../shores
import ../helpers/accounts { new_keeper }
import ../helpers/page { click_all, heights, levels, table_row }
import ../helpers/running { play }
import ../helpers/test_shores { bay_plan, limpet_plan, make_shore, mussel_bay }

with scenarios, test_tabs

// Each creature in the picture, under its spot. The picture has 33 columns, and the first two are
// sea.
fn drawn(tab: BrowserTab) -> Map<Int, Look> {
  var by_spot = Map<Int, Look>()
  for nth in 1..=tab.count(css(".picture > *")) {
    resident = ".picture > .resident:nth-child({nth})"
    if tab.count(css(resident)) == 0 { continue }
    moved = (tab.attribute(css(resident), "transform") else "").replace("translate(", "")
    x = moved.cut(' ').0.to_float() else panic("no position")
    address = tab.attribute(css("{resident} image"), "href") else ""
    look =
      Look.all.first_where(it => address == "/creatures/{it.name}.svg") else panic("no picture")
    by_spot[(x / 1200.0 * 33.0).floor().to_int_clamped(0, 33) - 1] = look
  }

  by_spot
}

test "a spot's card says who lives there, and who finds it too wet or too dry" {
  play(() => {
    bay = mussel_bay(winning_rocks)
    tab = bay.ann.open_tab("/shores/{bay.id}")
    tab.click("Look at spot 17")
    expect tab.texts(css(".spot-card p"))[3..] == [
      "Home to: Shore crab, Mussel",
      "Too wet for: Limpet, Periwinkle",
      "Too dry for: Blenny, Anemone",
    ]

    tab.click("Look at spot 7")
    expect tab.is_visible("Home to: Shore crab, Mussel")
    expect tab.texts(css(".about .muted"))[..3] == [
      "Must always be wet",
      "Needs no dry hours, and can bear 2",
      "Needs 2 dry hours, and can bear 4",
    ]
  })
}

test "the picture draws the wished-for creature, or just the one that's pressed in the score" {
  set_time_limit(2m)
  play(() => {
    bay = mussel_bay(winning_rocks)
    tab = bay.kim.open_tab(each("/shores/{bay.id}", "/shores/{bay.id}/change"))
    usual = drawn(tab)
    expect usual.get(17) == :mussel and usual.get(7) == :crab

    tab.click("Blenny 5/5")
    tab.click("Limpet 9/9")
    expect tab.texts(css(".goals [aria-pressed=true]")) == ["Limpet 9/9"]
    expect drawn(tab) == Map.of([9, 12, 18, 19, 20, 21, 22, 23, 25], spot => (spot, Look.limpet))
    tab.click("Limpet 9/9")
    expect drawn(tab) == usual
  })
}

test "a pressed creature stays pressed through the keeper's changes, until it's removed" {
  play(() => {
    bay = mussel_bay(winning_rocks)
    tab = bay.ann.open_tab("/shores/{bay.id}")
    tab.click("Limpet 9/9")
    var plan = bay_plan()
    for name in ["Blenny", "Limpet"] {
      was = copy plan
      plan.creatures.retain(it => it.name != name)
      plan = bay.kim.send(Server.keeping.change(bay.id, :no_loss, Edit.of(was, plan)))
      expect becomes_true(2s, () => tab.count(css(".goals li")) == plan.creatures.size)
      expect (tab.count(css(".resident")) == tab.count(css("image[href*=limpet]")))
        == (name == "Blenny")
    }
  })
}

test "one creature is pressed at a time on a shore whose creatures all have the id 0" {
  play(() => {
    var plan = limpet_plan()
    for edit creature in plan.creatures { creature.id = 0 }

    kim = new_keeper("kim")
    id = make_shore(kim, plan)
    expect kim.send(Server.shores.one(id)).board.design.creatures.all(it => it.id == 0)
    (tab, desk) = (kim.open_tab("/shores/{id}"), kim.open_tab("/shores/{id}/change"))
    tab.click("Anemone 2/9")
    expect tab.texts(css(".goals [aria-pressed=true]")) == ["Anemone 2/9"]
    expect tab.count(css(".resident")) == 2 and tab.count(css("image[href*=anemone]")) == 2

    click_all(desk, ["Remove Limpet", "Save shore"])
    left: List<Text> = ["Blenny 1/5", "Anemone 2/9", "Shore crab 10/12"]
    expect becomes_true(2s, () => tab.texts(css(".goals li")) == left)
    expect tab.texts(css(".goals [aria-pressed=true]")) == ["Anemone 2/9"]
  })
}

test "a hollow's row has everyone who lives anywhere in it, and its hours from least to most" {
  play(() => {
    bay = mussel_bay(winning_rocks)
    tab = bay.ann.open_tab("/shores/{bay.id}")
    tab.click("Hollows")
    expect table_row(tab, "Spots 13–20") == [
      "C, D",
      "12 to 24 hours",
      "0 to 6 hours",
      "Blenny on 14 Anemone on 13–15 Shore crab on 13, 15–17 Mussel on 16–20 Limpet on 18–20",
    ]

    tab.click("Every spot")
    expect table_row(tab, "Spot 17")[2..] == ["4 hours", "Shore crab, Mussel"]
    tab.click("How to play")
    expect tab.is_visible("Leave some air.") and tab.is_visible("Grant the wishes.")
  })
}

test "a shore with no hollows, and a spot that no tide reaches, says so" {
  play(() => {
    tab = new_keeper("kim").open_tab("/new-shore/cove")
    tab.type(heights, "0 1 2 3 4 5 6 12")
    tab.type(levels, "0 0 0 0 0 0 0 6 6 2 6 6 6 6 6 2 6 6 1 1 1 1 1 1")
    tab.click("Save shore")
    expect tab.texts(css(".reading")) == ["09:00 Tide at 2"]
    expect tab.texts(css(".where")) == ["Nowhere yet", "Nowhere yet", "Nowhere yet", "Spot 1"]
    tab.click("Look at spot 8")
    expect tab.texts(css(".spot-card p"))[1..4]
      == ["Wet each day: 0 hours", "Longest dry spell: Always dry", "Home to: Nobody"]
    tab.click("Hollows")
    expect tab.is_visible("There are no hollows yet. Build a wall to make one.")
  })
}
