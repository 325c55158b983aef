// before_wishes/ has what a scene left at commit d294ed5, the last before needs and wishes.
// - data/ is the server's folder. Kim keeps a Long Reef, where Ann has put three rocks on spot 8.
// - drafts/ has two half-made shores from Kim's browser: a new Limpet Cove, and a change to that
//   reef. In each, she has typed the name Gull Bay, removed Blenny and any Starfish, and added a
//   creature.
import test_tabs { BrowserTab, css }
import server/scenarios
import ../shores
import ../helpers/accounts { signed_in }
import ../helpers/page { homes_shown, press_copy, table_row }
import ../helpers/running { play_after_upgrade }

with scenarios, test_tabs

const old_data = embed "before_wishes/data/"
const old_drafts = embed "before_wishes/drafts/"

// Kim's tab, with her half-made shores in its storage, and her reef's address.
fn old_browser() -> (BrowserTab, Text) {
  kim = signed_in("kim")
  tab = kim.open_tab("/")
  for (name, bytes) in old_drafts {
    tab.store(:unsent, "stet-draft/{name.replace(".json", "")}", bytes.utf8())
  }

  (tab, "/shores/{kim.send(Server.shores.mine())[0].id}")
}

test "an old Long Reef keeps its homes, its score and its diary" {
  play_after_upgrade(old_data, () => {
    (tab, reef) = old_browser()
    tab.visit(reef)
    expect tab.texts(css(".goals li")) == [
      "Blenny 6/9", "Sea urchin 6/10", "Starfish 13/15", "Anemone 13/17", "Shore crab 19/22",
      "Sea lettuce 19/23", "Mussel 25/27", "Limpet 25/28", "Periwinkle 34/32",
    ]

    expect tab.texts(css(".score")) == ["Happy creatures: 1 of 9"]
    expect not tab.screen().lower_ascii().contains("wish")
    tab.click("Hollows")
    expect table_row(tab, "Spots 9–19")[3].starts_with("Blenny on 9–12, 15 Sea urchin")
    tab.click("Diary")
    expect tab.texts(css(".diary p:first-child"))
      == List.filled(3, Text("ann put a rock on spot 8"))
    expect tab.texts(css(".diary .badge")) == [
      "B gained 6 homes", "C gained 12 homes", "D gained 2 homes", "B gained 8 homes",
      "C gained 10 homes", "B lost 2 homes",
    ]
  })
}

test "a copy of an old Long Reef starts bare, and gets the same homes from the same rocks" {
  play_after_upgrade(old_data, () => {
    (tab, reef) = old_browser()
    tab.visit(reef)
    with_rocks = homes_shown(tab)
    press_copy(tab)
    expect tab.texts(css("h1")) == ["Long Reef (2)"]
    expect homes_shown(tab) == [1, 1, 5, 5, 14, 14, 25, 25, 34]
    expect tab.texts(css(".score")) == ["Happy creatures: 1 of 9"]
    expect not tab.screen().lower_ascii().contains("wish")

    tab.click("Tend B")
    for _ in 0..3 { tab.click("Put a rock on spot 8") }
    expect homes_shown(tab) == [6, 6, 13, 13, 19, 19, 25, 25, 34] and homes_shown(tab) == with_rocks
  })
}

// A browser only puts back a draft's creatures while `design.Creature` has the same name and
// fields.
test "an old half-made shore comes back with its homes, and can be saved" {
  is_new = each(true, false)
  homes: List<Text> = if is_new {
    ["Anemone 2/9", "Shore crab 10/12", "Limpet 14/13", "Starfish 2/3"]
  } else {
    [
      "Sea urchin 6/10", "Anemone 13/17", "Shore crab 19/22", "Sea lettuce 19/23", "Mussel 25/27",
      "Limpet 25/28", "Periwinkle 34/32", "Starfish 13/3",
    ]
  }

  play_after_upgrade(old_data, () => {
    (tab, reef) = old_browser()
    tab.visit(if is_new { "/new-shore/cove" } else { "{reef}/change" })
    expect tab.value("Shore name") == "Gull Bay" and tab.texts(css(".goals li")) == homes
    tab.click("Save shore")
    expect tab.texts(css("h1")) == ["Gull Bay"] and tab.texts(css(".goals li")) == homes
    expect not tab.screen().lower_ascii().contains("wish")
  })
}
