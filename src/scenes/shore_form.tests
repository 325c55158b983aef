// How a keeper types or draws a shore and its creatures. wish_form.tests has the wishes.
import test_tabs { css }
import server/scenarios { wait }
import ../helpers/accounts { new_keeper }
import ../helpers/page { click_all, creature_name, creature_need, heights, levels }
import ../helpers/running { play }
import ../helpers/test_shores { busy_cove }

with scenarios, test_tabs

test "a keeper types in a shore, and is told of a mistake on the way" {
  play(() => {
    tab = new_keeper("kim").open_tab("/")
    tab.click("Make a shore")
    tab.click("Long Reef")
    expect tab.value("Stretches") == "6"
    tab.click("Limpet Cove")
    tab.type("Shore name", "Gull Bay")
    tab.type(heights, "0, 3, 1, 1, 5, 2, 2, 9")
    tab.type(levels, "4 4 0")
    tab.click("Save shore")
    expect tab.is_visible("Enter 24 tide levels, each a whole number from 0 to 12.")

    tab.type(levels, "4 4" + " 0".repeat(22))
    tab.type("Weather", "misty")
    for name in ["Anemone", "Shore crab", "Limpet"] { tab.click("Remove {name}") }
    tab.click("Add a creature")
    tab.click("Save shore")
    expect tab.texts(css("h1")) == ["Gull Bay"] and tab.texts(css("h3")) == ["Blenny", "Starfish"]
    expect tab.texts(css(".where")) == ["Spots 3–4", "Spots 3–4"]
  })
}

test "a keeper draws the ground in one stroke" {
  set_time_limit(2m)
  play(() => {
    tab = new_keeper("kim").open_tab("/new-shore/cove")
    tab.resize(1280, 1400)
    tab.type(heights, "0 12 0 0 12 0 0 0")
    tab.drag(
      css(".card:first-child .painter :nth-child(2)"),
      css(".card:first-child .painter :nth-child(5)"),
    )
    expect tab.value(heights) == "0 6 6 6 6 0 0 0"
  })
}

test "an added creature gets a name that the shore doesn't have yet" {
  play(() => {
    tab = new_keeper("kim").open_tab("/new-shore/cove")
    tab.type(css("{creature_name(0)} input"), " STARFISH 2\u{a0}")
    for _ in 0..3 { tab.click("Add a creature") }
    tab.click("Save shore")
    expect tab.texts(css("h3"))[4..] == ["Starfish", "Starfish 3", "Starfish 4"]
  })
}

test "the form lets a shore have ten creatures at most, and one at least" {
  play(() => {
    tab = new_keeper("kim").open_tab("/new-shore/reef")
    tab.click("Add a creature")
    expect tab.count(css(".creature")) == 10 and tab.is_disabled("Add a creature")
    tab.click("Remove Blenny")
    expect tab.is_enabled("Add a creature")

    tab.click("Limpet Cove")
    click_all(tab, ["Remove Blenny", "Remove Anemone", "Remove Shore crab"])
    expect tab.is_disabled("Remove Limpet")
  })
}

test "a half-typed need goes with its creature" {
  play(() => {
    tab = new_keeper("kim").open_tab("/new-shore/cove")
    tab.type(css("{creature_need(0)} input"), "")
    tab.click("Remove Blenny")
    tab.click("Save shore")
    expect tab.texts(css("h3")) == ["Anemone", "Shore crab", "Limpet"]
  })
}

test "an edit stays with its creature when another tab removes the one above" {
  play(() => {
    cove = busy_cove()
    address = "/shores/{cove.id}/change"
    (desk, laptop) = (cove.kim.open_tab(address), cove.kim.open_tab(address))
    crab_dry_hours = css(".creature:nth-of-type(2) > div:nth-of-type(3) input")
    desk.type(crab_dry_hours, "3")
    desk.type(css("{creature_need(1)} input"), "2")
    laptop.click("Remove Blenny")
    laptop.click("Save shore")

    // The first press only says that the shore has changed.
    for _ in 0..2 {
      wait(2s)
      desk.click("Save shore")
    }

    saved = cove.now().board.design
    expect saved.creatures.map(it => "{it.name} {saved.need_of(it)} to {it.dry_hours}")
      == ["Crab 2 to 3", "Limpet 0 to 9"]
  })
}
