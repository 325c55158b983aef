// How a keeper sets Mussel Bay's wishes in the form.
import test_tabs { BrowserTab, css }
import server/scenarios { wait }
import ../../share/design { Creature, CreatureName }
import ../../share/plan { GroundText, TidesText }
import ../../share/samples { winning_rocks }
import ../../share/words
import ../keeping
import ../shores
import ../helpers/accounts { new_keeper }
import ../helpers/page { creature_name, creature_need, heights }
import ../helpers/running { play }
import ../helpers/test_shores { TestShore, bay_plan, mussel_bay }
import ../helpers/texts { impossible }

with scenarios, test_tabs

fn mosts(tab: BrowserTab) -> Text {
  tab.texts(css(".wish-fields output")).map(text => text.replace("At most ", "")).join(" ")
}

fn saving_errors(tab: BrowserTab) -> List<Text> {
  tab.click("Save shore")
  tab.texts(css(".field-error, .form-error"))
}

fn saved_wishes(bay: TestShore) -> List<Text> {
  design = bay.now().board.design
  design.wishes.map(wish => {
    (creature, homes) = design.wish_of(wish.stretch) else panic("its creature is there")
    "{words.stretch_letter(wish.stretch)} {homes} {creature.name}"
  })
}

test "the form gives each wish's most as the keeper types, and refuses a wish for more" {
  is_new = each(true, false)
  play(() => {
    bay = mussel_bay()
    before = bay.kim.send(Server.shores.mine())
    tab = bay.kim.open_tab(if is_new { "/new-shore/cove" } else { "/shores/{bay.id}/change" })
    if is_new { tab.click("Mussel Bay") }
    expect mosts(tab) == "5 3 4 5 5 4" and tab.count(css("output.danger")) == 0

    tab.type("Homes in B", "")
    expect mosts(tab) == "5 3 4 5 5 4"
    tab.type("Homes in B", "0")
    expect saving_errors(tab) == ["Wish for 1 home or more."]
    tab.type("Homes in B", "4")
    expect tab.texts(css("output.danger")) == ["At most 3"]
    expect saving_errors(tab) == [impossible("B", 3)] and tab.is_focused("Homes in B")
    tab.type("Homes in B", "3")

    tab.type("A wishes for", "Periwinkle")
    tab.type("Homes in A", "1")
    expect mosts(tab) == "0 3 4 5 5 4" and saving_errors(tab) == [impossible("A", 0)]
    tab.type("A wishes for", "Shore crab")

    tab.type("Weather", "mild")
    expect saving_errors(tab) == [impossible("D", 4)]
    tab.type("Weather", "sunny")

    tab.type(css("{creature_need(3)} input"), "7")
    expect mosts(tab) == "5 3 4 0 5 4" and saving_errors(tab).size == 1
    expect tab.count(css("{creature_need(3)} .field-error")) == 1
    expect bay.kim.send(Server.shores.mine()) == before
  })
}

test "a wish follows a renamed creature, and goes with a removed one" {
  play(() => {
    bay = mussel_bay(winning_rocks)
    before = bay.now()
    tab = bay.kim.open_tab("/shores/{bay.id}/change")
    tab.type(css("{creature_name(3)} input"), "Barnacle")
    tab.click("Remove Blenny")
    expect tab.value("B wishes for") == "" and mosts(tab) == "5 4 5 5 4"
    expect saving_errors(tab) == []
    expect saved_wishes(bay)
      == ["A 4 Shore crab", "C 3 Anemone", "D 5 Barnacle", "E 4 Limpet", "F 4 Periwinkle"]
    expect tab.texts(css(".score")) == ["The shore is thriving! Wishes granted: 5 of 5"]
    expect bay.now().board.rocks == winning_rocks and bay.now().diary == before.diary
  })
}

test "a wish goes with its stretch, and the others are judged by their new spots" {
  play(() => {
    bay = mussel_bay()
    tab = bay.kim.open_tab("/shores/{bay.id}/change")
    tab.type("Stretches", "5")
    expect not tab.is_visible("F wishes for") and mosts(tab) == "6 2 4 4 3"
    expect saving_errors(tab) == [impossible("B", 2)]
    for (letter, homes) in [("B", "2"), ("D", "4"), ("E", "3")] {
      tab.type("Homes in {letter}", homes)
    }

    expect saving_errors(tab) == []
    expect saved_wishes(bay)
      == ["A 4 Shore crab", "B 2 Blenny", "C 3 Anemone", "D 4 Mussel", "E 3 Limpet"]

    tab.visit("/shores/{bay.id}/change")
    tab.type("Stretches", "6")
    expect tab.value("F wishes for") == "" and saving_errors(tab) == []
    expect saved_wishes(bay).size == 5
  })
}

test "a half-typed wish doesn't stop the form once it's gone" {
  play(() => {
    tab = new_keeper("kim").open_tab("/new-shore/cove")
    tab.type("B wishes for", "Limpet")
    tab.type("Homes in B", "")
    each(
      tab.type("B wishes for", "No wish"),
      tab.click("Remove Limpet"),
      tab.type("Stretches", "1"),
    )
    expect saving_errors(tab) == [] and tab.texts(css("h1")) == ["Limpet Cove"]
  })
}

test "a half-made wish for a new creature outlasts a reload, and a slip in the number of stretches" {
  play(() => {
    kim = new_keeper("kim")
    tab = kim.open_tab("/new-shore/bay")
    tab.click("Add a creature")
    tab.type("B wishes for", "No wish")
    tab.type("C wishes for", "Starfish")
    tab.type("Homes in F", "2")
    for count in ["", "5", "6"] { tab.type("Stretches", count) }
    tab.reload()
    expect tab.value("Homes in F") == "2" and tab.value("B wishes for") == ""

    // The starfish bears what an anemone does.
    expect mosts(tab) == "5 4 5 5 4" and saving_errors(tab) == []
    expect kim.send(Server.shores.mine())[0].board.design.wish_of(2)?.0.name == "Starfish"
  })
}

test "a wish goes when another tab removes its creature, and the rest of the edit is saved" {
  play(() => {
    bay = mussel_bay()
    address = "/shores/{bay.id}/change"
    (desk, laptop) = (bay.kim.open_tab(address), bay.kim.open_tab(address))
    desk.type("A wishes for", "Blenny")
    desk.type("Homes in C", "2")
    laptop.click("Remove Blenny")
    laptop.click("Save shore")

    // The first press only says that the shore has changed.
    for _ in 0..2 {
      wait(2s)
      desk.click("Save shore")
    }

    expect saved_wishes(bay) == ["C 2 Anemone", "D 5 Mussel", "E 4 Limpet", "F 4 Periwinkle"]
  })
}

// `stet profile src/scenes/wish_form.tests --only largest` times these keystrokes. Only one tide
// comes in, and pools last, so a blenny needs a wall of one rock on its seaward side.
test "the most follows the typing on the largest shore" {
  play(() => {
    var plan = bay_plan()
    plan.creatures = List.filled_by(10, id => Creature {
      ..plan.creatures[0],
      id,
      name: CreatureName.of("Blenny {id}") else never,
    })

    (plan.needs, plan.stretch_count, plan.rocks_each, plan.weather) = ([], 8, 20, :misty)
    plan.ground = GroundText.of("0 ".repeat(48)) else panic("that's 48 heights")
    plan.tides = TidesText.of("12" + " 0".repeat(23)) else panic("that's 24 tides")
    for edit wish in plan.wishes { (wish.creature_id, wish.homes) = (wish.stretch, 5) }

    kim = new_keeper("kim")
    tab = kim.open_tab("/shores/{kim.send(Server.keeping.create(plan))}/change")
    expect mosts(tab) == "5 6 6 6 6 6 6 6"
    tab.type("Homes in H", "6")
    expect tab.count(css("output.danger")) == 0
    tab.type(heights, "0 ".repeat(45) + "12 0 0")
    expect mosts(tab) == "5 6 6 6 6 6 6 3"
  })
}

test "a creature that's kept against another tab's removal keeps its need" {
  play(() => {
    bay = mussel_bay()
    address = "/shores/{bay.id}/change"
    (desk, laptop) = (bay.kim.open_tab(address), bay.kim.open_tab(address))
    desk.type(css("{creature_name(3)} input"), "Barnacle")
    laptop.click("Remove Mussel")
    laptop.click("Save shore")
    wait(2s)
    desk.click("Save shore")

    // It asks about the creature, and about its need.
    for _ in 0..2 {
      desk.click(css(".form-error:last-child button", text: "Keep mine"))
    }

    expect saving_errors(desk) == []
    saved = bay.now().board.design
    expect saved.creatures.map(it => "{it.name} {saved.need_of(it)}").has("Barnacle 4")
  })
}
