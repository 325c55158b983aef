import random
import sim
import test_tabs { BrowserTab, css }
import server/scenarios { becomes_true, wait }
import ../share/board { little_cove, put_on }
import ../share/design { CreatureName, Need }
import ./rocks
import ./shores
import ./helpers/accounts { can_join_as, new_keeper }
import ./helpers/page { creature_name, creature_need, heights, levels, shore_name }
import ./helpers/running { play }
import ./helpers/test_shores { busy_cove, little_plan, make_shore, reef_plan, refusal_of }
import ./helpers/texts { chars_with, unreadable }

with scenarios

const warning = "Saving this puts everyone's rocks back in their buckets."

test "a keeper types in a shore, and is told of a mistake on the way" with test_tabs {
  play(() => {
    tab = new_keeper("kim").open_tab("/")
    tab.click("Make a shore")
    tab.click("Long Reef")
    expect tab.value("Stretches") == "6"
    tab.click("Limpet Cove")
    tab.type("Shore name", "Gull Bay")
    tab.type(heights, "0, 3, 1, 1, 5, 2, 2, 9")
    tab.type(levels, "4 4 0")
    tab.click("Save shore")
    expect tab.is_visible("Enter 24 tide levels, each a whole number from 0 to 12.")

    tab.type(levels, "4 4" + " 0".repeat(22))
    tab.type("Weather", "misty")
    for name in ["Anemone", "Shore crab", "Limpet"] { tab.click("Remove {name}") }
    tab.click("Add a creature")
    tab.click("Save shore")
    expect tab.texts(css("h1")) == ["Gull Bay"] and tab.texts(css("h3")) == ["Blenny", "Starfish"]
    expect tab.texts(css(".where")) == ["Spots 3–4", "Spots 3–4"]
  })
}

test "a keeper draws the ground in one stroke" with test_tabs {
  set_time_limit(2m)
  play(() => {
    tab = new_keeper("kim").open_tab("/new-shore/cove")
    tab.resize(1280, 1400)
    tab.type(heights, "0 12 0 0 12 0 0 0")
    tab.drag(
      css(".card:first-child .painter :nth-child(2)"),
      css(".card:first-child .painter :nth-child(5)"),
    )
    expect tab.value(heights) == "0 6 6 6 6 0 0 0"
  })
}

// Opens the form for a new shore or a saved one, and makes each kind of edit without saving.
fn half_made(is_new: Bool) -> BrowserTab {
  kim = new_keeper("kim")
  tab = kim.open_tab(
    if is_new { "/new-shore/cove" } else { "/shores/{make_shore(kim, little_plan())}/change" }
  )
  tab.type("Shore name", "Gull Bay")
  tab.type("Weather", "misty")
  tab.type(heights, "0 3 1 1 5 2 2 9")
  tab.click("Remove Blenny")
  tab.click("Add a creature")
  tab.type(css("{creature_need(tab.count(css(".creature")) - 1)} input"), "1")
  tab
}

fn is_half_made(tab: BrowserTab) -> Bool {
  tab.value("Shore name") == "Gull Bay"
    and tab.value("Weather") == "misty"
    and tab.value(heights) == "0 3 1 1 5 2 2 9"
    and tab.is_visible("Remove Starfish")
    and tab.value(css("{creature_need(tab.count(css(".creature")) - 1)} input")) == "1"
    and not tab.is_visible("Remove Blenny")
}

test "a half-made shore outlasts a reload, until it's saved or canceled" with test_tabs {
  set_time_limit(2m)
  is_new = each(true, false)
  play(() => {
    tab = half_made(is_new)
    address = tab.address()
    tab.reload()
    expect is_half_made(tab)

    ending = each("Save shore", "Cancel")
    tab.click(ending)
    expect (tab.texts(css("h1")) == ["Gull Bay"]) == (ending == "Save shore")
    tab.visit(address)
    expect (tab.value("Shore name") == "Gull Bay") == (ending == "Save shore" and not is_new)
  })
}

test "a half-made shore outlasts a look at another sample" with test_tabs {
  play(() => {
    tab = half_made(true)
    tab.click("Long Reef")
    expect tab.value("Shore name") == "Long Reef"
    tab.click("Limpet Cove")
    expect is_half_made(tab)
  })
}

test "rocks stay through a change, unless their ground, stretch or supply goes" {
  play(() => {
    cove = busy_cove()
    for spot in [1, 2] { cove.ann.send(Server.rocks.move(cove.id, put_on(spot))) }
    cove.redesign(Design { ..little_cove(), weather: :misty, rocks_each: 2 })
    expect cove.now().board.rocks == [1, 2] and cove.now().diary.size == 2

    cove.redesign(
      each(
        Design { ..little_cove(), rocks_each: 1 },
        Design { ..little_cove(), stretch_count: 3 },
        Design { ..little_cove(), ground: [1, 1, 1, 1, 1, 1, 1, 1] },
      )
    )
    expect cove.now().board.rocks.is_empty() and cove.now().diary.is_empty()
    expect cove.now().players.map(player => player.stretch) == [some(0), some(1)]
  })
}

test "a keeper is warned before rocks go back, and a player whose stretch goes is left watching"
    with test_tabs {
  play(() => {
    cove = busy_cove()
    cove.bo.send(Server.rocks.move(cove.id, put_on(5)))
    tab = cove.kim.open_tab("/shores/{cove.id}/change")
    expect not tab.is_visible(warning)
    tab.type("Stretches", "1")
    expect tab.is_visible(warning)
    tab.click("Save shore")
    tab.click("Put them back")
    expect tab.texts(css(".crew b")) == ["ann", "bo"]
    expect tab.texts(css(".crew small")) == ["5 homes, 5 rocks left", "Watching"]
  })
}

test "a change that gave no warning is stopped if a late rock means that all would go back"
    with test_tabs {
  play(() => {
    cove = busy_cove()
    cove.ann.send(Server.rocks.move(cove.id, put_on(1)))
    cove.bo.send(Server.rocks.move(cove.id, put_on(5)))
    tab = cove.kim.open_tab("/shores/{cove.id}/change")
    tab.type("Rocks for each", "1")
    expect not tab.is_visible(warning)

    tab.set_network(:late_request(2s))
    tab.click("Save shore")
    cove.bo.send(Server.rocks.move(cove.id, put_on(5)))
    wait(10s)
    expect cove.now().board.rocks == [1, 5, 5] and tab.is_visible(warning)

    tab.set_network(:ok)
    tab.click("Save shore")
    tab.click("Put them back")
    expect cove.now().board.rocks.is_empty() and cove.now().board.design.rocks_each == 1
  })
}

test "a warning that a child's move has only just brought up is asked about" with test_tabs {
  play(() => {
    cove = busy_cove()
    tab = cove.kim.open_tab("/shores/{cove.id}/change")
    tab.type("Stretches", "4")
    cove.ann.send(Server.rocks.move(cove.id, put_on(1)))
    wait(1s)
    tab.click("Save shore")
    expect cove.now().board.rocks == [1] and tab.is_visible(warning)
    wait(1s)
    tab.click("Put them back")
    expect cove.now().board.design.stretch_count == 4
  })
}

test "a change is refused from a player, from a form that's behind, or with no creatures" {
  play(() => {
    cove = busy_cove()
    was = cove.kim.send(Server.keeping.plan_of(cove.id))
    renaming = Server.keeping.change(cove.id, :no_loss, Edit.of(was, Plan { ..was, name: "Mine" }))
    expect cove.ann.send(renaming) fails e and e.kind is :forbidden

    emptying = Server.keeping.change(cove.id, :no_loss, Edit.of(was, Plan { ..was, creatures: [] }))
    expect cove.kim.send(emptying) fails e and e.message == "A shore needs from 1 to 10 creatures."
    cove.redesign(Design { ..little_cove(), weather: :misty })
    expect cove.kim.send(renaming) fails e and e.code == "changed_elsewhere"
  })
}

test "the form says which name can't be read, or is another creature's" with test_tabs {
  set_time_limit(2m)
  is_new = each(true, false)
  play(() => {
    kim = new_keeper("kim")
    tab = kim.open_tab(
      if is_new { "/new-shore/reef" } else { "/shores/{make_shore(kim, reef_plan())}/change" }
    )
    before = kim.send(Server.shores.mine())
    for (field, wrong, message, right) in [
      (Text(shore_name), "\u{2800}", unreadable, "שונית"),
      (creature_name(4), "Crab\u{202e}", unreadable, "Étoile de mer"),
      (creature_name(7), "mussel", "Another creature is called Mussel.", "Limpet"),
    ] {
      tab.type(css("{field} input"), wrong)
      tab.click("Save shore")
      expect tab.texts(css("{field} .field-error")) == [message]
      expect tab.count(css(".field-error")) == 1 and kim.send(Server.shores.mine()) == before
      tab.type(css("{field} input"), right)
    }

    tab.click("Save shore")
    expect tab.texts(css("h1")) == ["שונית"] and tab.texts(css("h3")).has("Étoile de mer")
  })
}

test "renaming either of two creatures that share a name lets the form be saved" with test_tabs {
  play(() => {
    tab = new_keeper("kim").open_tab("/new-shore/reef")
    tab.click("Add a creature")
    tab.type(css("{creature_name(9)} input"), "Starfish")
    tab.click("Save shore")
    expect tab.is_visible("Another creature is called Starfish.")
    tab.type(css("{creature_name(each(2, 9))} input"), "Sun star")
    tab.click("Save shore")
    expect tab.texts(css("h3")).has("Sun star") and tab.texts(css("h3")).has("Starfish")
  })
}

test "an added creature gets a name that the shore doesn't have yet" with test_tabs {
  play(() => {
    tab = new_keeper("kim").open_tab("/new-shore/cove")
    tab.type(css("{creature_name(0)} input"), " STARFISH 2\u{a0}")
    for _ in 0..3 { tab.click("Add a creature") }
    tab.click("Save shore")
    expect tab.texts(css("h3"))[4..] == ["Starfish", "Starfish 3", "Starfish 4"]
  })
}

test "a shore or a creature can have just the names that a new account can" (seed: sim.Seed) {
  set_time_limit(2m)
  kinds = [
    chars_with(["Cc", "Zl", "Zp"]),
    chars_with(["Bidi_Control"]),
    chars_with(["Cf"]),
    chars_with(["White_Space"]),
    List<Char>() + ['\u{2800}', '\u{3164}', '\u{301}'],
    List<Char>() + ['R', 'É', 'ש', '李', '7', '🦀'],
  ]

  play(() => {
    kim = new_keeper("kim")
    id = make_shore(kim, little_plan())
    var rng = random.new(seed)
    for turn in 0..12 {
      drawn = List.filled_by(2, _ => {
        kind = kinds[rng.below(kinds.size)]
        kind[rng.below(kind.size)]
      })

      name = CreatureName.of("{drawn[0]}{"Reef".repeat(rng.below(2))}{drawn[1]}") else continue
      var plan = little_plan()
      row = rng.below(4)
      if row == 3 { plan.name = name } else { plan.creatures[row].name = name }
      field = if row == 3 { "name" } else { "creatures[{row}].name" }
      expected = if can_join_as(name, "child{turn}") { none } else { some(field) }
      expect (name, refusal_of(kim, id, plan)?.0) == (name, expected)
    }
  })
}

test "no two of a shore's creatures have one name, whatever its case and the spaces at its ends" {
  set_time_limit(2m)
  play(() => {
    kim = new_keeper("kim")
    id = make_shore(kim, little_plan())
    for (first, second) in [(0, 1), (0, 2), (1, 2)] {
      var plan = Plan("Étoile", little_cove())
      plan.creatures[first].name = "Étoile"
      for same in ["Étoile", "éTOILE", " Étoile\u{a0}", "E\u{301}toile"] {
        plan.creatures[second].name = same
        expect (same, refusal_of(kim, id, plan)?.0) == (same, some("creatures[{second}].name"))
      }

      for different in ["Etoile", "Étoile 2", "Ét\u{43e}ile"] {
        plan.creatures[second].name = different
        expect refusal_of(kim, id, plan) is none
      }
    }
  })
}

test "a creature can need up to the dry hours that it can bear, and no more" with test_tabs {
  play(() => {
    cove = busy_cove()
    cove.bo.send(Server.rocks.move(cove.id, put_on(7)))
    before = cove.now()
    var plan = little_plan()
    plan.needs[2].dry_hours = 10
    expect refusal_of(cove.kim, cove.id, plan)?.0 == "needs[2].dry_hours"

    tab = cove.kim.open_tab("/shores/{cove.id}/change")
    tab.click("Remove Blenny")
    tab.type(css("{creature_need(1)} input"), "10")
    tab.click("Save shore")
    expect tab.texts(css("{creature_need(1)} .field-error"))
      == ["Limpet can't need more dry hours than the 9 that it can bear."]
    expect cove.now() == before

    tab.type(css("{creature_need(1)} input"), "9")
    tab.click("Save shore")
    expect tab.texts(css(".about .muted"))
      == ["Needs no dry hours, and can bear 6", "Needs 9 dry hours, and can bear 9"]
    expect cove.now().board.rocks == [7] and cove.now().diary == before.diary
  })
}

test "a half-typed need goes with its creature" with test_tabs {
  play(() => {
    tab = new_keeper("kim").open_tab("/new-shore/cove")
    tab.type(css("{creature_need(0)} input"), "")
    tab.click("Remove Blenny")
    tab.click("Save shore")
    expect tab.texts(css("h3")) == ["Anemone", "Shore crab", "Limpet"]
  })
}

test "an edit stays with its creature when another tab removes the one above" with test_tabs {
  play(() => {
    cove = busy_cove()
    address = "/shores/{cove.id}/change"
    (desk, laptop) = (cove.kim.open_tab(address), cove.kim.open_tab(address))
    crab_dry_hours = css(".creature:nth-of-type(2) > div:nth-of-type(3) input")
    desk.type(crab_dry_hours, "3")
    desk.type(css("{creature_need(1)} input"), "2")
    laptop.click("Remove Blenny")
    laptop.click("Save shore")

    // The first press only says that the shore has changed.
    for _ in 0..2 {
      wait(2s)
      desk.click("Save shore")
    }

    saved = cove.now().board.design
    expect saved.creatures.map(it => "{it.name} {saved.need_of(it)} to {it.dry_hours}")
      == ["Crab 2 to 3", "Limpet 0 to 9"]
  })
}

test "a plan reads back as it was saved, keys and all, however its creatures come and go" (
  seed: sim.Seed,
) {
  play(() => {
    kim = new_keeper("kim")
    id = make_shore(kim, little_plan())
    var rng = random.new(seed), plan = kim.send(Server.keeping.plan_of(id))
    for _ in 0..6 {
      was = copy plan
      var twin = copy plan.creatures[0]
      twin.id = rng.below(1 << 50)
      twin.name = CreatureName.of("Twin {twin.id}") else panic("that's short enough")
      plan.creatures.push(twin)
      rng.shuffle(edit plan.creatures)
      plan.creatures.truncate(1 + rng.below(plan.creatures.size))
      plan.needs = plan.creatures.map(it => Need {
        creature_id: it.id,
        dry_hours: rng.below(it.dry_hours + 1),
      })

      expect kim.send(Server.keeping.change(id, :no_loss, Edit.of(was, plan))) == plan
      expect kim.send(Server.keeping.plan_of(id)) == plan
    }
  })
}

test "a player's screen follows a shore that shrinks past the spot they're looking at"
    with test_tabs {
  play(() => {
    cove = busy_cove()
    cove.redesign(Sample.reef.design())
    tab = cove.bo.open_tab("/shores/{cove.id}")
    tab.click("Look at spot 36")
    expect tab.is_visible("Spot 36, height 12")
    cove.redesign(Design { ..little_cove(), stretch_count: 1 })
    expect becomes_true(
      2s,
      () => tab.is_visible("Every stretch is taken, so you're watching for now."),
    )
    expect tab.count(css(".spot")) == 8 and tab.count(css(".spot-card")) == 0
  })
}
