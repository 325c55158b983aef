import random
import sim
import test_tabs { css }
import server/scenarios
import ../share/board { little_cove, put_on }
import ../share/design { CreatureName }
import ./rocks
import ./shores
import ./helpers/accounts { can_join_as, new_keeper }
import ./helpers/page { creature_name, creature_need, shore_name }
import ./helpers/running { play }
import ./helpers/test_shores {
  bay_plan, busy_cove, little_plan, make_shore, mussel_bay, reef_plan, refusal_of,
}
import ./helpers/texts { chars_with, impossible, unreadable }

with scenarios

test "the form says which name can't be read, or is another creature's" with test_tabs {
  set_time_limit(2m)
  is_new = each(true, false)
  play(() => {
    kim = new_keeper("kim")
    tab = kim.open_tab(
      if is_new { "/new-shore/reef" } else { "/shores/{make_shore(kim, reef_plan())}/change" }
    )
    before = kim.send(Server.shores.mine())
    for (field, wrong, message, right) in [
      (Text(shore_name), "\u{2800}", unreadable, "שונית"),
      (creature_name(4), "Crab\u{202e}", unreadable, "Étoile de mer"),
      (creature_name(7), "mussel", "Another creature is called Mussel.", "Limpet"),
    ] {
      tab.type(css("{field} input"), wrong)
      tab.click("Save shore")
      expect tab.texts(css("{field} .field-error")) == [message]
      expect tab.count(css(".field-error")) == 1 and kim.send(Server.shores.mine()) == before
      tab.type(css("{field} input"), right)
    }

    tab.click("Save shore")
    expect tab.texts(css("h1")) == ["שונית"] and tab.texts(css("h3")).has("Étoile de mer")
  })
}

test "renaming either of two creatures that share a name lets the form be saved" with test_tabs {
  play(() => {
    tab = new_keeper("kim").open_tab("/new-shore/reef")
    tab.click("Add a creature")
    tab.type(css("{creature_name(9)} input"), "Starfish")
    tab.click("Save shore")
    expect tab.is_visible("Another creature is called Starfish.")
    tab.type(css("{creature_name(each(2, 9))} input"), "Sun star")
    tab.click("Save shore")
    expect tab.texts(css("h3")).has("Sun star") and tab.texts(css("h3")).has("Starfish")
  })
}

test "a shore or a creature can have just the names that a new account can" (seed: sim.Seed) {
  set_time_limit(2m)
  kinds = [
    chars_with(["Cc", "Zl", "Zp"]),
    chars_with(["Bidi_Control"]),
    chars_with(["Cf"]),
    chars_with(["White_Space"]),
    List<Char>() + ['\u{2800}', '\u{3164}', '\u{301}'],
    List<Char>() + ['R', 'É', 'ש', '李', '7', '🦀'],
  ]

  play(() => {
    kim = new_keeper("kim")
    id = make_shore(kim, little_plan())
    var rng = random.new(seed)
    for turn in 0..12 {
      drawn = List.filled_by(2, _ => {
        kind = kinds[rng.below(kinds.size)]
        kind[rng.below(kind.size)]
      })

      name = CreatureName.of("{drawn[0]}{"Reef".repeat(rng.below(2))}{drawn[1]}") else continue
      var plan = little_plan()
      row = rng.below(4)
      if row == 3 { plan.name = name } else { plan.creatures[row].name = name }
      field = if row == 3 { "name" } else { "creatures[{row}].name" }
      expected = if can_join_as(name, "child{turn}") { none } else { some(field) }
      expect (name, refusal_of(kim, id, plan)?.0) == (name, expected)
    }
  })
}

test "no two of a shore's creatures have one name, whatever its case and the spaces at its ends" {
  set_time_limit(2m)
  play(() => {
    kim = new_keeper("kim")
    id = make_shore(kim, little_plan())
    for (first, second) in [(0, 1), (0, 2), (1, 2)] {
      var plan = Plan("Étoile", little_cove())
      plan.creatures[first].name = "Étoile"
      for same in ["Étoile", "éTOILE", " Étoile\u{a0}", "E\u{301}toile"] {
        plan.creatures[second].name = same
        expect (same, refusal_of(kim, id, plan)?.0) == (same, some("creatures[{second}].name"))
      }

      for different in ["Etoile", "Étoile 2", "Ét\u{43e}ile"] {
        plan.creatures[second].name = different
        expect refusal_of(kim, id, plan) is none
      }
    }
  })
}

test "a creature can need up to the dry hours that it can bear, and no more" with test_tabs {
  play(() => {
    cove = busy_cove()
    cove.bo.send(Server.rocks.move(cove.id, put_on(7)))
    before = cove.now()
    var plan = little_plan()
    plan.needs[2].dry_hours = 10
    expect refusal_of(cove.kim, cove.id, plan)?.0 == "needs[2].dry_hours"

    tab = cove.kim.open_tab("/shores/{cove.id}/change")
    tab.click("Remove Blenny")
    tab.type(css("{creature_need(1)} input"), "10")
    tab.click("Save shore")
    expect tab.texts(css("{creature_need(1)} .field-error"))
      == ["Limpet can't need more dry hours than the 9 that it can bear."]
    expect cove.now() == before

    tab.type(css("{creature_need(1)} input"), "9")
    tab.click("Save shore")
    expect tab.texts(css(".about .muted"))
      == ["Needs no dry hours, and can bear 6", "Needs 9 dry hours, and can bear 9"]
    expect cove.now().board.rocks == [7] and cove.now().diary == before.diary
  })
}

test "the server refuses an impossible wish or need, names the first, and saves nothing" {
  play(() => {
    bay = mussel_bay([1])
    var cases = List<(Plan, Text, Text)>(), greedy = bay_plan(), needy = bay_plan()
    for homes in [4, 49, Int.max_value()] {
      greedy.wishes[1].homes = homes
      cases.push((greedy, "wishes[1].homes", impossible("B", 3)))
    }

    (greedy.wishes[0].creature_id, greedy.wishes[0].homes) = (5, 1)
    greedy.wishes[1].homes = 4
    greedy.wishes.reverse()
    cases.push((greedy, "wishes[7].homes", impossible("A", 0)))

    cases.push((Plan { ..bay_plan(), weather: :mild }, "wishes[3].homes", impossible("D", 4)))
    cases.push((Plan { ..bay_plan(), stretch_count: 5 }, "wishes[1].homes", impossible("B", 2)))
    needy.needs[3].dry_hours = 7
    too_needy = "Mussel can't need more dry hours than the 6 that it can bear."
    cases.push((needy, "needs[3].dry_hours", too_needy))
    for (plan, field, message) in cases {
      expect refusal_of(bay.kim, bay.id, plan, agreed: :rocks_and_diary) == (field, message)
    }
  })
}
