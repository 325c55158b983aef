// How the screens are laid out in a real browser.
import test_tabs { css }
import server/scenarios
import ../../share/board { little_cove }
import ../../share/plan { Plan }
import ../keeping
import ../people
import ../playing
import ../helpers/accounts { id_of, joined, new_keeper, signed_in }
import ../helpers/page { heights, levels }
import ../helpers/running { play }
import ../helpers/test_shores { join_and_build, make_shore, reef_plan, watcher }

with scenarios, test_tabs

const widths = [390, 800, 1280]

test "the keeper's form stays still while any field is half typed" {
  set_time_limit(2m)
  play(() => {
    tab = new_keeper("kim").open_tab("/new-shore/reef")
    for name in ["Blenny", "Starfish", "Mussel"] { tab.click("Remove {name}") }
    for width in widths {
      tab.resize(width, 900)
      before = tab.bounding_box(css(".preview")).height
      for (field, half_typed) in [
        ("Shore name", ""),
        ("Stretches", "0"),
        (heights, "0 1"),
        (levels, "4 4"),
      ] {
        whole = tab.value(field)
        tab.type(field, half_typed)
        expect (width, tab.bounding_box(css(".preview")).height) == (width, before)
        expect not tab.is_visible("Run the tide")
        tab.type(field, whole)
        expect tab.is_visible("Run the tide")
      }
    }
  })
}

test "every screen fits at each width, with the longest names that are allowed" {
  set_time_limit(5m)
  play(() => {
    (keeper, child) = (joined("kim", name: "W".repeat(100)), joined("ann", name: "M".repeat(100)))
    admin = signed_in("admin")
    admin.send(Server.people.set_role(id_of("kim"), :keeper))
    var plan = Plan("W".repeat(40), little_cove())
    for edit creature in plan.creatures {
      creature.name = "W".repeat(23) + ["W", "Ŵ", "Ẁ"][creature.id]
    }

    for edit wish in plan.wishes { wish.creature_id = 2 }

    id = keeper.send(Server.keeping.create(plan))
    _ = join_and_build(child, keeper, id)

    var too_wide = List<Text>()
    for (person, address) in [
      (copy child, "/"),
      (copy child, "/shores/{id}"),
      (copy keeper, "/shores/{id}"),
      (copy keeper, "/shores/{id}/change"),
      (copy keeper, "/new-shore/bay"),
      (copy admin, "/people"),
    ] {
      tab = person.open_tab(address)
      for width in widths {
        tab.resize(width, 900)
        if tab.overflows_horizontally(css("html")) { too_wide.push("{address} at {width}") }
      }

      tab.close()
    }

    expect too_wide == []
  })
}

test "the picture cuts a long name short, but shows its number" {
  set_time_limit(2m)
  play(() => {
    kim = new_keeper("kim")
    id = make_shore(kim, reef_plan())
    for i in 0..2 {
      watcher(kim, id, "child{i}", name: "W".repeat(100)).send(Server.playing.take_stretch(id, i))
    }

    tab = kim.open_tab("/shores/{id}")
    tab.resize(390, 900)
    tab.click("See the whole shore")
    expect tab.texts(css(".tag .number")) == ["(2)"]
    for width in widths {
      tab.resize(width, 900)
      (tag, number) =
        (tab.bounding_box(css(".stretch-1 .tag")), tab.bounding_box(css(".tag .number")))
      expect tag.x < number.x and number.x + number.width <= tag.x + tag.width
      expect not tab.overflows_horizontally(css(".tag .number"))
    }
  })
}
