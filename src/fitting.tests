// How the screens are laid out in a real browser.
import test_tabs { css }
import server/scenarios
import ./main { play }
import ./people { new_keeper }
import ./privacy { new_child }

with scenarios, test_tabs

const widths = [390, 800, 1280]

test "the keeper's form stays still while any field is half typed" {
  set_time_limit(2m)
  play(() => {
    tab = new_keeper("kim").open_tab("/new-shore/reef")
    for name in ["Blenny", "Starfish", "Mussel"] { tab.click("Remove {name}") }
    for width in widths {
      tab.resize(width, 900)
      before = tab.bounding_box(css(".preview")).height
      for (field, half_typed) in [
        ("Shore name", ""),
        ("Stretches", "0"),
        ("Heights, from the sea to the cliff", "0 1"),
        ("Levels for each hour, from midnight", "4 4"),
      ] {
        whole = tab.value(field)
        tab.type(field, half_typed)
        expect (width, tab.bounding_box(css(".preview")).height) == (width, before)
        expect not tab.is_visible("Run the tide")
        tab.type(field, whole)
        expect tab.is_visible("Run the tide")
      }
    }
  })
}

test "a child with a long name can see the whole header" {
  set_time_limit(2m)
  play(() => {
    tab = new_child("W".repeat(100), "wendy").open_tab("/")
    expect not tab.overflows_horizontally(css("html"))
  })
}
