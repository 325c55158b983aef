// How the screens are laid out in a real browser.
import test_tabs { css }
import server/scenarios
import ./main { play }
import ./people { new_keeper }

with scenarios, test_tabs

test "the keeper's form stays still while a row is half typed" {
  set_time_limit(2m)
  play(() => {
    tab = new_keeper("kim").open_tab("/new-shore/reef")
    before = tab.bounding_box(css(".preview")).height
    tab.type("Levels for each hour, from midnight", "4 4")
    expect tab.bounding_box(css(".preview")).height == before
  })
}
