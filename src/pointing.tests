// Drawing a shore and dragging a rock, while something else touches the screen too.
import test_tabs { BrowserTab, css, open_blank_tab }
import server/scenarios
import ./account { sign_in_by_form }
import ./main { play }

with scenarios, test_tabs

const heights = "Heights, from the sea to the cliff"
const flat = "0 0 0 0 0 0 0 0"

// It's about 510 by 144 pixels, so each of eight bars is 64 wide.
fn painter() -> Text { css(".card:first-child .painter") }

fn tablet_at(address: Str) -> BrowserTab {
  tab = open_blank_tab()
  tab.add_touch_screen()
  tab.visit(address)
  tab.resize(1280, 1400)
  tab
}

fn flat_shore_form() -> BrowserTab {
  tab = tablet_at("/new-shore/cove")
  sign_in_by_form(tab, "admin", "a-password")
  tab.type(heights, flat)
  tab
}

fn spots_with_rocks(tab: BrowserTab) -> List<Int> {
  [1, 2, 3, 4, 5, 6, 7, 8].filter(spot => tab.is_enabled("Take a rock from spot {spot}"))
}

test "neither a second finger nor a right click paints the ground" {
  set_time_limit(2m)
  play(() => {
    tab = flat_shore_form()
    tab.right_click(painter())
    tab.finger_down(painter(), 20.0, 20.0)
    tab.finger_down(painter(), 490.0, 60.0, finger: 2)
    expect tab.value(heights) == "11 0 0 0 0 0 0 0"
  })
}

test "a stroke carries on if its row gets shorter, or can't be read for a moment" {
  set_time_limit(2m)
  play(() => {
    tab = flat_shore_form()
    tab.type(heights, "{flat} {flat}")
    tab.finger_down(painter(), 490.0, 20.0)
    tab.type(heights, "0 x")
    tab.finger_move(painter(), 470.0, 20.0)
    tab.type(heights, flat)
    tab.finger_move(painter(), 410.0, 20.0)
    expect tab.value(heights) == "0 0 0 0 0 0 11 11"
  })
}

test "a tap elsewhere doesn't drop the rock that's being dragged" {
  set_time_limit(2m)
  play(() => {
    tab = tablet_at("/practice")
    tab.click("Put a rock on spot 3")
    tab.finger_down("Look at spot 3", 20.0, 300.0)
    tab.finger_move("Look at spot 4", 20.0, 300.0)
    tab.finger_down("Look at spot 12", 20.0, 300.0, finger: 2)
    tab.finger_up(finger: 2)
    tab.finger_move("Look at spot 5", 20.0, 300.0)
    tab.finger_up()
    expect spots_with_rocks(tab) == [5]
  })
}
