// Drawing a shore and dragging a rock, while something else touches the screen too.
import test_tabs { BrowserTab, css, open_blank_tab }
import server/scenarios { wait }
import ../../share/board { little_cove }
import ../../share/samples { Sample }
import ../helpers/page { heights, sign_in_by_form }
import ../helpers/running { play }
import ../helpers/test_shores { busy_cove }

with scenarios, test_tabs

const flat = "0 0 0 0 0 0 0 0"

// It's about 510 by 144 pixels, so each of eight bars is 64 wide.
fn painter() -> Text { css(".card:first-child .painter") }

fn tablet_at(address: Str) -> BrowserTab {
  tab = open_blank_tab()
  tab.add_touch_screen()
  tab.visit(address)
  tab.resize(1280, 1400)
  tab
}

fn flat_shore_form() -> BrowserTab {
  tab = tablet_at("/new-shore/cove")
  sign_in_by_form(tab, "admin", "a-password")
  tab.type(heights, flat)
  tab
}

fn spots_with_rocks(tab: BrowserTab) -> List<Int> {
  [1, 2, 3, 4, 5, 6, 7, 8].filter(spot => tab.is_enabled("Take a rock from spot {spot}"))
}

test "neither a second finger nor a right click paints the ground" {
  set_time_limit(2m)
  play(() => {
    tab = flat_shore_form()
    tab.right_click(painter())
    tab.finger_down(painter(), 20.0, 20.0)
    tab.finger_down(painter(), 490.0, 60.0, finger: 2)
    expect tab.value(heights) == "11 0 0 0 0 0 0 0"
  })
}

test "a stroke carries on if its row gets shorter, or can't be read for a moment" {
  set_time_limit(2m)
  play(() => {
    tab = flat_shore_form()
    tab.type(heights, "{flat} {flat}")
    tab.finger_down(painter(), 490.0, 20.0)
    tab.type(heights, "0 x")
    tab.finger_move(painter(), 470.0, 20.0)
    tab.type(heights, flat)
    tab.finger_move(painter(), 410.0, 20.0)
    expect tab.value(heights) == "0 0 0 0 0 0 11 11"
  })
}

test "a tap elsewhere doesn't drop the rock that's being dragged" {
  set_time_limit(2m)
  play(() => {
    tab = tablet_at("/practice")
    tab.click("Put a rock on spot 3")
    tab.finger_down("Look at spot 3", 20.0, 300.0)
    tab.finger_move("Look at spot 4", 20.0, 300.0)
    tab.finger_down("Look at spot 12", 20.0, 300.0, finger: 2)
    tab.finger_up(finger: 2)
    tab.finger_move("Look at spot 5", 20.0, 300.0)
    tab.finger_up()
    expect spots_with_rocks(tab) == [5]
  })
}

test "a child can drag again after the keeper takes away the spot that they were holding" {
  set_time_limit(2m)
  play(() => {
    cove = busy_cove()
    cove.redesign(Sample.cove.design())
    tab = tablet_at("/shores/{cove.id}")
    sign_in_by_form(tab, "bo", "a-password")
    tab.click("Put a rock on spot 12")
    tab.point_at("Look at spot 12", 20.0, 300.0)
    tab.pointer_down()
    cove.redesign(little_cove())
    wait(2s)
    tab.point_at(css("h1"), 5.0, 5.0)
    tab.pointer_up()

    tab.click("Put a rock on spot 5")
    tab.finger_down("Look at spot 5", 20.0, 300.0)
    tab.finger_move("Look at spot 7", 20.0, 300.0)
    tab.finger_up()
    expect cove.now().board.rocks == [6]
  })
}

// The first finger lands, moves twice and lifts. The second lands, moves and lifts, and each of
// these lists says which of the first's four steps those three follow.
fn overlaps() -> List<List<Int>> {
  var found = List<List<Int>>()
  for lands in 0..3 {
    for moves in lands..4 {
      for lifts in moves..4 { found.push([lands, moves, lifts]) }
    }
  }

  found
}

// Takes a finger to one of its path's points, each a target and an x. After the last, it lifts.
fn take_step(tab: BrowserTab, finger: Int, path: [(Text, F64)], step: Int) {
  (target, x) = path.get(step) else return tab.finger_up(finger)
  if step == 0 {
    tab.finger_down(target, x, 20.0, finger)
  } else {
    tab.finger_move(target, x, 20.0, finger)
  }
}

fn swipe_both(tab: BrowserTab, first: [(Text, F64)], second: [(Text, F64)], overlap: [Int]) {
  for step in 0..4 {
    take_step(tab, 1, first, step)
    for stray_step, follows in overlap {
      if follows == step { take_step(tab, 2, second, stray_step) }
    }
  }
}

test "a stroke is the first finger's alone, whenever a second comes and goes" {
  set_time_limit(5m)
  play(() => {
    tab = flat_shore_form()
    first = [20.0, 90.0, 160.0].map(x => (painter(), x))
    second = [490.0, 410.0].map(x => (painter(), x))
    for overlap in overlaps() {
      tab.type(heights, flat)
      swipe_both(tab, first, second, overlap)
      expect (overlap, tab.value(heights)) == (overlap, "11 11 11 0 0 0 0 0")
    }
  })
}

test "a drag is the first finger's alone, whenever a second comes and goes on another rock" {
  set_time_limit(5m)
  play(() => {
    tab = tablet_at("/practice")
    first = [2, 3, 4].map(spot => ("Look at spot {spot}", 20.0))
    second = [7, 8].map(spot => ("Look at spot {spot}", 20.0))
    tab.click("Put a rock on spot 7")
    for overlap in overlaps() {
      tab.click("Put a rock on spot 2")
      swipe_both(tab, first, second, overlap)
      expect (overlap, spots_with_rocks(tab)) == (overlap, [4, 7])
      tab.click("Take a rock from spot 4")
    }
  })
}
