import test_tabs { BrowserTab, css, open_tab, wait }

with test_tabs

// The level that's drawn at each spot, in rocks. A dry spot's is that of its bare ground.
fn drawn_water(tab: BrowserTab) -> List<F64> {
  List.filled_by(16, spot => {
    moved = tab.attribute(css(".picture > .water:nth-child({spot + 3})"), "transform") else ""
    top = moved.replace("translate(0 ", "").replace(")", "").to_float() else panic("no level")
    (378.0 - top) / 22.0
  })
}

test "the water is drawn for the hour that's chosen" {
  tab = open_tab("/practice")
  expect tab.texts(css(".reading")) == ["13:00 Tide at 1"]

  // The hollow at spot 11 was stranded at 10:00, and has sunk for three hours.
  expect drawn_water(tab)[..3] == [1.0, 1.0, 2.0] and drawn_water(tab)[10] == 5.25
  tab.type("Hour", "7")
  expect tab.texts(css(".reading")) == ["07:00 Tide at 10"]
  expect drawn_water(tab).all(level => level == 10.0)
}

test "the tide runs on past midnight until it's stopped" {
  tab = open_tab("/practice")
  tab.type("Hour", "23")
  tab.click("Run the tide")
  wait(1500ms)
  tab.click("Stop the tide")
  wait(5s)
  expect tab.texts(css(".reading")) == ["01:00 Tide at 1"]
}

fn build_wall(tab: BrowserTab, spot: Int) {
  for _ in 0..3 { tab.click("Put a rock on spot {spot}") }
}

test "a wall traps a pool, and empties the bucket" {
  tab = open_tab("/practice")
  build_wall(tab, 3)
  expect tab.count(css(".rock")) == 3 and tab.is_visible("0 of 3 rocks in your bucket")
  tab.type("Hour", "11")
  expect drawn_water(tab)[..9] == [4.0, 4.0, 2.0, 5.0, 5.0, 5.0, 5.0, 5.0, 5.0]

  tab.click("Put a rock on spot 4")
  expect tab.is_visible("Your bucket is empty. Take a rock back first.")
  tab.click("Take a rock from spot 3")
  expect tab.count(css(".rock")) == 2 and tab.is_visible("1 of 3 rocks in your bucket")
  tab.click("Start over")
  expect tab.count(css(".rock")) == 0
}

test "a rock can be dragged along its stretch, but not into the next" {
  set_time_limit(2m)
  tab = open_tab("/practice")
  tab.click("Put a rock on spot 3")
  tab.drag("Look at spot 3", "Look at spot 8")
  expect tab.is_disabled("Take a rock from spot 3") and tab.is_enabled("Take a rock from spot 8")
  tab.drag("Look at spot 8", "Look at spot 9")
  expect tab.is_visible("You can only move rocks in your own stretch.")
  expect tab.is_enabled("Take a rock from spot 8")
}
