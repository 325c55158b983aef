import test_tabs { BrowserTab, css, open_tab, wait }

with test_tabs

// The level that's drawn at each spot, in rocks. A dry spot's is that of its bare ground.
fn drawn_water(tab: BrowserTab) -> List<F64> {
  List.filled_by(16, spot => {
    moved = tab.attribute(css(".picture > .water:nth-child({spot + 3})"), "transform") else ""
    top = moved.replace("translate(0 ", "").replace(")", "").to_float() else panic("no level")
    (378.0 - top) / 22.0
  })
}

test "the water is drawn for the hour that's chosen" {
  tab = open_tab("/practice")
  expect tab.texts(css(".reading")) == ["13:00 Tide at 1"]

  // The hollow at spot 11 was stranded at 10:00, and has sunk for three hours.
  expect drawn_water(tab)[..3] == [1.0, 1.0, 2.0] and drawn_water(tab)[10] == 5.25
  tab.type("Hour", "7")
  expect tab.texts(css(".reading")) == ["07:00 Tide at 10"]
  expect drawn_water(tab).all(level => level == 10.0)
}

test "the tide runs on past midnight until it's stopped" {
  tab = open_tab("/practice")
  tab.type("Hour", "23")
  tab.click("Run the tide")
  wait(1500ms)
  tab.click("Stop the tide")
  wait(5s)
  expect tab.texts(css(".reading")) == ["01:00 Tide at 1"]
}

fn build_wall(tab: BrowserTab, spot: Int) {
  for _ in 0..3 { tab.click("Put a rock on spot {spot}") }
}

test "a wall traps a pool, and empties the bucket" {
  tab = open_tab("/practice")
  build_wall(tab, 3)
  expect tab.count(css(".rock")) == 3 and tab.is_visible("0 of 3 rocks in your bucket")
  tab.type("Hour", "11")
  expect drawn_water(tab)[..9] == [4.0, 4.0, 2.0, 5.0, 5.0, 5.0, 5.0, 5.0, 5.0]

  tab.click("Put a rock on spot 4")
  expect tab.is_visible("Your bucket is empty. Take a rock back first.")
  tab.click("Take a rock from spot 3")
  expect tab.count(css(".rock")) == 2 and tab.is_visible("1 of 3 rocks in your bucket")
  tab.click("Start over")
  expect tab.count(css(".rock")) == 0
}

test "a rock can be dragged along its stretch, but not into the next" {
  set_time_limit(2m)
  tab = open_tab("/practice")
  tab.click("Put a rock on spot 3")
  tab.drag("Look at spot 3", "Look at spot 8")
  expect tab.is_disabled("Take a rock from spot 3") and tab.is_enabled("Take a rock from spot 8")
  tab.drag("Look at spot 8", "Look at spot 9")
  expect tab.is_visible("You can only move rocks in your own stretch.")
  expect tab.is_enabled("Take a rock from spot 8")
}

fn drawn_creatures(tab: BrowserTab) -> List<Int> {
  ["fish", "anemone", "crab", "limpet"].map(look => Int(tab.count(css("image[href*={look}]"))))
}

test "creatures settle behind the walls, until the shore thrives" {
  tab = open_tab("/practice")
  expect tab.texts(css(".where")) == ["Spot 1", "Spots 1–2", "Spots 1–9, 11", "Spots 1–14"]
  expect tab.texts(css(".creatures .badge"))
    == ["Wants 4 more homes", "Wants 7 more homes", "Wants 2 more homes", "Happy"]
  expect tab.is_visible("Happy creatures: 1 of 4") and drawn_creatures(tab) == [1, 1, 8, 4]

  build_wall(tab, 3)
  tab.click("Tend B")
  build_wall(tab, 9)
  expect tab.texts(css(".where"))
    == ["Spots 1, 4–7, 11", "Spots 1–2, 4–8, 10–13", "Spots 1–8, 10–14", "Spots 1–8, 10–14"]
  expect tab.texts(css(".goals li"))
    == ["Blenny 6/5", "Anemone 11/9", "Shore crab 13/12", "Limpet 13/13"]
  expect tab.is_visible("The shore is thriving!") and drawn_creatures(tab) == [6, 5, 2, 0]
  expect tab.count(css(".goals .met")) == 4
    and tab.count(css(".creatures .filled")) == 6 + 11 + 13 + 13
}

// Its rim is 6 high, which the tide tops from 05:00 to 09:00 and from 18:00 to 21:00. The pool then
// lasts for four hours.
test "the hollow at spot 11 is described alike in its card and in the list" {
  tab = open_tab("/practice")
  tab.click("Look at spot 11")
  expect tab.is_visible("Spot 11, height 5")
  expect tab.texts(css(".spot-card b"))
    == ["¼ rock deep", "17 hours", "4 hours", "Shore crab, Limpet", "Blenny, Anemone"]
  build_wall(tab, 3)
  tab.click("Hollows")
  expect tab.texts(css("td")).filter(text => text != "") == [
    "Spots 4–8",
    "A",
    "20 to 24 hours",
    "0 to 2 hours",
    "Blenny on 4–7 Anemone on 4–8 Shore crab on 4–8 Limpet on 4–8",
    "Spot 11",
    "B",
    "17 hours",
    "4 hours",
    "Shore crab on 11 Limpet on 11",
  ]
}

test "on a phone only the shore scrolls sideways, and it can be shrunk to fit" {
  set_time_limit(2m)
  tab = open_tab("/practice")
  tab.resize(390, 800)
  expect tab.overflows_horizontally(css(".scroller"))
    and not tab.overflows_horizontally(css("html"))
  tab.click("See the whole shore")
  expect not tab.overflows_horizontally(css(".scroller"))
}

// Level 0 is at 378, each level is 22 higher, and a column is a nineteenth of 1,200 wide.
test "the ground and a rock on it are drawn at their heights" {
  tab = open_tab("/practice")
  tab.click("Put a rock on spot 3")
  expect (tab.attribute(css(".ground"), "d") else "").contains("H126.3V378H189.5V356H252.6V334")
  rock = tab.attribute(css(".rock"), "transform") else ""
  expect rock.starts_with("translate(252.6") and rock.ends_with(" 312)")
}

test "the practice shore saves nothing" {
  tab = open_tab("/practice")
  build_wall(tab, 3)
  tab.reload()
  expect tab.count(css(".rock")) == 0 and tab.is_visible("3 of 3 rocks in your bucket")
}
