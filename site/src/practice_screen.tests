import test_tabs { BrowserTab, css, open_tab, wait }

with test_tabs

// The level that's drawn at each spot, in rocks. A dry spot's is that of its bare ground.
fn drawn_water(tab: BrowserTab) -> List<F64> {
  List.filled_by(16, spot => {
    moved = tab.attribute(css(".picture > .water:nth-child({spot + 3})"), "transform") else ""
    top = moved.replace("translate(0 ", "").replace(")", "").to_float() else panic("no level")
    (378.0 - top) / 22.0
  })
}

test "the water is drawn for the hour that's chosen" {
  tab = open_tab("/practice")
  expect tab.texts(css(".reading")) == ["13:00 Tide at 1"]

  // The hollow at spot 11 was stranded at 10:00, and has sunk for three hours.
  expect drawn_water(tab)[..3] == [1.0, 1.0, 2.0] and drawn_water(tab)[10] == 5.25
  tab.type("Hour", "7")
  expect tab.texts(css(".reading")) == ["07:00 Tide at 10"]
  expect drawn_water(tab).all(level => level == 10.0)
}

test "the tide runs on past midnight until it's stopped" {
  tab = open_tab("/practice")
  tab.type("Hour", "23")
  tab.click("Run the tide")
  wait(1500ms)
  tab.click("Stop the tide")
  wait(5s)
  expect tab.texts(css(".reading")) == ["01:00 Tide at 1"]
}
