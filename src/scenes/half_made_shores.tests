// What a keeper has typed stays on their device until it's saved or canceled.
import test_tabs { BrowserTab, css }
import server/scenarios
import ../helpers/accounts { new_keeper }
import ../helpers/page { creature_need, heights }
import ../helpers/running { play }
import ../helpers/test_shores { little_plan, make_shore }

with scenarios, test_tabs

// Opens the form for a new shore or a saved one, and makes each kind of edit without saving.
fn half_made(is_new: Bool) -> BrowserTab {
  kim = new_keeper("kim")
  tab = kim.open_tab(
    if is_new { "/new-shore/cove" } else { "/shores/{make_shore(kim, little_plan())}/change" }
  )
  tab.type("Shore name", "Gull Bay")
  tab.type("Weather", "misty")
  tab.type(heights, "0 3 1 1 5 2 2 9")
  tab.click("Remove Blenny")
  tab.click("Add a creature")
  tab.type(css("{creature_need(tab.count(css(".creature")) - 1)} input"), "1")
  tab
}

fn is_half_made(tab: BrowserTab) -> Bool {
  tab.value("Shore name") == "Gull Bay"
    and tab.value("Weather") == "misty"
    and tab.value(heights) == "0 3 1 1 5 2 2 9"
    and tab.is_visible("Remove Starfish")
    and tab.value(css("{creature_need(tab.count(css(".creature")) - 1)} input")) == "1"
    and not tab.is_visible("Remove Blenny")
}

test "a half-made shore outlasts a reload, until it's saved or canceled" {
  set_time_limit(2m)
  is_new = each(true, false)
  play(() => {
    tab = half_made(is_new)
    address = tab.address()
    tab.reload()
    expect is_half_made(tab)

    ending = each("Save shore", "Cancel")
    tab.click(ending)
    expect (tab.texts(css("h1")) == ["Gull Bay"]) == (ending == "Save shore")
    tab.visit(address)
    expect (tab.value("Shore name") == "Gull Bay") == (ending == "Save shore" and not is_new)
  })
}

test "a half-made shore outlasts a look at another sample" {
  play(() => {
    tab = half_made(true)
    tab.click("Long Reef")
    expect tab.value("Shore name") == "Long Reef"
    tab.click("Limpet Cove")
    expect is_half_made(tab)
  })
}
