import test_tabs
import server/scenarios
import ./account { joined }
import ./main { play }

test "a newcomer has no shores" with scenarios, test_tabs {
  play(() => {
    expect joined("ann").open_tab("/").is_visible("You aren't on a shore yet.")
  })
}
