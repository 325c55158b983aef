// The first game in README.md, press by press.
import test_tabs { css, open_tab }
import server/scenarios { becomes_true }
import ../helpers/page { click_all, sign_in_by_form }
import ../helpers/running { play }

with scenarios, test_tabs

test "a newcomer makes Limpet Cove thrive, alone or with a child" {
  is_alone = each(true, false)
  play(() => {
    desk = open_tab("/")
    sign_in_by_form(desk, "admin", "a-password")
    click_all(desk, ["Make a shore", "Save shore"])
    expect desk.texts(css("h1")) == ["Limpet Cove"]
    expect desk.texts(css(".score")) == ["Happy creatures: 1 of 4"]

    desk.click("Tend A")
    for _ in 0..3 { desk.click("Put a rock on spot 3") }
    expect desk.texts(css(".goals li"))[0] == "Blenny 5/5" and desk.count(css(".thriving")) == 0
    click_all(desk, ["Run the tide", "Stop the tide"])

    second = if is_alone { copy desk } else { open_tab("/", browser: "private") }
    if is_alone {
      click_all(second, ["More", "Give up your stretch"])
    } else {
      second.click("Create an account")
      second.type("First name or nickname", "Ann")
      second.type("Username", "ann")
      second.type("Password", "a-password")
      second.click("Join")
      second.type("Shore code", desk.texts(css(".join-code b"))[0])
      second.click("Join")
    }

    second.click("Tend B")
    for _ in 0..3 { second.click("Put a rock on spot 9") }
    expect becomes_true(2s, () => desk.texts(css(".score")) == ["The shore is thriving!"])
  })
}
