// Scenes get their users from `joined` and `signed_in`, and their keepers from people.tests.
import test_tabs { BrowserTab, css, open_tab }
import server/scenarios { TestClient, anonymous, as_user }
import ./main { play }

// Returns a new player, whose username is their name.
pub fn joined(name: Str) -> TestClient {
  as_user(name).with_login(anonymous().post_call(Server.account.join(name, name, "a-password")))
}

// The settings in `play` add an admin, who is `signed_in("admin")`.
pub fn signed_in(name: Str) -> TestClient {
  as_user(name).with_login(anonymous().post_call(Server.account.sign_in(name, "a-password")))
}

pub fn sign_in_by_form(tab: BrowserTab, name: Str, password: Str) {
  tab.type("Username", name)
  tab.type("Password", password)
  tab.click("Sign in")
}

test "signing in takes the right password, which its owner can change" with scenarios, test_tabs {
  play(() => {
    (_, tab) = (joined("ann"), open_tab("/"))
    sign_in_by_form(tab, "ann", "a-wrong-one")
    expect tab.is_visible("Those details don't match an account.")
    sign_in_by_form(tab, "ann", "a-password")
    tab.visit("/account")
    tab.type("Current password", "a-password")
    tab.type("New password", "another-password")
    tab.click("Change password")
    expect tab.is_visible("Your password has been changed.")
  })
}

test "a child joins with no email, under a username that's free" with scenarios, test_tabs {
  play(() => {
    (_, tab) = (joined("ann"), open_tab("/"))
    tab.click("Create an account")
    tab.type("First name or nickname", "Ann")
    tab.type("Username", "ANN")
    tab.type("Password", "a-password")
    tab.click("Join")
    expect tab.has_text(css("form"), "taken")
    tab.type("Username", "ann-the-crab")
    tab.click("Join")
    expect tab.is_visible("Your shores")
  })
}

test "a name can't be invisible, or turn the words after it round" with scenarios, test_tabs {
  play(() => {
    tab = open_tab("/")
    tab.click("Create an account")
    tab.type("First name or nickname", each("Zed\u{202e}", "\u{3164}"))
    tab.type("Username", "zed")
    tab.type("Password", "a-password")
    tab.click("Join")
    expect tab.is_visible("Enter a name that others can read, with no hidden characters.")
  })
}

test "a visitor can go from the welcome screen to the practice shore" with scenarios, test_tabs {
  play(() => {
    tab = open_tab("/")
    tab.click("Try the practice shore")
    expect tab.is_visible("3 of 3 rocks in your bucket")
  })
}
