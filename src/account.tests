import test_tabs { BrowserTab, css, open_tab }
import server/scenarios { anonymous }
import ./people
import ./helpers/accounts { can_join_as, joined, signed_in }
import ./helpers/page { sign_in_by_form }
import ./helpers/running { play }
import ./helpers/texts { chars_with, unreadable }

test "signing in takes the right password, which its owner can change" with scenarios, test_tabs {
  play(() => {
    (_, tab) = (joined("ann"), open_tab("/"))
    sign_in_by_form(tab, "ann", "a-wrong-one")
    expect tab.is_visible("Those details don't match an account.")
    sign_in_by_form(tab, "ann", "a-password")
    tab.visit("/account")
    tab.type("Current password", "a-password")
    tab.type("New password", "another-password")
    tab.click("Change password")
    expect tab.is_visible("Your password has been changed.")
  })
}

test "a child joins with no email, under a username that's free" with scenarios, test_tabs {
  play(() => {
    (_, tab) = (joined("ann"), open_tab("/"))
    tab.click("Create an account")
    tab.type("First name or nickname", "Ann")
    tab.type("Username", "ANN")
    tab.type("Password", "a-password")
    tab.click("Join")
    expect tab.has_text(css("form"), "taken")
    tab.type("Username", "ann-the-crab")
    tab.click("Join")
    expect tab.is_visible("Your shores")
  })
}

// Fills in the form on a device of its own.
fn join_by_form(device: Str, username: Str, password: Str) -> BrowserTab {
  tab = open_tab("/", browser: device)
  tab.click("Create an account")
  tab.type("First name or nickname", "Sam")
  tab.type("Username", username)
  tab.type("Password", password)
  tab.click("Join")
  tab
}

fn username_errors(tab: BrowserTab) -> List<Text> {
  tab.texts(css("div:has(> label > [name=username]) > .field-error"))
}

fn usernames() -> List<Text> {
  signed_in("admin").send(Server.people.list()).map(person => person.username).sorted()
}

fn can_sign_in(username: Str, password: Str) -> Bool {
  anonymous().post_call(Server.account.sign_in(username, password)).status() == 200
}

const bad_username = "That username won't work. Try a short one, made of letters and numbers."

test "a username loses the spaces at its ends, and a password keeps them"
    with scenarios, test_tabs {
  play(() => {
    expect join_by_form("first", "sam ", "rock pool 99 ").is_visible("Your shores")
    expect can_sign_in("sam", "rock pool 99 ") and not can_sign_in("sam", "rock pool 99")
    second = join_by_form("second", " sam", "a-password")
    expect username_errors(second) == ["That username is taken. Try another."]
    expect usernames() == ["admin", "sam"]
  })
}

test "a username that's blank or too long is refused at its field" with scenarios, test_tabs {
  play(() => {
    tab = join_by_form("first", each("   ", "s".repeat(300)), "a-password")
    expect username_errors(tab) == [bad_username] and usernames() == ["admin"]
    expect not tab.has_text(css("form"), "mail")
  })
}

test "whatever spaces are round a username, it signs in as it was typed or is refused at its field"
    with scenarios {
  set_time_limit(2m)
  play(() => {
    for i, space in chars_with(["White_Space"]) {
      for (name, before, after) in [
        ("sam {i}", "", "{space}"),
        ("Zoë{i}", " {space}", "{space} "),
      ] {
        typed = before + name + after
        anonymous().send(Server.account.join("Sam", typed, "a-password"))
        expect usernames().has(name) and can_sign_in(typed, "a-password")
      }

      for wrong in ["", "a/b", "..", "a\u{200b}", "s".repeat(65), "é".repeat(33)] {
        expect anonymous().send(Server.account.join("Sam", "{wrong}{space}", "a-password")) fails e
          and (e.field, e.message) == (some("username"), bad_username)
      }
    }
  })
}

test "a name can't be invisible, or turn the words after it round" with scenarios, test_tabs {
  play(() => {
    tab = open_tab("/")
    tab.click("Create an account")
    tab.type("First name or nickname", each("Zed\u{202e}", "\u{3164}"))
    tab.type("Username", "zed")
    tab.type("Password", "a-password")
    tab.click("Join")
    expect tab.is_visible(unreadable)
  })
}

test "a name in any script is accepted, but none that's unseen or steers other text"
    with scenarios {
  set_time_limit(2m)
  play(() => {
    for i, name in [
      "Zoë O'Neil",
      "李明",
      "مریم\u{200f}",
      "علی\u{200c}رضا",
      "अनु",
      "7",
      "🦀",
      "🧜\u{200d}♀\u{fe0f}",
    ] {
      expect (name, can_join_as(name, "child{i}")) == (name, true)
    }

    // The three direction marks only affect their neighbors, so a name may have those.
    for steering in chars_with(["Cc", "Zl", "Zp", "Bidi_Control"]) {
      if steering is '\u{61c}' | '\u{200e}' | '\u{200f}' { continue }
      expect (Int(steering), can_join_as("Z{steering}ed", "zed")) == (Int(steering), false)
    }

    blank_looking = ['\u{115f}', '\u{1160}', '\u{2800}', '\u{3164}', '\u{fe0f}', '\u{ffa0}']
    for unseen in chars_with(["White_Space", "Cf"]) + blank_looking {
      expect (Int(unseen), can_join_as("{unseen} {unseen}", "zed")) == (Int(unseen), false)
    }
  })
}

test "a visitor can go from the welcome screen to the practice shore" with scenarios, test_tabs {
  play(() => {
    tab = open_tab("/")
    tab.click("Try the practice shore")
    expect tab.is_visible("3 of 3 rocks in your bucket")
  })
}
