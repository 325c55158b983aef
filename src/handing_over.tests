// A password code stays in front of the admin who made it.
import test_tabs { BrowserTab, css }
import server/scenarios { anonymous, wait }
import ./account { joined, signed_in }
import ./main { play }
import ./reset

with scenarios, test_tabs

// With the admin, these fill the first page of People, and kid33 is the last on it.
fn full_page() -> BrowserTab {
  for number in 10..=33 { _ = joined("kid{number}") }
  signed_in("admin").open_tab("/people")
}

fn replace_password(office: BrowserTab, username: Str) {
  office.click("Change {username}")
  office.click("Replace a forgotten password")
  office.click("Make a code")
}

fn code_shown(office: BrowserTab, name: Str) -> Text {
  expect office.texts(css("dialog h2")) == ["Give {name} this code"]
  copy office.texts(css("dialog code"))[0]
}

fn use_code(code: Str, username: Str) {
  anonymous().send(Server.reset.set_password(code, "another-password"))
  anonymous().send(Server.account.sign_in(username, "another-password"))
}

test "a code stays when a sign-up pushes its owner onto the next page" {
  set_time_limit(2m)
  play(() => {
    office = full_page()
    replace_password(office, "kid33")
    code = code_shown(office, "kid33")
    _ = joined("Ben")
    wait(1m)
    expect office.count(css("td", text: "kid33")) == 0 and code_shown(office, "kid33") == code
    use_code(code, "kid33")
  })
}

test "a code is shown if that sign-up comes while the admin's request is on its way" {
  set_time_limit(2m)
  play(() => {
    office = full_page()
    office.set_network(each(:late_request(1500ms), :late_reply(1500ms)))
    replace_password(office, "kid33")
    _ = joined("Ben")
    wait(1m)
    expect office.count(css("td", text: "kid33")) == 0
    use_code(code_shown(office, "kid33"), "kid33")
  })
}
