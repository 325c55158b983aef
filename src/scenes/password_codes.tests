// A password code stays in front of the admin who made it.
import test_tabs { BrowserTab, css }
import server/scenarios { anonymous, kill, start, wait }
import ../account
import ../people
import ../reset
import ../helpers/accounts { id_of, joined, signed_in, with_role }
import ../helpers/page { replace_password, sign_in_by_form }
import ../helpers/running { play }

with scenarios, test_tabs

// With the admin, these fill the first page of People, and kid33 is the last on it.
fn full_page() -> BrowserTab {
  for number in 10..=33 { _ = joined("kid{number}") }
  signed_in("admin").open_tab("/people")
}

fn code_shown(office: BrowserTab, name: Str) -> Text {
  expect office.texts(css("dialog h2")) == ["Give {name} this code"]
  copy office.texts(css("dialog code"))[0]
}

fn use_code(code: Str, username: Str) {
  anonymous().send(Server.reset.set_password(code, "another-password"))
  anonymous().send(Server.account.sign_in(username, "another-password"))
}

test "a code stays when a sign-up pushes its owner onto the next page" {
  set_time_limit(2m)
  play(() => {
    office = full_page()
    replace_password(office, "kid33")
    code = code_shown(office, "kid33")
    _ = joined("Ben")
    wait(1m)
    expect office.count(css("td", text: "kid33")) == 0 and code_shown(office, "kid33") == code
    use_code(code, "kid33")
  })
}

test "a code is shown if that sign-up comes while the admin's request is on its way" {
  set_time_limit(2m)
  play(() => {
    office = full_page()
    office.set_network(each(:late_request(1500ms), :late_reply(1500ms)))
    replace_password(office, "kid33")
    _ = joined("Ben")
    wait(1m)
    expect office.count(css("td", text: "kid33")) == 0
    use_code(code_shown(office, "kid33"), "kid33")
  })
}

// What can happen to the list, none of it by the admin's own hand.
type Upset = sign_up | owner_promoted | owner_disabled | maker_demoted | restart | outage

test "a code that has been made stays until it's closed, whatever happens to the list" {
  set_time_limit(10m)
  (upset, is_on_its_way) = (each(Upset.all), each(false, true))
  play(() => {
    office = full_page()
    other_admin = with_role("kid", :admin)
    (owner_id, maker_id) = (id_of("kid32"), id_of("admin"))
    wait(5s)
    if is_on_its_way { office.set_network(:late_reply(1500ms)) }
    replace_password(office, "kid32")
    match upset {
      :sign_up => _ = joined("Ben")
      :owner_promoted => other_admin.send(Server.people.set_role(owner_id, :keeper))
      :owner_disabled => other_admin.send(Server.people.set_disabled(owner_id, true))
      :maker_demoted => other_admin.send(Server.people.set_role(maker_id, :keeper))
      :restart => {
        kill()
        start([])
      }
      :outage => {
        office.set_network(:offline)
        wait(45s)
        office.set_network(:ok)
      }
    }

    wait(1m)
    code = code_shown(office, "kid32")
    office.click("Done")
    expect office.count(css("dialog")) == 0
    if upset is not (:owner_disabled | :maker_demoted) { use_code(code, "kid32") }
  })
}

test "a second code doesn't replace the first, and closing it leaves the first" {
  play(() => {
    (_, _, office) = (joined("ann"), joined("bo"), signed_in("admin").open_tab("/people"))
    office.set_network(:late_reply(1500ms))
    for name in ["ann", "bo"] { replace_password(office, name) }
    wait(5s)
    expect office.texts(css("dialog h2")) == ["Give ann this code", "Give bo this code"]
    use_code(office.texts(css("dialog code"))[1], "bo")
    office.press("escape")
    use_code(code_shown(office, "ann"), "ann")
  })
}

test "a code is hidden while its maker's session has ended, and is back once they sign in" {
  play(() => {
    (_, sue, office) =
      (joined("ann"), with_role("sue", :admin), signed_in("admin").open_tab("/people"))
    admin_id = id_of("admin")
    replace_password(office, "ann")
    code = code_shown(office, "ann")
    for is_disabled in [true, false] { sue.send(Server.people.set_disabled(admin_id, is_disabled)) }
    wait(1m)
    expect office.is_visible("Your session has ended.") and not office.screen().contains(code)
    sign_in_by_form(office, "admin", "a-password")
    expect code_shown(office, "ann") == code
    office.click("Done")
    use_code(code, "ann")
  })
}

test "a code isn't shown to another admin who signs in on its maker's tab" {
  play(() => {
    (_, sue, office) =
      (joined("ann"), with_role("sue", :admin), signed_in("admin").open_tab("/people"))
    replace_password(office, "ann")
    code = code_shown(office, "ann")
    sue.send(Server.people.set_disabled(id_of("admin"), true))
    wait(1m)
    expect office.is_visible("Your session has ended.")
    sign_in_by_form(office, "sue", "a-password")
    expect office.texts(css("h1")) == ["People"] and office.count(css("dialog")) == 0
    expect not office.screen().contains(code)
  })
}
