// Finding things on the page, pressing them and reading them back.
import test_tabs { BrowserTab, css }

// The labels of two fields in a keeper's form.
pub const heights = "Heights, from the sea to the cliff"
pub const levels = "Levels for each hour, from midnight"

// Each selects the div round one of that form's fields and its message.
pub const shore_name = ".basics > div:first-child"
pub fn creature_name(row: Int) -> Text { ".creature:nth-of-type({row + 1}) > div:nth-of-type(1)" }
pub fn creature_need(row: Int) -> Text { ".creature:nth-of-type({row + 1}) > div:nth-of-type(2)" }

pub fn click_all(tab: BrowserTab, labels: [Str]) {
  for label in labels { tab.click(label) }
}

pub fn sign_in_by_form(tab: BrowserTab, username: Str, password: Str) {
  tab.type("Username", username)
  tab.type("Password", password)
  tab.click("Sign in")
}

pub fn press_copy(tab: BrowserTab) { click_all(tab, ["More", "Make a copy"]) }

pub fn replace_password(office: BrowserTab, username: Str) {
  click_all(office, ["Change {username}", "Replace a forgotten password", "Make a code"])
}

pub fn id_shown(tab: BrowserTab) -> Text { tab.address().trim_prefix("/shores/") }

// A goal reads as in "Shore crab 13/10".
pub fn homes_shown(tab: BrowserTab) -> List<Int> {
  tab.texts(css(".goals li")).filter_map(goal => goal.cut_last(' ').1?.cut('/').0.to_int())
}

// The cells after the one that says where a place is.
pub fn table_row(tab: BrowserTab, spots: Str) -> List<Text> {
  cells = tab.texts(css("td")).filter(text => text != "")
  at = cells.find(spots) else panic("there's no such row")
  cells[at + 1..at + 5]
}
