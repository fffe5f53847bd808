// Steps on the page that several files of scenes take.
import test_tabs { BrowserTab, css }
import server/scenarios { TestClient, wait }

pub fn sign_in_by_form(tab: BrowserTab, name: Str, password: Str) {
  tab.type("Email", "{name}@example.com")
  tab.type("Password", password)
  tab.click("Sign in")
}

// Sends the open dialog's form. If the link was down, it then comes back, so the page only learns
// of someone else's change when this is refused.
pub fn save(tab: BrowserTab) {
  tab.click(css("dialog footer .primary"))
  tab.set_network(:ok)
  wait(10s)
}

// ## A ship's cautions as text

pub const text_field = "Text of her cautions"

pub fn open_text(reader: TestClient, ship_id: Str) -> BrowserTab {
  tab = reader.open_tab("/ships/{ship_id}")
  tab.click("Cautions as text")
  tab
}

// ## A convoy's form

pub fn search_for_ship(tab: BrowserTab, typed: Str) {
  tab.type("Add a ship", typed)
  wait(1s)
}

pub fn enter_ship(tab: BrowserTab, typed: Str) {
  search_for_ship(tab, typed)
  tab.press_in("Add a ship", "enter")
}

pub fn order_in_form(tab: BrowserTab) -> List<Text> {
  tab.texts(css(".berth")).map(row => Text(row.cut(',').0))
}

pub fn move_kaisla_to_the_front(tab: BrowserTab) {
  handle = css("dialog li:last-child button:not(.ghost)")
  tab.press_in(handle, "space")
  for _ in 0..3 { tab.press("arrowup") }
  tab.press("space")
}
