// Helpers for the page tests.
import json
import test_tabs { BrowserTab, css, open_blank_tab, open_tab }
import ./bill { Bill }

// A toast may have an Undo button too.
pub const undo_button = css(".toolbar [aria-label=Undo]")

pub fn open_with(bill: Bill) -> BrowserTab {
  tab = open_tab("/")
  save_elsewhere(tab, bill)
  tab
}

pub fn open_on_touch_screen(width: Int, height: Int) -> BrowserTab {
  tab = open_blank_tab()
  tab.add_touch_screen()
  tab.resize(width, height)
  tab.visit("/")
  tab
}

// Saves a bill as another tab would. This tab may not have heard of that yet.
pub fn save_elsewhere(tab: BrowserTab, bill: Bill, is_heard: Bool = true) {
  tab.store(:local, "bill", json.encode(bill), is_heard: is_heard)
}

// Types in a field, and presses Enter.
pub fn enter(tab: BrowserTab, field: Str, text: Str) {
  tab.type(field, text)
  tab.press_in(field, "enter")
}

// Presses each control with the keyboard. Some can only be clicked in Chromium, which is slow.
pub fn press_each(tab: BrowserTab, controls: [Text]) {
  for control in controls { tab.press_in(control, "space") }
}

// Chooses an item of the Send menu, and returns what it copied.
pub fn copy_from_menu(tab: BrowserTab, item: Str) -> Text {
  tab.click("Send")
  tab.click(item)
  tab.copied() else panic("nothing was copied")
}

// Copies a link to the bill, and returns it as an address that a friend's tab can open.
pub fn copy_link(tab: BrowserTab) -> Text {
  link = copy_from_menu(tab, "Copy a link to this bill")
  expect link.starts_with("http")
  "/#{link.cut('#').1 else ""}"
}

// The subtotal, the tax, the tip and the total.
pub fn totals(tab: BrowserTab) -> List<Text> { tab.texts(css(".totals .sum")) }

// Each discount on the receipt, as in "Coupon, $5.00 off the whole bill, −$5.00".
pub fn discounts(tab: BrowserTab) -> List<Text> {
  cells = tab.texts(css(".discount .name, .discount .terms, .discount .taken"))
  cells.chunks(3).list().map(row => row.join(", "))
}

// What each place card says that its diner owes.
pub fn shares(tab: BrowserTab) -> List<Text> { tab.texts(css(".seat .owes")) }

// The list of repayments, each as in "Ben > Ana $5.00".
pub fn repayments(tab: BrowserTab) -> List<Text> {
  cells = tab.texts(css(".repayments .name, .repayments .figure"))
  cells.chunks(3).list().map(row => "{row[0]} > {row[1]} {row[2]}")
}

pub fn slip(tab: BrowserTab, name: Str) -> Text {
  tab.texts(css(".slip[aria-label='{name}'] p > span")).join(" ")
}
