import test_tabs { BrowserTab, css }
import ./bill { Bill, Name }
import ./pages { open_with }

with test_tabs

fn open_sharing(names: [Name]) -> BrowserTab {
  var bill = Bill()
  dish = bill.add_dish("Margherita pizza", 2100)
  for name in names {
    diner = bill.add_diner(name)
    bill.serve(dish, diner)
  }

  open_with(bill)
}

test "Sam, Sara and Sean have different badges, which are the same all over the page" {
  tab = open_sharing(["Sam", "Sara", "Sean"])
  expect tab.texts(css(".dish .diner-badge")) == ["Sm", "Sr", "Se"]
  expect tab.texts(css(".payments .diner-badge")) == ["Sm", "Sr", "Se"]
  expect tab.texts(css(".slip .diner-badge")) == ["Sm", "Sr", "Se"]
  tab.click("Sara paid the rest")
  expect tab.texts(css(".repayments .diner-badge")) == ["Sm", "Sr", "Se", "Sr"]
}
