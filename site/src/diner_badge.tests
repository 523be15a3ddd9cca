import test_tabs { BrowserTab, css }
import ./bill { Bill, Name }
import ./pages { open_with }

with test_tabs

fn open_sharing(names: [Name]) -> BrowserTab {
  var bill = Bill()
  dish = bill.add_dish("Margherita pizza", 2100)
  for name in names {
    diner = bill.add_diner(name)
    bill.serve(dish, diner)
  }

  open_with(bill)
}

test "Sam, Sara and Sean have different badges, which are the same all over the page" {
  tab = open_sharing(["Sam", "Sara", "Sean"])
  expect tab.texts(css(".dish .diner-badge")) == ["Sm", "Sr", "Se"]
  expect tab.texts(css(".payments .diner-badge")) == ["Sm", "Sr", "Se"]
  expect tab.texts(css(".slip .diner-badge")) == ["Sm", "Sr", "Se"]
  tab.click("Sara paid the rest")
  expect tab.texts(css(".repayments .diner-badge")) == ["Sm", "Sr", "Se", "Sr"]
}

test "a badge changes when someone with the same initial sits down" {
  tab = open_sharing(["Sam", "Ben"])
  expect tab.texts(css(".dish .diner-badge")) == ["S", "B"]
  pages.enter(tab, "New diners", "Sara")
  expect tab.texts(css(".dish .diner-badge")) == ["Sm", "B"]
  tab.click("Undo")
  expect tab.texts(css(".slip .diner-badge")) == ["S", "B"]
}

test "on a small phone, no badge covers another or cuts off its letters" {
  tab = open_sharing(["Wim", "Wawa", "Will Wu", "Mo Moss"])
  tab.resize(340, 760)
  boxes = tab.bounding_boxes(css(".dish .diner-badge"))
  expect boxes.size == 4
  for at in 1..4 { expect not boxes[at].overlaps(boxes[at - 1]) }
  expect not tab.overflows_horizontally(css(".dish .diner-badge, .dish .pick, html"))
}
