import test_tabs { css, open_tab }
import ./examples { lunch }
import ./pages { open_with, shares }

with test_tabs

test "each tap on a plate gives one more share, and minus takes one back" {
  tab = open_with(lunch())
  tab.click("Pick up Cake")
  expect tab.texts(css(".stepper b")) == ["all"]
  tab.click("Serve Ana")
  tab.click("Serve Ana")
  tab.click("More for Ana")
  expect tab.texts(css(".stepper b")) == ["3/4", "1/4"]
  expect tab.texts(css(".stepper small")) == ["$9.00", "$3.00"]
  expect shares(tab) == ["$37.70", "$24.70", "$15.60"]
  tab.click("Less for Cy")
  expect tab.texts(css(".stepper b")) == ["3/3"]
  expect shares(tab) == ["$41.60", "$24.70", "$11.70"]
  expect tab.attribute(css(".dish:last-child .badges"), "aria-label") == "Ana"
}

test "serving everyone twice gives nobody a second share" {
  tab = open_with(lunch())
  tab.click("Pick up Wine")
  for _ in 0..2 { tab.click("Serve Everyone") }
  expect tab.texts(css(".stepper b")) == ["1/3", "1/3", "1/3"]
  expect shares(tab) == ["$33.80", "$20.80", "$23.40"]
}

test "a dish that's taken back is unclaimed" {
  tab = open_with(lunch())
  expect tab.is_visible("Every dish is claimed")
  tab.click("Pick up Pizza")
  tab.click("Take back")
  tab.click("Done")
  expect tab.is_visible("1 dish left to hand out") and tab.is_focused("Pick up Pizza")
  expect tab.texts(css(".dish.unclaimed .name")) == ["Pizza"]
  expect tab.attribute(css("progress"), "value") == "2"
    and tab.attribute(css("progress"), "max") == "3"
  expect shares(tab) == ["$0.00", "$11.70", "$27.30"]
}

test "with no dish in hand, a tap on a plate only says what to do" {
  tab = open_with(lunch())
  tab.click("Pick up Cake")
  tab.click("Pick up Cake")
  tab.click("Serve Ana")
  expect tab.is_visible("Pick a dish on the receipt first.")
  expect shares(tab) == ["$26.00", "$24.70", "$27.30"]
}

test "removing the dish that's in hand puts it down" {
  tab = open_with(lunch())
  tab.click("Pick up Cake")
  expect tab.is_visible("Cake · $12.00")
  tab.click("Edit Cake")
  tab.click("Remove")
  expect tab.is_visible("Every dish is claimed") and tab.count(css(".stepper")) == 0
}

test "the receipt counts a dish's diners when there are too many to show" {
  tab = open_tab("/")
  tab.click("Pick up Garlic bread")
  expect tab.texts(css(".dish:first-child .sharers")) == ["Everyone"]
  tab.click("Less for Gus")
  expect tab.texts(css(".dish:first-child .sharers")) == ["7 diners"]
}

test "a dish can be served with the keyboard alone" {
  tab = open_with(lunch())
  tab.press_in("Pick up Cake", "enter")
  tab.press_in("Serve Ana", "enter")
  tab.press("escape")
  expect shares(tab) == ["$33.80", "$24.70", "$19.50"] and tab.count(css(".stepper")) == 0
}

test "a new dish isn't in hand because an undone one was" {
  tab = open_with(lunch())
  tab.type("New dish", "Tea")
  pages.enter(tab, "Its price", "3")
  tab.click("Pick up Tea")
  expect tab.texts(css(".has-dish strong")) == ["Tea · $3.00"]
  tab.click("Undo")
  tab.type("New dish", "Pie")
  pages.enter(tab, "Its price", "9")
  expect tab.texts(css(".has-dish strong")) == []
}

test "however the dish in hand leaves the bill, it stays put down when its id comes back" {
  tab = open_with(lunch())
  tab.click("Pick up Cake")
  match each("removed", "removed elsewhere", "replaced elsewhere") {
    "removed" => for control in ["Edit Cake", "Remove"] { tab.click(control) }
    "removed elsewhere" => {
      var elsewhere = lunch()
      elsewhere.remove_dish(elsewhere.dishes[2].id)
      pages.save_elsewhere(tab, elsewhere)
    }
    else => pages.save_elsewhere(tab, Bill())
  }

  pages.save_elsewhere(tab, lunch())
  expect tab.texts(css(".has-dish strong")) == []
}
