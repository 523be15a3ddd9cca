import test_tabs { BrowserTab, open_tab }
import ./examples { plain_dinner }
import ./pages { enter, open_with, totals }

with test_tabs

test "a figure that was just typed is kept when the other unit is pressed" {
  tab = open_with(plain_dinner())
  tab.type("Tax percentage", "9.60")
  if each(true, false) { tab.press("enter") }
  tab.click("Tax as an amount")
  expect totals(tab) == ["$120.00", "$9.60", "$0.00", "$129.60"]
  tab.click("Tax as a percentage")
  expect tab.value("Tax percentage") == "8" and totals(tab)[3] == "$129.60"
  tab.click("Tip as an amount")
  tab.type("Tip amount", "20")
  tab.click("Tip as a percentage")
  expect tab.value("Tip percentage") == "20" and totals(tab)[2] == "$24.00"
}

test "a typed figure that the other unit doesn't allow is converted" {
  tab = open_with(plain_dinner())
  tab.type("Tax percentage", "8.875")
  tab.click("Tax as an amount")
  expect tab.value("Tax amount") == "10.65"
}

test "a figure is converted if the bill has changed since it was typed" {
  tab = open_with(plain_dinner())
  enter(tab, "Tip percentage", "20")
  tab.click("Edit Wine")
  enter(tab, "Dish", "Rioja")
  tab.click("Tip as an amount")
  expect tab.value("Tip amount") == "24.00"
}

test "the sample's tip is converted, unless its figure is typed again" {
  is_typed = each(false, true)
  tab = open_tab("/")
  if is_typed { tab.type("Tip percentage", "20") }
  tab.click("Tip as an amount")
  expect tab.value("Tip amount") == if is_typed { "20.00" } else { "58.00" }
}

test "a figure that the field refuses is refused, though the other unit would allow it" {
  tab = open_with(plain_dinner())
  enter(tab, "Tip percentage", "20")
  tab.type("Tip percentage", "150")
  tab.click("Tip as an amount")
  expect tab.is_visible("“150” isn't a percentage from 0 to 100, such as 8.875.")
  expect tab.value("Tip amount") == "24.00"
}
