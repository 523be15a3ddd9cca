import test_tabs { css, open_tab }
import ./bill { Bill }
import ./examples { lunch, plain_dinner }
import ./pages { enter, open_with }

with test_tabs

test "a first visit shows the sample dinner" {
  expect pages.totals(open_tab("/")) == ["$290.00", "$25.74", "$58.00", "$373.74"]
}

test "dishes are typed one after another, and outlast a reload" {
  tab = open_with(Bill())
  expect tab.is_visible("Type in each dish from the receipt.")
  enter(tab, "Restaurant", " Chez Nous ")
  tab.type("New dish", " Soup ")
  enter(tab, "Its price", "$7.5")
  expect tab.is_focused("New dish") and tab.value("Its price") == ""
  tab.type("New dish", "Pie")
  enter(tab, "Its price", "12")
  tab.reload()
  expect tab.value("Restaurant") == "Chez Nous"
  expect tab.texts(css(".dish .name")) == ["Soup", "Pie"]
  expect tab.texts(css(".dish .price")) == ["$7.50", "$12.00"]
  expect pages.totals(tab) == ["$19.50", "$0.00", "$0.00", "$19.50"]
}

test "a half-filled dish isn't added, and keeps what was typed" {
  tab = open_with(Bill())
  tab.click("Add dish")
  expect tab.is_visible("Give the dish a name.")
  tab.type("Its price", "cheap")
  enter(tab, "New dish", "Soup")
  expect tab.is_visible("Give it a price, such as 12.50.") and tab.is_focused("Its price")
  expect tab.value("New dish") == "Soup" and tab.count(css(".dish")) == 0
}

test "a dish is corrected, left alone or removed" {
  tab = open_with(lunch())
  tab.click("Edit Pizza")
  tab.type("Dish", "Calzone")
  enter(tab, "Price", "")
  expect tab.is_visible("Give it a price, such as 12.50.")
  enter(tab, "Price", "20")
  tab.click("Edit Wine")
  tab.type("Price", "1")
  tab.click("Cancel")
  tab.click("Edit Cake")
  tab.click("Remove")
  expect tab.texts(css(".dish .name")) == ["Calzone", "Wine"]
  expect pages.totals(tab) == ["$38.00", "$3.80", "$7.60", "$49.40"]
}

test "saving a dish with no name asks for one, until something is typed" {
  tab = open_with(plain_dinner())
  tab.click("Edit Wine")
  tab.type("Dish", "")
  tab.click("Save")
  expect tab.texts(css("dialog [role=alert]")) == ["Give the dish a name."]
  tab.type("Dish", "R")
  expect tab.count(css("dialog [role=alert]")) == 0
}

test "a dish that's only renamed keeps its price and its diners" {
  var bill = lunch()
  bill.correct_dish(bill.dishes[2].id, "Cake", 1205)
  tab = open_with(bill)
  tab.click("Edit Cake")
  enter(tab, "Dish", "Tart")
  expect pages.slip(tab, "Cy").starts_with("Wine 1/2 $9.00 Tart $12.05 Tax")
}
