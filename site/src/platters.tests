import test_tabs { css, role }
import ./examples { lunch, plain_dinner }
import ./pages { open_with, shares }

with test_tabs

test "a group is made, and a dish is dragged onto it" {
  tab = open_with(lunch())
  tab.click("New group")
  tab.type("Name", "Sweet teeth")
  expect tab.is_disabled("Save")
  for name in ["Ana", "Cy"] {
    tab.type(role(:field, "Who's in it?"), name)
    tab.click(role(:option, name))
  }

  tab.press_in("Name", "enter")
  expect tab.attribute("Serve Sweet teeth", "title") == "Ana, Cy"
  tab.drag("Pick up Cake", "Serve Sweet teeth")
  expect shares(tab) == ["$33.80", "$24.70", "$19.50"]
}

test "changing or removing a group leaves its dishes as they are" {
  var bill = lunch()
  bill.add_group("Friends", bill.diners.map(diner => diner.id))
  tab = open_with(bill)
  tab.click("Pick up Cake")
  tab.click("Serve Friends")
  expect shares(tab) == ["$31.20", "$29.90", "$16.90"]

  tab.click("Edit Friends")
  tab.click("Remove: Ana")
  tab.click("Save")
  expect tab.attribute("Serve Friends", "title") == "Ben, Cy"
  tab.click("Edit Friends")
  pages.enter(tab, "Name", "Pals")
  tab.click("Edit Pals")
  tab.click("Remove")
  expect tab.texts(css(".platter strong")) == ["Everyone"]
  expect shares(tab) == ["$31.20", "$29.90", "$16.90"]
}

test "a group whose only member was removed serves nobody, and can be removed but not saved" {
  var bill = plain_dinner()
  bill.add_group("Solo", [bill.diners[2].id])
  tab = open_with(bill)
  tab.click("Edit Cy")
  tab.click("Remove")
  tab.drag("Pick up Pasta", "Serve Solo")
  expect tab.texts(css(".dish.unclaimed .name")) == ["Pasta"]
  expect shares(tab) == ["$60.00", "$40.00"]

  tab.click("Edit Solo")
  expect tab.is_disabled("Save")
  tab.click("Remove")
  expect tab.is_visible("Removed Solo.") and tab.texts(css(".platter strong")) == ["Everyone"]
  tab.click(css(".toast button", text: "Undo"))
  expect tab.texts(css(".platter strong")) == ["Everyone", "Solo"]
}

test "a new group is offered only while there are fewer than eight" {
  var bill = plain_dinner()
  for n in 0..8 { bill.add_group("Group {n}", [bill.diners[0].id]) }
  tab = open_with(bill)
  expect not tab.is_visible("New group")
  tab.click("Edit Group 3")
  tab.click("Remove")
  expect tab.is_visible("New group")
}
