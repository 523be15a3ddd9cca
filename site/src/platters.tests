import test_tabs { css, role }
import ./examples { lunch }
import ./pages { open_with, shares }

with test_tabs

test "a group is made, and a dish is dragged onto it" {
  tab = open_with(lunch())
  tab.click("New group")
  tab.type("Name", "Sweet teeth")
  expect tab.is_disabled("Save")
  for name in ["Ana", "Cy"] {
    tab.type(role(:field, "Who's in it?"), name)
    tab.click(role(:option, name))
  }

  tab.press_in("Name", "enter")
  expect tab.attribute("Serve Sweet teeth", "title") == "Ana, Cy"
  tab.drag("Pick up Cake", "Serve Sweet teeth")
  expect shares(tab) == ["$33.80", "$24.70", "$19.50"]
}

test "changing or removing a group leaves its dishes as they are" {
  var bill = lunch()
  bill.add_group("Friends", bill.diners.map(diner => diner.id))
  tab = open_with(bill)
  tab.click("Pick up Cake")
  tab.click("Serve Friends")
  expect shares(tab) == ["$31.20", "$29.90", "$16.90"]

  tab.click("Edit Friends")
  tab.click("Remove: Ana")
  tab.click("Save")
  expect tab.attribute("Serve Friends", "title") == "Ben, Cy"
  tab.click("Edit Friends")
  pages.enter(tab, "Name", "Pals")
  tab.click("Edit Pals")
  tab.click("Remove")
  expect tab.texts(css(".platter strong")) == ["Everyone"]
  expect shares(tab) == ["$31.20", "$29.90", "$16.90"]
}
