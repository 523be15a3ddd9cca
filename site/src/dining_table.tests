import test_tabs { css }
import ./bill { Bill }
import ./examples { lunch }
import ./pages { enter, open_with, shares }

with test_tabs

test "each plate shows what its diner had, and each card what they owe" {
  tab = open_with(lunch())
  expect tab.texts(css(".seat .name")) == ["Ana", "Ben", "Cy"]
  expect tab.texts(css(".morsel")) == ["🍕", "🍕", "🍷", "🍷", "🍰"]
  expect shares(tab) == ["$26.00", "$24.70", "$27.30"]
}

test "a full plate counts the dishes that don't fit" {
  var bill = lunch()
  for _ in 0..7 {
    tea = bill.add_dish("Tea", 100)
    bill.serve(tea, bill.diners[0].id)
  }

  expect open_with(bill).texts(css(".plate .more")) == ["+2"]
}

test "several diners are seated at once" {
  tab = open_with(Bill())
  expect tab.is_visible("Who came to dinner? Add their names below.")
  enter(tab, "New diners", "Ida, Mary Jo,, Kai ,")
  expect tab.texts(css(".seat .name")) == ["Ida", "Mary Jo", "Kai"]
  expect tab.value("New diners") == ""
}

test "an extra space doesn't make a name different" {
  tab = open_with(Bill())
  enter(tab, "New diners", "Mary Jo")
  enter(tab, "New diners", each("Mary  Jo", "Mary\u{a0}Jo"))
  expect tab.is_visible("Mary Jo is at the table already. Add an initial to tell them apart.")
  expect tab.count(css(".seat")) == 1
}

test "if one name is refused, nobody is seated and the names stay to be corrected" {
  tab = open_with(lunch())
  enter(tab, "New diners", "Ida, ben")
  expect tab.is_visible("Ben is at the table already. Add an initial to tell them apart.")
  expect tab.value("New diners") == "Ida, ben"
  enter(tab, "New diners", "Ida, {"x".repeat(61)}")
  expect tab.is_visible("Put commas between the names, and keep each to 60 characters.")
  expect tab.count(css(".seat")) == 3
}

test "a name that's copied from a chat, with its unseen direction marks, isn't a new one" {
  tab = open_with(lunch())
  enter(tab, "New diners", "\u{202a}Ana\u{202c}")
  expect tab.count(css(".seat")) == 3
  expect tab.is_visible("Ana is at the table already. Add an initial to tell them apart.")
}

test "nobody is seated under a name that the repayments use for something else" {
  (name, meant) = each(
    ("Restaurant", "Restaurant"),
    ("UNCLAIMED", "Unclaimed"),
    ("Ida, restaurant", "Restaurant"),
  )

  tab = open_with(Bill())
  enter(tab, "New diners", name)
  expect tab.texts(css(".seat .name")).is_empty()
  expect tab.is_visible("The list of repayments uses “{meant}” already. Choose another name.")
  enter(tab, "New diners", "Restaurant Joe")
  expect tab.texts(css(".seat .name")) == ["Restaurant Joe"]
}
