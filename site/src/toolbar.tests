import test_tabs { css, open_tab }
import ./examples { lunch }
import ./pages { enter, open_with, save_elsewhere, shares }

with test_tabs

const undo_button = css(".toolbar [aria-label=Undo]")
const toast_undo = css(".toast button", text: "Undo")

test "changes are undone and redone, by the buttons or the keys" {
  tab = open_with(lunch())
  tab.click("Pick up Cake")

  // The second of these changes nothing, so it isn't a step.
  for _ in 0..2 { tab.click("Serve Everyone") }
  tab.click(undo_button)
  expect shares(tab) == ["$26.00", "$24.70", "$27.30"] and tab.is_disabled(undo_button)
  tab.click("Redo")
  expect shares(tab) == ["$31.20", "$29.90", "$16.90"]
  tab.press("ctrl+z")
  expect shares(tab) == ["$26.00", "$24.70", "$27.30"]
  tab.press("ctrl+shift+z")
  expect shares(tab) == ["$31.20", "$29.90", "$16.90"]
}

test "a removal's toast can undo it, until something else is changed" {
  tab = open_with(lunch())
  tab.click("Edit Cy")
  tab.click("Remove")
  expect tab.is_visible("Removed Cy.")
  tab.click(toast_undo)
  expect shares(tab) == ["$26.00", "$24.70", "$27.30"]

  tab.click("Edit Cake")
  tab.click("Remove")
  expect tab.count(toast_undo) == 1
  enter(tab, "Tip percentage", "15")
  expect tab.count(toast_undo) == 0
}

test "a new bill can keep the diners, but not their payments or treats" {
  tab = open_tab("/")
  expect tab.is_visible("Try this sample dinner, or start a new bill.")
  tab.type("Currency", "€")
  tab.click("New bill")
  tab.click("Keep these diners")
  expect shares(tab) == List.filled(8, Text("€0.00")) and tab.value("Ana paid") == ""
  expect tab.count(css(".ribbon, .dish, hgroup p")) == 0 and tab.count(css(".platter")) == 3

  tab.click("New bill")
  tab.click("Start from scratch")
  expect shares(tab) == [] and pages.totals(tab)[3] == "€0.00"
  for _ in 0..2 { tab.click(undo_button) }
  expect pages.totals(tab)[3] == "€373.74"
}

test "the sample can be shown again" {
  tab = open_with(lunch())
  tab.click("New bill")
  tab.click("Show the sample")
  expect pages.totals(tab)[3] == "$373.74"
}

test "two tabs work on one bill, and neither can undo the other's work" {
  first = open_with(lunch())
  second = open_tab("/")
  enter(first, "Tip percentage", "10")
  enter(second, "Tax percentage", "5")
  expect pages.totals(first) == ["$60.00", "$3.00", "$6.00", "$69.00"]
  expect first.is_disabled(undo_button)
}

test "a save that this tab hasn't heard of yet isn't lost to a change or an undo" {
  tab = open_with(lunch())
  enter(tab, "Tip percentage", "10")
  var elsewhere = lunch()
  elsewhere.add_dish("Tea", 400)
  save_elsewhere(tab, elsewhere, is_heard: false)
  if each(true, false) { enter(tab, "Tax percentage", "5") } else { tab.click(undo_button) }
  expect pages.totals(tab)[0] == "$64.00"
}

test "a name that another tab has just seated is taken, though this tab hasn't heard" {
  tab = open_with(lunch())
  var elsewhere = lunch()
  elsewhere.add_diner("Di")
  save_elsewhere(tab, elsewhere, is_heard: false)
  enter(tab, "New diners", "di")
  expect tab.texts(css(".seat .name")) == ["Ana", "Ben", "Cy", "Di"]
}

test "a diner whom another tab has just removed isn't served" {
  tab = open_with(lunch())
  tab.click("Pick up Cake")
  var elsewhere = lunch()
  elsewhere.remove_diner(elsewhere.diners[1].id)
  save_elsewhere(tab, elsewhere, is_heard: false)
  tab.click("Serve Ben")
  expect shares(tab) == ["$39.00", "$39.00"]
}

test "the page goes on working when nothing can be saved" {
  tab = open_with(lunch())
  tab.set_storage_full(true)
  enter(tab, "Tip percentage", "10")
  enter(tab, "Tax percentage", "5")
  expect pages.totals(tab) == ["$60.00", "$3.00", "$6.00", "$69.00"]
}

test "a saved bill that's damaged is reported" {
  tab = open_tab("/")
  tab.store(:local, "bill", "[1")
  tab.reload()
  expect tab.is_visible("Your saved bill couldn't be read, so this is the sample.")
}

test "a new bill keeps a diner whom another tab has just seated" {
  tab = open_with(lunch())
  var elsewhere = lunch()
  elsewhere.add_diner("Di")
  elsewhere.currency = :euro
  save_elsewhere(tab, elsewhere, is_heard: false)
  tab.click("New bill")
  tab.click("Keep these diners")
  expect shares(tab) == List.filled(4, Text("€0.00"))
}
