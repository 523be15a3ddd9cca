import test_tabs { css, open_tab }
import ./examples { lunch }
import ./pages { enter, open_with, shares, undo_button }

with test_tabs

const toast_undo = css(".toast button", text: "Undo")

test "changes are undone and redone, by the buttons or the keys" {
  tab = open_with(lunch())
  tab.click("Pick up Cake")

  // The second of these changes nothing, so it isn't a step.
  for _ in 0..2 { tab.click("Serve Everyone") }
  tab.click(undo_button)
  expect shares(tab) == ["$26.00", "$24.70", "$27.30"] and tab.is_disabled(undo_button)
  tab.click("Redo")
  expect shares(tab) == ["$31.20", "$29.90", "$16.90"]
  tab.press("ctrl+z")
  expect shares(tab) == ["$26.00", "$24.70", "$27.30"]
  tab.press("ctrl+shift+z")
  expect shares(tab) == ["$31.20", "$29.90", "$16.90"]
}

test "a removal's toast can undo it, until something else is changed" {
  tab = open_with(lunch())
  tab.click("Edit Cy")
  tab.click("Remove")
  expect tab.is_visible("Removed Cy.")
  tab.click(toast_undo)
  expect shares(tab) == ["$26.00", "$24.70", "$27.30"]

  tab.click("Edit Cake")
  tab.click("Remove")
  expect tab.count(toast_undo) == 1
  enter(tab, "Tip percentage", "15")
  expect tab.count(toast_undo) == 0
}

test "a new bill can keep the diners, but not their payments or treats" {
  tab = open_tab("/")
  expect tab.is_visible("Try this sample dinner, or start a new bill.")
  tab.type("Currency", "€")
  tab.click("New bill")
  tab.click("Keep these diners")
  expect shares(tab) == List.filled(8, Text("€0.00")) and tab.value("Ana paid") == ""
  expect tab.count(css(".ribbon, .dish, hgroup p")) == 0 and tab.count(css(".platter")) == 3

  tab.click("New bill")
  tab.click("Start from scratch")
  expect shares(tab) == [] and pages.totals(tab)[3] == "€0.00"
  for _ in 0..2 { tab.click(undo_button) }
  expect pages.totals(tab)[3] == "€373.74"
}

test "the sample can be shown again" {
  tab = open_with(lunch())
  tab.click("New bill")
  tab.click("Show the sample")
  expect pages.totals(tab)[3] == "$373.74"
}
