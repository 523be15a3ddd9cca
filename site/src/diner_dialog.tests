import json
import test_tabs { BrowserTab, css, open_tab, role }
import ./examples { lunch, plain_dinner }
import ./pages { enter, open_with, press_each, repayments, save_elsewhere, shares }

with test_tabs

test "a guest is treated by everyone, then by one friend, and then by nobody" {
  tab = open_with(lunch())
  tab.click("Edit Cy")
  tab.click("It's our treat")
  tab.click("Save")
  expect shares(tab) == ["$39.65", "$38.35", "$0.00"]
  expect tab.texts(css(".payments .share")) == ["$39.65", "$38.35", "$0.00"]
  expect tab.texts(css(".ribbon")) == ["🎂 Our treat"]

  tab.click("Edit Cy")
  tab.click("Remove: Ana")
  tab.click("Save")
  expect shares(tab) == ["$26.00", "$52.00", "$0.00"]
  expect repayments(tab) == ["Ben > Ana $52.00"]

  tab.click("Edit Cy")
  tab.click("Remove: Ben")
  expect tab.is_visible("With nobody chipping in, Cy pays as usual.")
  tab.click("Save")
  expect shares(tab) == ["$26.00", "$24.70", "$27.30"]
  expect tab.texts(css(".ribbon")) == ["Who's treating?"]
}

test "a friend who was excused can chip in after all" {
  var bill = lunch()
  bill.set_treat(bill.diners[2].id, true, excused: [bill.diners[0].id])
  tab = open_with(bill)
  tab.click("Edit Cy")
  tab.type(role(:field, "Who's chipping in?"), "Ana")
  tab.click(role(:option, "Ana"))
  tab.press_in("Name", "enter")
  expect shares(tab) == ["$39.65", "$38.35", "$0.00"]
}

test "someone who's seated later chips in too" {
  var bill = lunch()
  bill.set_treat(bill.diners[2].id, true)
  tab = open_with(bill)
  enter(tab, "New diners", "Di")
  expect shares(tab) == ["$35.10", "$33.80", "$0.00", "$9.10"]
}

test "a dialog that's left half done changes nothing, and starts afresh" {
  tab = open_with(lunch())
  tab.click("Edit Cy")
  tab.click("It's our treat")
  tab.type("Name", " ")
  expect tab.is_disabled("Save")
  tab.press("escape")
  expect shares(tab) == ["$26.00", "$24.70", "$27.30"]
  tab.click("Edit Cy")
  expect tab.value("Name") == "Cy" and not tab.is_checked("It's our treat")
}

test "a diner with no name can't be saved, and there's no message" {
  tab = open_with(plain_dinner())
  tab.click("Edit Ben")
  enter(tab, "Name", "")
  expect tab.is_disabled("Save") and tab.count(css("dialog [role=alert], .toast")) == 0
}

test "a diner is renamed, but not to another's name" {
  tab = open_with(lunch())
  tab.click("Edit Ana")
  enter(tab, "Name", "Ben")
  expect tab.is_visible("Ben is at the table already. Add an initial to tell them apart.")
  enter(tab, "Name", "Ben K")
  expect repayments(tab) == ["Ben > Ben K $24.70", "Cy > Ben K $27.30"]
}

test "a removed diner's shared dish goes to the other sharer, and their own is unclaimed" {
  tab = open_with(lunch())
  tab.click("Edit Cy")
  tab.click("Remove")
  expect shares(tab) == ["$26.00", "$36.40"]
  expect tab.texts(css(".dish.unclaimed .name")) == ["Cake"]
}

test "a diner isn't renamed to a name that the repayments use for something else" {
  tab = open_with(lunch())
  tab.click("Edit Ben")
  enter(tab, "Name", "Unclaimed")
  expect tab.texts(css(".seat .name")) == ["Ana", "Ben", "Cy"]
  expect tab.is_visible("The list of repayments uses “Unclaimed” already. Choose another name.")
}

const bens_row = "Ben has paid Ana $40.00"

fn remove(tab: BrowserTab, name: Str) { press_each(tab, ["Edit {name}", "Remove"]) }

fn refusal(name: Str) -> Text {
  "Untick the repayments that name {name} first. Removing {name} would forget that money."
}

test "neither diner in a ticked row can be removed until it's unticked" {
  tab = open_with(plain_dinner())
  tab.click(bens_row)
  saved = tab.stored(:local, "bill")
  for name in ["Ben", "Ana"] {
    remove(tab, name)
    expect tab.stored(:local, "bill") == saved
    expect tab.is_visible(refusal(name)) and not tab.is_visible("Removed {name}.")
    tab.click("Cancel")
  }

  remove(tab, "Cy")
  expect tab.is_visible("Removed Cy.") and tab.is_checked(bens_row)
  expect repayments(tab) == ["Ben > Ana $40.00", "Unclaimed > Ana $20.00"]
  tab.click(bens_row)
  remove(tab, "Ben")
  expect tab.texts(css(".seat .name")) == ["Ana"]
}

test "a diner isn't removed if another tab ticks their row while their dialog is open" {
  (first, second) = (open_with(plain_dinner()), open_tab("/"))
  first.click("Edit Ben")
  second.click(bens_row)
  first.click("Remove")
  for tab in [first, second] {
    expect repayments(tab) == ["Ben > Ana $40.00", "Cy > Ana $20.00"]
  }

  expect first.is_visible(refusal("Ben")) and second.is_checked(bens_row)
}

test "a tick that this tab hadn't heard of stops a removal too, and no undo is offered" {
  var elsewhere = plain_dinner()
  tab = open_with(elsewhere)
  tab.click("Edit Ben")
  elsewhere.tick(elsewhere.diners[1].id, elsewhere.diners[0].id, 4000)
  save_elsewhere(tab, elsewhere, is_heard: false)
  tab.click("Remove")
  expect tab.stored(:local, "bill") == json.encode(elsewhere)
  expect tab.is_visible(refusal("Ben")) and not tab.is_visible("Removed Ben.")
}
