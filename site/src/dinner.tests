// Saving the bill, and what happens when another tab changes it under this one.
import codec
import json
import test_tabs { css, open_tab }
import ./examples { lunch, on_lines, steak_dinner }
import ./pages { enter, open_with, save_elsewhere, shares, undo_button }

with test_tabs

test "the page goes on working when nothing can be saved" {
  tab = open_with(lunch())
  tab.set_storage_full(true)
  enter(tab, "Tip percentage", "10")
  enter(tab, "Tax percentage", "5")
  expect pages.totals(tab) == ["$60.00", "$3.00", "$6.00", "$69.00"]
}

test "a saved bill that's damaged is reported" {
  tab = open_tab("/")
  tab.store(:local, "bill", "[1")
  tab.reload()
  expect tab.is_visible("Your saved bill couldn't be read, so this is the sample.")
}

test "two tabs work on one bill, and neither can undo the other's work" {
  first = open_with(lunch())
  second = open_tab("/")
  enter(first, "Tip percentage", "10")
  enter(second, "Tax percentage", "5")
  expect pages.totals(first) == ["$60.00", "$3.00", "$6.00", "$69.00"]
  expect first.is_disabled(undo_button)
}

test "a save that this tab hasn't heard of yet isn't lost to a change or an undo" {
  tab = open_with(lunch())
  enter(tab, "Tip percentage", "10")
  var elsewhere = lunch()
  elsewhere.add_dish("Tea", 400)
  save_elsewhere(tab, elsewhere, is_heard: false)
  if each(true, false) { enter(tab, "Tax percentage", "5") } else { tab.click(undo_button) }
  expect pages.totals(tab)[0] == "$64.00"
}

test "a name that another tab has just seated is taken, though this tab hasn't heard" {
  tab = open_with(lunch())
  var elsewhere = lunch()
  elsewhere.add_diner("Di")
  save_elsewhere(tab, elsewhere, is_heard: false)
  enter(tab, "New diners", "di")
  expect tab.texts(css(".seat .name")) == ["Ana", "Ben", "Cy", "Di"]
}

test "a diner whom another tab has just removed isn't served" {
  tab = open_with(lunch())
  tab.click("Pick up Cake")
  var elsewhere = lunch()
  elsewhere.remove_diner(elsewhere.diners[1].id)
  save_elsewhere(tab, elsewhere, is_heard: false)
  tab.click("Serve Ben")
  expect shares(tab) == ["$39.00", "$39.00"]
}

test "a new bill keeps a diner whom another tab has just seated" {
  tab = open_with(lunch())
  var elsewhere = lunch()
  elsewhere.add_diner("Di")
  elsewhere.currency = :euro
  save_elsewhere(tab, elsewhere, is_heard: false)
  tab.click("New bill")
  tab.click("Keep these diners")
  expect shares(tab) == List.filled(4, Text("€0.00"))
}

type Change = price | dish_name | diner_name | treat | excuse | group_name | members | new_bill

fn Change.apply(self, edit meal: Bill) {
  (dish, diner, group) = (copy meal.dishes[0], copy meal.diners[0], copy meal.groups[0])
  other = meal.diners[1].id
  match self {
    :price => meal.correct_dish(dish.id, dish.name, 2000)
    :dish_name => meal.correct_dish(dish.id, "Calzone", dish.price)
    :diner_name => meal.rename_diner(diner.id, "Anya")
    :treat => meal.set_treat(diner.id, not diner.is_guest)
    :excuse => meal.set_treat(diner.id, true, excused: [other])
    :group_name => meal.change_group(group.id, "Chums", group.members)
    :members => meal.change_group(group.id, group.name, [other])
    :new_bill => {
      // It has the same ids as the lunch, for other things.
      meal = Bill()
      for name in ["Xi", "Yan", "Zed"] { meal.add_diner(name) }
      for name in ["Soup", "Tea", "Pie"] { meal.add_dish(name, 500) }
      meal.add_group("Strangers", [other])
    }
  }
}

fn birthday_lunch() -> Bill {
  var meal = lunch()
  meal.set_treat(meal.diners[0].id, true)
  meal.add_group("Pals", meal.diners.map(diner => diner.id))
  meal
}

test "saving a dialog untouched leaves the bill as another tab made it" {
  set_time_limit(2m)
  var elsewhere = birthday_lunch()
  tab = open_with(elsewhere)
  tab.press_in(each("Edit Pizza", "Edit Ana", "Edit Pals"), "space")
  Change.all[each(0..Change.all.size)].apply(edit elsewhere)
  save_elsewhere(tab, elsewhere, is_heard: each(true, false))
  tab.press_in("Save", "space")
  expect tab.stored(:local, "bill") == json.encode(elsewhere)
}

test "renaming a dish doesn't put back a price that another tab has corrected" {
  (first, second) = (open_with(lunch()), open_tab("/"))
  first.click("Edit Cake")
  second.click("Edit Cake")
  enter(second, "Price", "20")
  enter(first, "Dish", "Tart")
  expect pages.slip(first, "Cy").starts_with("Wine 1/2 $9.00 Tart $20.00 Tax")
}

test "saving a discount doesn't put back what another tab has changed of it" {
  var elsewhere = steak_dinner()
  elsewhere.add_discount("Happy hour", :percent(12_500), on_lines(elsewhere, [1]))
  tab = open_with(elsewhere)
  tab.click("Edit Happy hour")
  (rate, lines) = each((50_000, 1), (12_500, 0))
  elsewhere.change_discount(
    elsewhere.discounts[0].id,
    "Happy hour",
    :percent(rate),
    on_lines(elsewhere, [lines]),
  )
  save_elsewhere(tab, elsewhere, is_heard: each(true, false))
  tab.press_in("Save", "space")
  expect tab.stored(:local, "bill") == json.encode(elsewhere)
}

test "a dialog keeps what was typed while another tab changes something else" {
  (opener, field) = each(("Edit Pizza", "Dish"), ("Edit Ana", "Name"), ("Edit Pals", "Name"))
  var elsewhere = birthday_lunch()
  tab = open_with(elsewhere)
  tab.press_in(opener, "space")
  tab.type(field, "Typed")
  elsewhere.serve(elsewhere.dishes[0].id, elsewhere.diners[0].id)
  elsewhere.set_paid(elsewhere.diners[0].id, 100)
  save_elsewhere(tab, elsewhere)
  expect tab.value(field) == "Typed"
}

test "each way to replace the bill ends the same, whether or not another tab's save was heard" {
  way = each("Start from scratch", "Keep these diners", "Show the sample", "a link")
  var elsewhere = lunch()
  elsewhere.currency = :euro
  endings = [true, false].map(is_heard => {
    tab = open_tab("/", browser: "{is_heard}")
    save_elsewhere(tab, elsewhere, is_heard: is_heard)
    if way == "a link" {
      tab.visit("/#bill={codec.base64_url(json.encode(birthday_lunch()))}")
    } else {
      tab.click("New bill")
      tab.click(way)
    }

    tab.stored(:local, "bill")
  })

  expect endings[0] == endings[1]
}
