// Another tab changes the bill under this one.
import codec
import json
import test_tabs
import ./examples { lunch }
import ./pages { open_with, save_elsewhere }

with test_tabs

type Change = price | dish_name | diner_name | treat | excuse | group_name | members | new_bill

fn Change.apply(self, edit meal: Bill) {
  (dish, diner, group) = (copy meal.dishes[0], copy meal.diners[0], copy meal.groups[0])
  other = meal.diners[1].id
  match self {
    :price => meal.correct_dish(dish.id, dish.name, 2000)
    :dish_name => meal.correct_dish(dish.id, "Calzone", dish.price)
    :diner_name => meal.rename_diner(diner.id, "Anya")
    :treat => meal.set_treat(diner.id, not diner.is_guest)
    :excuse => meal.set_treat(diner.id, true, excused: [other])
    :group_name => meal.change_group(group.id, "Chums", group.members)
    :members => meal.change_group(group.id, group.name, [other])
    :new_bill => {
      // It has the same ids as the lunch, for other things.
      meal = Bill()
      for name in ["Xi", "Yan", "Zed"] { meal.add_diner(name) }
      for name in ["Soup", "Tea", "Pie"] { meal.add_dish(name, 500) }
      meal.add_group("Strangers", [other])
    }
  }
}

fn birthday_lunch() -> Bill {
  var meal = lunch()
  meal.set_treat(meal.diners[0].id, true)
  meal.add_group("Pals", meal.diners.map(diner => diner.id))
  meal
}

test "saving a dialog untouched leaves the bill as another tab made it" {
  set_time_limit(2m)
  var elsewhere = birthday_lunch()
  tab = open_with(elsewhere)
  tab.press_in(each("Edit Pizza", "Edit Ana", "Edit Pals"), "space")
  Change.all[each(0..Change.all.size)].apply(edit elsewhere)
  save_elsewhere(tab, elsewhere, is_heard: each(true, false))
  tab.press_in("Save", "space")
  expect tab.stored(:local, "bill") == json.encode(elsewhere)
}

test "a dialog keeps what was typed while another tab changes something else" {
  (opener, field) = each(("Edit Pizza", "Dish"), ("Edit Ana", "Name"), ("Edit Pals", "Name"))
  var elsewhere = birthday_lunch()
  tab = open_with(elsewhere)
  tab.press_in(opener, "space")
  tab.type(field, "Typed")
  elsewhere.serve(elsewhere.dishes[0].id, elsewhere.diners[0].id)
  elsewhere.set_paid(elsewhere.diners[0].id, 100)
  save_elsewhere(tab, elsewhere)
  expect tab.value(field) == "Typed"
}

test "each way to replace the bill ends the same, whether or not another tab's save was heard" {
  way = each("Start from scratch", "Keep these diners", "Show the sample", "a link")
  var elsewhere = lunch()
  elsewhere.currency = :euro
  endings = [true, false].map(is_heard => {
    tab = test_tabs.open_tab("/", browser: "{is_heard}")
    save_elsewhere(tab, elsewhere, is_heard: is_heard)
    if way == "a link" {
      tab.visit("/#bill={codec.base64_url(json.encode(birthday_lunch()))}")
    } else {
      tab.click("New bill")
      tab.click(way)
    }

    tab.stored(:local, "bill")
  })

  expect endings[0] == endings[1]
}
