import json
import test_tabs { BrowserTab, css, open_tab, role }
import ./bill { Bill }
import ./examples { on_lines, plain_dinner, steak_dinner }
import ./pages { copy_link, enter, open_with, shares, totals }

with test_tabs

// Fills in the dialog and saves it. A figure that ends in % is a percentage.
fn add(tab: BrowserTab, name: Str, figure: Str, dishes: [Text]? = none) {
  tab.click("Add a discount")
  tab.type("Name", name)
  if figure.ends_with("%") { tab.click("Discount as a percentage") }
  tab.type(css("dialog input.number"), figure)
  if dishes is some(names) {
    tab.click("Chosen dishes")
    for dish in names { choose(tab, dish) }
  }

  tab.press_in("Save", "space")
}

fn choose(tab: BrowserTab, dish: Str) {
  tab.type("Which dishes?", dish.cut(' ').0)
  tab.click(role(:option, dish))
}

fn unused(tab: BrowserTab) -> List<Text> { tab.texts(css(".discount .unused")) }

test "a coupon lowers the tax but not the tip, and outlasts a reload and a link" {
  tab = open_with(steak_dinner())
  add(tab, "Coupon", "20")
  tab.click("Ana paid the rest")
  friend = open_tab(copy_link(tab), browser: "friend")
  tab.reload()
  for page in [tab, friend] {
    expect pages.discounts(page) == ["Coupon, $20.00 off the whole bill, −$20.00"]
    expect totals(page) == ["$100.00", "$8.00", "$20.00", "$108.00"] and unused(page).is_empty()
    expect pages.slip(page, "Ana")
      .starts_with("Steak $60.00 Coupon −$12.00 Tax $4.80 Tip $12.00 Your share $64.80")
    expect pages.repayments(page) == ["Ben > Ana $43.20"]
  }
}

test "a happy hour on the wine comes off before the coupon, and is undone in one step" {
  tab = open_with(steak_dinner())
  add(tab, "Coupon", "20")
  add(tab, "Happy hour", "50%", dishes: ["Wine"])
  expect pages.discounts(tab)
    == ["Happy hour, 50% off Wine, −$20.00", "Coupon, $20.00 off the whole bill, −$20.00"]
  expect totals(tab) == ["$100.00", "$6.00", "$20.00", "$86.00"]
  expect shares(tab) == ["$61.50", "$24.50"]
  tab.click("Undo")
  expect totals(tab)[3] == "$108.00"
}

test "a paste can put a discount on chosen dishes first, and so change what it takes" {
  var bill = Bill()
  bill.add_dish("Steak", 6000)
  tab = open_with(bill)
  add(tab, "Coupon", "20")
  add(tab, "Half", "50%", dishes: ["Steak"])
  coupon: Text = "Coupon, $20.00 off the whole bill, −$20.00"
  expect pages.discounts(tab) == [coupon, "Half, 50% off Steak, −$20.00"]
  expect totals(tab)[3] == "$20.00"
  tab.paste("New dish", "Beer 10\nTotal 10")
  tab.click("Add to the receipt")
  expect pages.discounts(tab) == ["Half, 50% off Steak, −$30.00", coupon]
  expect totals(tab)[3] == "$20.00"
}

test "the receipt shows what's unused of a voucher, which stays when its dish is removed" {
  tab = open_with(steak_dinner())
  add(tab, "Voucher", "50", dishes: ["Wine"])
  expect pages.discounts(tab) == ["Voucher, $50.00 off Wine, −$40.00"]
  expect unused(tab) == ["$10.00 unused"] and shares(tab) == ["$78.00", "$8.00"]
  tab.click("Edit Wine")
  tab.click("Remove")
  expect pages.discounts(tab) == ["Voucher, $50.00 off dishes that were removed, $0.00"]
  expect unused(tab) == ["$50.00 unused"] and shares(tab) == ["$78.00", "$0.00"]
}

test "a discount is renamed, widened, made an amount, left alone or removed" {
  var bill = steak_dinner()
  bill.add_discount("Happy hour", :percent(12_500), on_lines(bill, [1]))
  tab = open_with(bill)
  tab.click("Edit Happy hour")
  enter(tab, "Name", "Deal")
  expect pages.discounts(tab) == ["Deal, 12.5% off Wine, −$5.00"]
  tab.click("Edit Deal")
  choose(tab, "Steak")
  tab.press_in("Save", "space")
  expect pages.discounts(tab) == ["Deal, 12.5% off Steak, Wine, −$12.50"]
  tab.click("Edit Deal")
  tab.click("The whole bill")
  tab.click("Discount as an amount")
  enter(tab, "Amount off", "7")
  tab.click("Edit Deal")
  tab.type("Amount off", "9")
  tab.click("Cancel")
  expect pages.discounts(tab) == ["Deal, $7.00 off the whole bill, −$7.00"]
  tab.click("Edit Deal")
  tab.click("Remove")
  expect pages.discounts(tab).is_empty() and totals(tab)[3] == "$130.00"
}

test "a discount keeps its figure when the other unit is pressed, even after it was saved" {
  tab = open_with(plain_dinner())
  add(tab, "Deal", "10%")
  expect pages.discounts(tab) == ["Deal, 10% off the whole bill, −$12.00"]
  tab.click("Edit Deal")
  tab.click("Discount as an amount")
  tab.click("Save")
  expect pages.discounts(tab) == ["Deal, $10.00 off the whole bill, −$10.00"]
  expect totals(tab)[3] == "$110.00"
}

test "two dishes of one name can be told apart, and chosen apart" {
  var bill = steak_dinner()
  bill.correct_dish(bill.dishes[0].id, "Wine", 4000)
  tab = open_with(bill)
  add(tab, "On the house", "100%", dishes: ["Wine ($40.00, Ben)"])
  expect shares(tab) == ["$52.00", "$8.00"]
}

test "a discount that's refused gets a message, and changes nothing" {
  (name, figure, is_on_chosen, earlier, message) = each(
    (" ", "5", false, 0, "Give the discount a name."),
    ("Deal", "101%", false, 0, "Give it a percentage from 0 to 100."),
    ("Deal", "", false, 0, "Give it an amount, such as 5.00."),
    ("Deal", "5", true, 0, "A discount has to cover at least one dish."),
    ("Deal", "5", false, 30, "The receipt only holds 30 discounts."),
  )

  var bill = steak_dinner()
  for n in 0..earlier { bill.add_discount("Coupon {n}", :amount(1), :whole_bill) }
  tab = open_with(bill)
  add(tab, name, figure, dishes: if is_on_chosen { some([]) } else { none })
  expect tab.is_visible(message) and tab.value("Name") == name
  expect tab.stored(:local, "bill") == json.encode(bill)
}

test "the receipt names a discount's first three dishes, and counts the rest that are still on it" {
  var bill = steak_dinner()
  for name in ["Pasta", "Tea", "Cake", "Pie"] { bill.add_dish(name, 500) }
  bill.add_discount("Deal", :amount(900), on_lines(bill, [5, 4, 3, 2, 1]))
  tab = open_with(bill)
  for (dish, terms) in [
    ("Pasta", "Wine, Pasta, Tea and 2 more"),
    ("Pie", "Wine, Tea, Cake and 1 more"),
    ("Steak", "Wine, Tea, Cake"),
  ] {
    expect pages.discounts(tab) == ["Deal, $9.00 off {terms}, −$9.00"]
    tab.click("Edit {dish}")
    tab.click("Remove")
  }
}

fn open_with_pasted_comp() -> BrowserTab {
  tab = open_with(Bill())
  tab.paste(
    "New dish",
    "Steak 60.00\nWine 40.00\nPasta 20.00\nTea 5.00\nCake 9.00\nComp cake -9.00",
  )
  tab.click("Add to the receipt")
  expect pages.discounts(tab) == ["Comp cake, $9.00 off Steak, Wine, Pasta and 2 more, −$9.00"]
  tab
}

test "a pasted comp is narrowed to the cake by clearing its dishes" {
  tab = open_with_pasted_comp()
  tab.click("Edit Comp cake")
  tab.click("Clear the dishes")
  choose(tab, "Cake")
  tab.press_in("Save", "space")
  expect pages.discounts(tab) == ["Comp cake, $9.00 off Cake, −$9.00"]
  expect totals(tab)[3] == "$125.00"
}

test "clearing the dishes changes nothing if it's canceled, or if no other is chosen" {
  tab = open_with_pasted_comp()
  before = tab.stored(:local, "bill")
  tab.click("Edit Comp cake")
  tab.click("Clear the dishes")
  tab.click("Cancel")
  expect tab.stored(:local, "bill") == before

  // The dialog opens with all five again.
  tab.click("Edit Comp cake")
  tab.press_in("Save", "space")
  expect tab.count(css("dialog")) == 0 and tab.stored(:local, "bill") == before

  tab.click("Edit Comp cake")
  tab.click("Clear the dishes")
  tab.press_in("Save", "space")
  expect tab.is_visible("A discount has to cover at least one dish.")
  expect tab.stored(:local, "bill") == before
}
