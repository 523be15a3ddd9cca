import json
import ./bill { Bill, read_bill }
import ./examples { on_lines, steak_dinner }
import ./money { Cents }

fn names(bill: Bill) -> List<Text> { bill.discounts.map(discount => Text(discount.name)) }

test "discounts are added, changed in their places and removed" {
  var bill = steak_dinner()
  for name in ["One", "Two", "Three"] { bill.add_discount(name, :amount(100), :whole_bill) }
  id = bill.discounts[1].id
  bill.change_discount(id, "Half", :percent(50_000), on_lines(bill, [1]))
  expect bill.discounts[1]
    == Discount { id, name: "Half", off: :percent(50_000), cover: on_lines(bill, [1]) }
  bill.remove_discount(bill.discounts[0].id)
  expect names(bill) == ["Half", "Three"]
  expect read_bill(json.encode(bill)) == bill
  expect names(bill.dine_again()).is_empty() and names(bill.start_afresh()).is_empty()
}

test "a discount on chosen dishes needs one that's on the receipt" {
  var bill = steak_dinner()
  wine = on_lines(bill, [1])
  bill.add_discount("Voucher", :amount(5000), wine)
  bill.remove_dish(bill.dishes[1].id)
  before = copy bill
  cover = each(wine, on_lines(bill, []))
  expect bill.add_discount("Coupon", :amount(100), cover) fails :no_dish_is_chosen
  expect bill.change_discount(
    before.discounts[0].id,
    "Coupon",
    :amount(100),
    cover,
  ) fails :no_dish_is_chosen
  expect bill == before and names(bill) == ["Voucher"]
}

test "a bill holds 30 discounts" {
  var bill = Bill()
  for n in 0..30 { bill.add_discount("Coupon {n}", :amount(100), :whole_bill) }
  expect bill.add_discount("One more", :amount(100), :whole_bill) fails :too_many_discounts
}

test "a link can't choose the next dish for a discount, or take off more than 100%" {
  var bill = steak_dinner()
  bill.add_discount("Half", :percent(50_000), on_lines(bill, [1]))
  (was, now) = each((`"chosen":[4]`, `"chosen":[6]`), ("50000", "101000"))
  expect read_bill(json.encode(bill)) == bill
  expect read_bill(json.encode(bill).replace(was, now)) is none
}

// Each discount's name, and what it takes off each dish, in the order that they come off.
fn savings(bill: Bill) -> List<(Text, List<Int>)> {
  ordered = in_order(bill.discounts, bill.dishes)
  rows = mark_down(ordered, bill.dishes).savings
  List.filled_by(ordered.size, turn => (Text(ordered[turn].name), rows[turn]))
}

fn priced(prices: [Cents]) -> Bill {
  var bill = Bill()
  for price in prices { bill.add_dish("Dish", price) }
  bill
}

test "a discount on fewer dishes comes off first, and the next works on what's left" {
  var bill = steak_dinner()
  bill.add_discount("Coupon", :amount(2000), :whole_bill)
  expect savings(bill) == [("Coupon", [1200, 800])]
  bill.add_discount("Happy hour", :percent(50_000), on_lines(bill, [1]))
  expect savings(bill) == [("Happy hour", [0, 2000]), ("Coupon", [1500, 500])]
}

test "discounts on as many dishes go in the order added, and a removed dish doesn't count" {
  var bill = priced([6000, 4000, 100])
  bill.add_discount("Half", :percent(50_000), on_lines(bill, [0, 1, 2]))
  bill.add_discount("Coupon", :amount(1000), on_lines(bill, [0, 1]))
  bill.add_discount("Tenth", :percent(10_000), :whole_bill)
  bill.remove_dish(bill.dishes[2].id)
  expect savings(bill) == [("Half", [3000, 2000]), ("Coupon", [600, 400]), ("Tenth", [240, 160])]
}

test "only a discount on the whole bill covers a dish that's added later" {
  var bill = priced([1000])
  bill.add_discount("All", :percent(10_000), :whole_bill)
  bill.add_discount("Chosen", :percent(50_000), on_lines(bill, [0]))
  bill.add_dish("Tea", 300)
  expect savings(bill) == [("Chosen", [500, 0]), ("All", [50, 30])]
}

test "an amount takes at most what's left, and a percentage rounds half a cent up" {
  var bill = priced([999])
  bill.add_discount("Half", :percent(50_000), :whole_bill)
  for name in ["Voucher", "Another"] { bill.add_discount(name, :amount(5000), :whole_bill) }
  expect savings(bill) == [("Half", [500]), ("Voucher", [499]), ("Another", [0])]
}

test "an odd cent goes to the dish that was rounded down most, has saved least, or is first" {
  var bill = priced([1000, 1000, 1000])
  bill.add_discount("Ten", :amount(1000), :whole_bill)
  expect savings(bill) == [("Ten", [334, 333, 333])]

  bill = priced([1000, 2000])
  bill.add_discount("Cent", :amount(1), :whole_bill)
  expect savings(bill) == [("Cent", [0, 1])]

  bill = priced([2000, 1000])
  bill.add_discount("Cent", :amount(1), :whole_bill)
  bill.add_discount("Half", :percent(50_000), on_lines(bill, [0]))
  expect savings(bill) == [("Half", [1000, 0]), ("Cent", [0, 1])]
}
