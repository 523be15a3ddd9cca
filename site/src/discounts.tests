import json
import ./bill { Bill, read_bill }
import ./examples { on_lines, steak_dinner }

fn names(bill: Bill) -> List<Text> { bill.discounts.map(discount => Text(discount.name)) }

test "discounts are added, changed in their places and removed" {
  var bill = steak_dinner()
  for name in ["One", "Two", "Three"] { bill.add_discount(name, :amount(100), :whole_bill) }
  id = bill.discounts[1].id
  bill.change_discount(id, "Half", :percent(50_000), on_lines(bill, [1]))
  expect bill.discounts[1]
    == Discount { id, name: "Half", off: :percent(50_000), cover: on_lines(bill, [1]) }
  bill.remove_discount(bill.discounts[0].id)
  expect names(bill) == ["Half", "Three"]
  expect read_bill(json.encode(bill)) == bill
  expect names(bill.dine_again()).is_empty() and names(bill.start_afresh()).is_empty()
}

test "a discount on chosen dishes needs one that's on the receipt" {
  var bill = steak_dinner()
  wine = on_lines(bill, [1])
  bill.add_discount("Voucher", :amount(5000), wine)
  bill.remove_dish(bill.dishes[1].id)
  before = copy bill
  cover = each(wine, on_lines(bill, []))
  expect bill.add_discount("Coupon", :amount(100), cover) fails :no_dish_is_chosen
  expect bill.change_discount(
    before.discounts[0].id,
    "Coupon",
    :amount(100),
    cover,
  ) fails :no_dish_is_chosen
  expect bill == before and names(bill) == ["Voucher"]
}

test "a bill holds 30 discounts" {
  var bill = Bill()
  for n in 0..30 { bill.add_discount("Coupon {n}", :amount(100), :whole_bill) }
  expect bill.add_discount("One more", :amount(100), :whole_bill) fails :too_many_discounts
}

test "a link can't choose the next dish for a discount, or take off more than 100%" {
  var bill = steak_dinner()
  bill.add_discount("Half", :percent(50_000), on_lines(bill, [1]))
  (was, now) = each((`"chosen":[4]`, `"chosen":[6]`), ("50000", "101000"))
  expect read_bill(json.encode(bill)) == bill
  expect read_bill(json.encode(bill).replace(was, now)) is none
}
