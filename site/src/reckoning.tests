import ./examples { Sketch, lunch, on_lines, steak_dinner }

fn shares(bill: Bill) -> List<Int> { reckon(bill).bears.map(row => row.sum()) }

test "dishes follow the shares, and the tax and the tip follow the dishes" {
  expect reckon(lunch()).portions == [
    Portion { dishes: [2000, 0, 0], tax: 200, tip: 400 },
    Portion { dishes: [1000, 900, 0], tax: 190, tip: 380 },
    Portion { dishes: [0, 900, 1200], tax: 210, tip: 420 },
  ]
  expect shares(lunch()) == [2600, 2470, 2730]
}

test "an unclaimed dish keeps its own tax and tip" {
  var bill = lunch()
  bill.unclaim(bill.dishes[2].id)
  expect reckon(bill).unclaimed == Portion { dishes: [0, 0, 1200], tax: 120, tip: 240 }
  expect shares(bill) == [2600, 2470, 1170]
}

test "a guest's portion is spread evenly over those who aren't excused" {
  var bill = lunch()
  bill.set_treat(bill.diners[2].id, true)
  expect shares(bill) == [2600 + 1365, 2470 + 1365, 0]
  bill.set_treat(bill.diners[2].id, true, excused: [bill.diners[0].id])
  expect shares(bill) == [2600, 2470 + 2730, 0]
}

test "guests don't treat each other, and a guest with no host pays" {
  var bill = lunch()
  bill.set_treat(bill.diners[1].id, true)
  bill.set_treat(bill.diners[2].id, true)
  expect shares(bill) == [7800, 0, 0]
  bill.set_treat(bill.diners[0].id, true)
  expect shares(bill) == [2600, 2470, 2730]
}

test "a tip on nothing is unclaimed" {
  var bill = Bill()
  bill.add_diner("Ana")
  bill.tip = :amount(500)
  expect shares(bill) == [0] and reckon(bill).unclaimed.tip == 500
}

test "odd cents don't take turns, but go to whoever has been charged least" {
  var bill = Bill()
  (ana, ben, steak) = (bill.add_diner("Ana"), bill.add_diner("Ben"), bill.add_dish("Steak", 6000))
  bill.serve(steak, ana)
  for _ in 0..10 {
    tapa = bill.add_dish("Tapa", 999)
    bill.pass_around(tapa, [ana, ben])
  }

  expect shares(bill) == [10_990, 5000]
}

// `reckon` claims this too, but this adds up with `Portion.total`, as the page does.
test "every dish and every portion is paid for exactly once" (sketch: Sketch) {
  bill = sketch.bill()
  reckoning = reckon(bill)
  for line, dish in bill.dishes {
    claimed = reckoning.portions.sum(portion => portion.dishes[line])
    expect claimed + reckoning.unclaimed.dishes[line] == dish.price
  }

  for seat, portion in reckoning.portions {
    expect reckoning.bears.sum(row => row[seat]) == portion.total()
  }
}

test "a dish on the house leaves just its tip, which is all that its hosts bear" {
  var bill = steak_dinner()
  (cy, cake) = (bill.add_diner("Cy"), bill.add_dish("Cake", 1000))
  bill.serve(cake, cy)
  bill.add_discount("On the house", :percent(100_000), on_lines(bill, [2]))
  expect bill.total() == 13_200 and shares(bill) == [7800, 5200, 200]
  expect reckon(bill).portions[2]
    == Portion { dishes: [0, 0, 1000], savings: [[0, 0, 1000]], saved: 1000, tax: 0, tip: 200 }
  bill.set_treat(cy, true)
  expect shares(bill) == [7900, 5300, 0]
}

test "a voucher that's worth more than its dish saves nobody else anything" {
  var bill = steak_dinner()
  bill.add_discount("Voucher", :amount(5000), on_lines(bill, [1]))
  expect shares(bill) == [7800, 800]
  bill.remove_dish(bill.dishes[1].id)
  expect shares(bill) == [7800, 0]
}

test "with nothing left of the dishes, the tax follows their full prices" {
  var bill = steak_dinner()
  bill.add_discount("Free", :percent(100_000), :whole_bill)
  (bill.tax, bill.tip) = (:amount(500), :percent(0))
  expect shares(bill) == [300, 200]
}

test "an unclaimed dish keeps its own saving" {
  var bill = Bill()
  (ana, ben) = (bill.add_diner("Ana"), bill.add_diner("Ben"))
  (soup, salad) = (bill.add_dish("Soup", 1000), bill.add_dish("Salad", 1000))
  bill.add_dish("Pie", 1000)
  bill.serve(soup, ana)
  bill.serve(salad, ben)
  bill.add_discount("Coupon", :amount(1000), :whole_bill)
  expect shares(bill) == [666, 667] and reckon(bill).unclaimed.total() == 667
}

// Ana and Ben share each of these dishes equally.
fn halved(prices: [u16]) -> Bill {
  var bill = Bill()
  both = [bill.add_diner("Ana"), bill.add_diner("Ben")]
  for price in prices {
    dish = bill.add_dish("Pizza", price)
    bill.pass_around(dish, both)
  }

  bill
}

test "the odd cent of a saving goes to the diner who was rounded down most" {
  var bill = halved([999])
  expect shares(bill) == [500, 499]
  bill.add_discount("Half", :percent(50_000), :whole_bill)
  expect shares(bill) == [250, 249]
}

test "at a tie it goes to whoever has saved least, on any dish or discount, or else is first" {
  var bill = halved([1000, 1000])
  bill.add_discount("Cent", :amount(1), on_lines(bill, [0]))
  expect shares(bill) == [999, 1000]
  bill.add_discount("Cent", :amount(1), on_lines(bill, [1]))
  expect shares(bill) == [999, 999]

  bill = halved([1000, 1000])
  bill.add_discount("Two cents", :amount(2), :whole_bill)
  expect reckon(bill).portions.map(portion => portion.savings[0]) == [[1, 0], [0, 1]]
}
