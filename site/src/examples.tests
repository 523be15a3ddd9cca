// Bills for the other tests to use.
import ./bill { Bill, Charge, Name }
import ./discounts { Cover }
import ./money { Cents }

// A lunch that can be worked out in one's head. The dishes come to $60, and the bill to $78.
//
//          Pizza  Wine  Cake  Tax   Tip   Portion
//   Ana    20.00              2.00  4.00  26.00
//   Ben    10.00  9.00        1.90  3.80  24.70
//   Cy            9.00  12.00 2.10  4.20  27.30
pub fn lunch() -> Bill {
  var bill = Bill()
  (ana, ben, cy) = (bill.add_diner("Ana"), bill.add_diner("Ben"), bill.add_diner("Cy"))
  pizza = bill.add_dish("Pizza", 3000)
  wine = bill.add_dish("Wine", 1800)
  cake = bill.add_dish("Cake", 1200)
  bill.serve(pizza, ana, count: 2)
  bill.serve(pizza, ben)
  bill.pass_around(wine, [ben, cy])
  bill.serve(cake, cy)
  bill.tax = :percent(10_000)
  bill.tip = :percent(20_000)
  bill.set_paid(ana, 7800)
  bill
}

// Ana had a $60 steak and Ben a $40 wine. With 10% of tax and a 20% tip, the bill is $130.
pub fn steak_dinner() -> Bill {
  var bill = Bill()
  (ana, ben) = (bill.add_diner("Ana"), bill.add_diner("Ben"))
  (steak, wine) = (bill.add_dish("Steak", 6000), bill.add_dish("Wine", 4000))
  bill.serve(steak, ana)
  bill.serve(wine, ben)
  (bill.tax, bill.tip) = (:percent(10_000), :percent(20_000))
  bill
}

// Ana had a $60 steak, Ben a $40 wine and Cy a $20 pasta, with no tax or tip, and Ana paid it all.
pub fn plain_dinner() -> Bill { one_dish_each([6000, 4000, 2000], [12_000]) }

// Seats as many of Ana, Ben, Cy, Di and Ed as there are prices.
pub fn one_dish_each(prices: [Cents], payments: [Cents]) -> Bill {
  orders = [("Ana", "Steak"), ("Ben", "Wine"), ("Cy", "Pasta"), ("Di", "Fish"), ("Ed", "Soup")]
  var bill = Bill()
  for seat, price in prices {
    (diner, dish) =
      (bill.add_diner(Name(orders[seat].0)), bill.add_dish(Name(orders[seat].1), price))
    bill.serve(dish, diner)
  }

  for seat, paid in payments { bill.set_paid(bill.diners[seat].id, paid) }
  bill
}

// Chooses the dishes that are on these lines of the receipt.
pub fn on_lines(bill: Bill, lines: [Int]) -> Cover {
  :chosen(Set.of(lines.map(line => bill.dishes[line].id)))
}

// A generated Bill's shares would seldom name its diners, so tests generate one of these instead.
pub data Sketch {
  diners: List<DinerSketch>,
  dishes: List<DishSketch>,
  discounts: List<DiscountSketch>,
  tax: Charge,
  tip: Charge,
}

pub data DinerSketch { paid: Cents, is_guest: Bool, excused: List<u8> }
pub data DishSketch { price: Cents, served_to: List<u8> }

// It covers the whole bill if no dish is chosen.
pub data DiscountSketch { off: Charge, chosen: List<u8> }

pub fn Sketch.bill(self) -> Bill {
  var bill = Bill()
  (bill.tax, bill.tip) = (@tax, @tip)
  for seat in 0..min(@diners.size, 30) { bill.add_diner("Diner {seat}") }
  ids = bill.diners.map(diner => diner.id)
  for seat, id in ids {
    diner = @diners[seat]
    bill.set_paid(id, diner.paid)
    bill.set_treat(id, diner.is_guest, excused: diner.excused.map(n => ids[Int(n) % ids.size]))
  }

  for line, dish in @dishes.first_items(200) {
    id = bill.add_dish("Dish {line}", dish.price)
    if ids.is_empty() { continue }
    for n in dish.served_to { bill.serve(id, ids[Int(n) % ids.size]) }
  }

  for number, discount in @discounts.first_items(30) {
    cover = if discount.chosen.is_empty() or bill.dishes.is_empty() {
      Cover.whole_bill
    } else {
      on_lines(bill, discount.chosen.map(n => Int(n) % bill.dishes.size))
    }

    bill.add_discount("Discount {number}", discount.off, cover)
  }

  bill
}

// The ways that a receipt may name its total.
pub table TotalName | text: Str {
  total             | "Total"
  grand             | "GRAND TOTAL"
  hyphenated        | "Grand-Total"
  total_due         | "total due"
  amount_due        | "Amount Due"
  balance_due       | "Balance due"
  spaced_out        | "T O T A L"
}
