// Bills for the other tests to use.
import ./bill { Bill, Charge }
import ./money { Cents }

// A lunch that can be worked out in one's head. The dishes come to $60, and the bill to $78.
//
//          Pizza  Wine  Cake  Tax   Tip   Portion
//   Ana    20.00              2.00  4.00  26.00
//   Ben    10.00  9.00        1.90  3.80  24.70
//   Cy            9.00  12.00 2.10  4.20  27.30
pub fn lunch() -> Bill {
  var bill = Bill()
  (ana, ben, cy) = (bill.add_diner("Ana"), bill.add_diner("Ben"), bill.add_diner("Cy"))
  pizza = bill.add_dish("Pizza", 3000)
  wine = bill.add_dish("Wine", 1800)
  cake = bill.add_dish("Cake", 1200)
  bill.serve(pizza, ana, count: 2)
  bill.serve(pizza, ben)
  bill.pass_around(wine, [ben, cy])
  bill.serve(cake, cy)
  bill.tax = :percent(10_000)
  bill.tip = :percent(20_000)
  bill.set_paid(ana, 7800)
  bill
}

// A generated Bill's shares would seldom name its diners, so tests generate one of these instead.
pub data Sketch { diners: List<DinerSketch>, dishes: List<DishSketch>, tax: Charge, tip: Charge }
pub data DinerSketch { paid: Cents, is_guest: Bool, excused: List<u8> }
pub data DishSketch { price: Cents, served_to: List<u8> }

pub fn Sketch.bill(self) -> Bill {
  var bill = Bill()
  (bill.tax, bill.tip) = (@tax, @tip)
  for seat in 0..min(@diners.size, 30) { bill.add_diner("Diner {seat}") }
  ids = bill.diners.map(diner => diner.id)
  for seat, id in ids {
    diner = @diners[seat]
    bill.set_paid(id, diner.paid)
    bill.set_treat(id, diner.is_guest, excused: diner.excused.map(n => ids[Int(n) % ids.size]))
  }

  for line, dish in @dishes.first_items(200) {
    id = bill.add_dish("Dish {line}", dish.price)
    if ids.is_empty() { continue }
    for n in dish.served_to { bill.serve(id, ids[Int(n) % ids.size]) }
  }

  bill
}
