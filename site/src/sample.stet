// The dinner that a first visit shows. Its last dishes are left for the visitor to hand out.
import ./bill { Bill, DinerId, Name }
import ./money { Cents }

pub const title: Name = "Trattoria Esempio"

pub fn dinner() -> Bill {
  build() catch _ { panic("the sample dinner is a valid bill") }
}

fn build() -> Bill {
  var bill = Bill()
  bill.title = title
  bill.tax = :percent(8875)
  bill.tip = :percent(20_000)

  (ana, ben, cleo) = (bill.add_diner("Ana"), bill.add_diner("Ben"), bill.add_diner("Cleo"))
  (dev, elif, finn) = (bill.add_diner("Dev"), bill.add_diner("Elif"), bill.add_diner("Finn"))
  (gus, hana) = (bill.add_diner("Gus"), bill.add_diner("Hana"))

  order(edit bill, "Garlic bread", 1400, [ana, ben, cleo, dev, elif, finn, gus, hana])
  order(edit bill, "Chianti", 5600, [ana, ana, cleo, dev, hana])
  order(edit bill, "Margherita pizza", 2100, [ben, ben, finn])
  order(edit bill, "Ribeye steak", 4200, [dev])
  order(edit bill, "Lobster linguine", 3400, [cleo])
  order(edit bill, "Mushroom risotto", 2450, [ana])
  order(edit bill, "Whole sea bass", 4800, [elif, hana])
  order(edit bill, "Carbonara", 2200, [gus])
  order(edit bill, "Two beers", 1600, [])
  order(edit bill, "Tiramisu", 1250, [])

  bill.add_group("Wine drinkers", [ana, cleo, dev, hana])
  bill.add_group("Beer fans", [ben, gus])
  bill.set_treat(cleo, true)
  bill.set_paid(ana, 20_000)
  bill.set_paid(gus, 17_374)
  bill
}

fn order(edit bill: Bill, name: Name, price: Cents, shares: [DinerId]) {
  dish = bill.add_dish(name, price)
  for diner in shares { bill.serve(dish, diner) }
}

expect dinner().unpaid() == 0
