import ./examples { Sketch, lunch }

fn shares(bill: Bill) -> List<Int> { reckon(bill).bears.map(row => row.sum()) }

test "dishes follow the shares, and the tax and the tip follow the dishes" {
  expect reckon(lunch()).portions == [
    Portion { dishes: [2000, 0, 0], tax: 200, tip: 400 },
    Portion { dishes: [1000, 900, 0], tax: 190, tip: 380 },
    Portion { dishes: [0, 900, 1200], tax: 210, tip: 420 },
  ]
  expect shares(lunch()) == [2600, 2470, 2730]
}

test "an unclaimed dish keeps its own tax and tip" {
  var bill = lunch()
  bill.unclaim(bill.dishes[2].id)
  expect reckon(bill).unclaimed == Portion { dishes: [0, 0, 1200], tax: 120, tip: 240 }
  expect shares(bill) == [2600, 2470, 1170]
}

test "a guest's portion is spread evenly over those who aren't excused" {
  var bill = lunch()
  bill.set_treat(bill.diners[2].id, true)
  expect shares(bill) == [2600 + 1365, 2470 + 1365, 0]
  bill.set_treat(bill.diners[2].id, true, excused: [bill.diners[0].id])
  expect shares(bill) == [2600, 2470 + 2730, 0]
}

test "guests don't treat each other, and a guest with no host pays" {
  var bill = lunch()
  bill.set_treat(bill.diners[1].id, true)
  bill.set_treat(bill.diners[2].id, true)
  expect shares(bill) == [7800, 0, 0]
  bill.set_treat(bill.diners[0].id, true)
  expect shares(bill) == [2600, 2470, 2730]
}

test "a tip on nothing is unclaimed" {
  var bill = Bill()
  bill.add_diner("Ana")
  bill.tip = :amount(500)
  expect shares(bill) == [0] and reckon(bill).unclaimed.tip == 500
}

// The claims only cover calls that return, so this looks for a bill that panics too.
test "every dish and every portion is paid for exactly once" (sketch: Sketch) {
  bill = sketch.bill()
  reckoning = reckon(bill)
  for line, dish in bill.dishes {
    claimed = reckoning.portions.sum(portion => portion.dishes[line])
    expect claimed + reckoning.unclaimed.dishes[line] == dish.price
  }

  for seat, portion in reckoning.portions {
    expect reckoning.bears.sum(row => row[seat]) == portion.total()
  }
}
