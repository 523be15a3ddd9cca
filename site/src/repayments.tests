import ./examples { Sketch, lunch }

fn describe(bill: Bill) -> List<Text> {
  work_out(bill).repayments.map(it => "{name(bill, it.from)} to {name(bill, it.to)}: {it.amount}")
}

fn name(bill: Bill, number: Size) -> Text {
  match party(bill, number) {
    :diner(diner) => diner.name
    :unclaimed => "unclaimed"
    :restaurant => "restaurant"
  }
}

expect describe(lunch()) == ["Cy to Ana: 2730", "Ben to Ana: 2470"]
expect describe(Bill()) == []

test "what's still unpaid goes to the restaurant" {
  var bill = lunch()
  bill.set_paid(bill.diners[0].id, 5000)
  expect describe(bill) == ["Cy to restaurant: 2730", "Ben to Ana: 2400", "Ben to restaurant: 70"]
}

test "the restaurant gives change" {
  var bill = lunch()
  bill.set_paid(bill.diners[0].id, 8000)
  expect describe(bill) == ["Cy to Ana: 2730", "Ben to Ana: 2470", "restaurant to Ana: 200"]
}

test "no diner repays the cost of an unclaimed dish" {
  var bill = lunch()
  bill.unclaim(bill.dishes[2].id)
  expect describe(bill) == ["Ben to Ana: 2470", "unclaimed to Ana: 1560", "Cy to Ana: 1170"]
}

test "a guest who paid gets it all back" {
  var bill = lunch()
  bill.set_treat(bill.diners[0].id, true)
  expect describe(bill) == ["Cy to Ana: 4030", "Ben to Ana: 3770"]
}

test "making the repayments leaves each diner out of pocket by their share" (sketch: Sketch) {
  bill = sketch.bill()
  outcome = work_out(bill)
  var spent = bill.diners.map(diner => Int(diner.paid)) + [0, 0]
  for repayment in outcome.repayments {
    spent[repayment.from] += repayment.amount
    spent[repayment.to] -= repayment.amount
  }

  for seat in 0..bill.diners.size { expect spent[seat] == outcome.reckoning.share(seat) }
  expect spent[bill.diners.size] == outcome.reckoning.unclaimed.total()
}
