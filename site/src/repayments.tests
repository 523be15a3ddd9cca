import ./examples { Sketch, lunch, plain_dinner }
import ./money { Cents }

fn describe(bill: Bill) -> List<Text> {
  work_out(bill).unticked.map(it => "{name(bill, it.from)} to {name(bill, it.to)}: {it.amount}")
}

fn name(bill: Bill, number: Size) -> Text {
  match party(bill, number) {
    :diner(diner) => diner.name
    :unclaimed => "unclaimed"
    :restaurant => "restaurant"
  }
}

expect describe(lunch()) == ["Cy to Ana: 2730", "Ben to Ana: 2470"]
expect describe(Bill()) == []

test "what's still unpaid goes to the restaurant" {
  var bill = lunch()
  bill.set_paid(bill.diners[0].id, 5000)
  expect describe(bill) == ["Cy to restaurant: 2730", "Ben to Ana: 2400", "Ben to restaurant: 70"]
}

test "the restaurant gives change" {
  var bill = lunch()
  bill.set_paid(bill.diners[0].id, 8000)
  expect describe(bill) == ["Cy to Ana: 2730", "Ben to Ana: 2470", "restaurant to Ana: 200"]
}

test "no diner repays the cost of an unclaimed dish" {
  var bill = lunch()
  bill.unclaim(bill.dishes[2].id)
  expect describe(bill) == ["Ben to Ana: 2470", "unclaimed to Ana: 1560", "Cy to Ana: 1170"]
}

test "a guest who paid gets it all back" {
  var bill = lunch()
  bill.set_treat(bill.diners[0].id, true)
  expect describe(bill) == ["Cy to Ana: 4030", "Ben to Ana: 3770"]
}

test "making the repayments leaves each diner out of pocket by their share" (sketch: Sketch) {
  bill = sketch.bill()
  outcome = work_out(bill)
  var spent = bill.diners.map(diner => Int(diner.paid)) + [0, 0]
  for repayment in outcome.unticked {
    spent[repayment.from] += repayment.amount
    spent[repayment.to] -= repayment.amount
  }

  for seat in 0..bill.diners.size { expect spent[seat] == outcome.reckoning.share(seat) }
  expect spent[bill.diners.size] == outcome.reckoning.unclaimed.total()
}

fn tick(edit bill: Bill, repayment: Transfer) {
  bill.tick(bill.diners[repayment.from].id, bill.diners[repayment.to].id, repayment.amount)
}

// Ben pays Ana his $40, and then the wine turns out to have had another price.
fn repriced(wine: Int) -> Bill {
  var bill = plain_dinner()
  tick(edit bill, Transfer { from: 1, to: 0, amount: 4000 })
  bill.correct_dish(bill.dishes[1].id, "Wine", Cents(wine))
  bill.set_paid(bill.diners[0].id, Cents(8000 + wine))
  bill
}

expect describe(repriced(4000)) == ["Cy to Ana: 2000"]
expect describe(repriced(5000)) == ["Cy to Ana: 2000", "Ben to Ana: 1000"]
expect describe(repriced(3500)) == ["Cy to Ana: 1500", "Cy to Ben: 500"]

test "a tick stays with its diners when someone before them leaves" {
  var bill = examples.one_dish_each([0, 2000, 2000, 2000], [0, 6000])
  tick(edit bill, Transfer { from: 2, to: 1, amount: 2000 })
  bill.remove_diner(bill.diners[0].id)
  expect describe(bill) == ["Di to Ben: 2000"]
}

test "one tick doesn't pay the same amount twice, and two aren't counted as one" {
  var bill = repriced(8000)
  expect describe(bill) == ["Ben to Ana: 4000", "Cy to Ana: 2000"]
  tick(edit bill, Transfer { from: 1, to: 0, amount: 4000 })
  expect describe(bill) == ["Cy to Ana: 2000"]
  bill.correct_dish(bill.dishes[1].id, "Wine", 4000)
  bill.set_paid(bill.diners[0].id, 12_000)
  expect describe(bill) == ["Ana to Ben: 2000", "Cy to Ben: 2000"]
}

// A step's numbers pick among the rows, the diners and the dishes that there are.
type Step = tick(u8) | untick(u8) | pay(u8, u16) | serve(u8, u8) | treat(u8) | leave(u8)

test "ticking changes no share and no other row, and no change loses money that was handed over" (
  prices: [u16; 5],
  payments: [u16; 3],
  steps: List<Step>,
) {
  var bill = examples.one_dish_each(prices.map(n => Cents(n)), payments.map(n => Cents(2 * Int(n))))
  var handed_over = List<(DinerId, DinerId, Int)>()
  for step in steps {
    (was, before) = (copy bill, work_out(bill))
    ids = bill.diners.map(diner => diner.id)
    open = before.unticked.filter(it => max(it.from, it.to) < ids.size)
    match step {
      :tick(n) if not open.is_empty() => {
        row = open[Int(n) % open.size]
        tick(edit bill, row)
        handed_over.push((ids[row.from], ids[row.to], row.amount))
        after = work_out(bill)
        expect after.reckoning == before.reckoning and bill.diners == was.diners
        expect after.ticked == before.ticked + [row]
        expect after.unticked == before.unticked.filter(it => it != row)
      }
      :untick(n) if not handed_over.is_empty() => {
        (from, to, amount) = handed_over.remove(Int(n) % handed_over.size)
        bill.untick(from, to, amount)
      }
      :pay(n, cents) => bill.set_paid(ids[Int(n) % ids.size], Cents(cents))
      :serve(line, n) => bill.serve(bill.dishes[Int(line) % 5].id, ids[Int(n) % ids.size])
      :treat(n) => bill.set_treat(ids[Int(n) % ids.size], true)
      :leave(n) if ids.size > 3 => {
        gone = ids[Int(n) % ids.size]
        if handed_over.any(((from, to, _)) => from == gone or to == gone) {
          expect bill.remove_diner(gone) fails :named_by_tick(_)
        } else {
          bill.remove_diner(gone)
        }
      }
      else => {}
    }

    outcome = work_out(bill)
    for seat, diner in bill.diners {
      var spent = Int(diner.paid)
      for (from, to, amount) in handed_over {
        if from == diner.id { spent += amount }
        if to == diner.id { spent -= amount }
      }

      for repayment in outcome.unticked {
        if repayment.from == seat { spent += repayment.amount }
        if repayment.to == seat { spent -= repayment.amount }
      }

      expect spent == outcome.reckoning.share(seat)
    }
  }
}
