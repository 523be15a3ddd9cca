// Says who should pay whom. The diners' payments needn't match their shares in total, since a dish
// may be unclaimed, or the restaurant may have had too little or too much. So the unclaimed dishes
// and the restaurant are parties too, and the repayments come out right for every bill.
import ./bill { Bill, Diner, DinerId, max_subtotal, restaurant_name, unclaimed_name }
import ./reckoning { Reckoning, exact_total, is_in_range, reckon }
import ./settling { Transfer, are_on_list, is_rest_of, max_amount, net_paid, settle, settle_after }

pub type Party = diner(Diner) | unclaimed | restaurant

pub fn Party.label(self) -> Text {
  match self {
    :diner(diner) => diner.name
    :unclaimed => unclaimed_name
    :restaurant => restaurant_name
  }
}

// The diners are numbered by their seats, and the other two parties come after them.
pub fn party(bill: Bill, number: Size) -> Party {
  claim match result {
    :diner(diner) => bill.diners.get(number) == diner
    :unclaimed => number == bill.diners.size
    :restaurant => number > bill.diners.size
  }

  if bill.diners.get(number) is some(diner) { return :diner(diner) }
  if number == bill.diners.size { :unclaimed } else { :restaurant }
}

// The ticked repayments have been made, and the unticked ones are still to make.
pub data Outcome { reckoning: Reckoning, ticked: List<Transfer>, unticked: List<Transfer> }

// A row of the list of who pays back whom.
pub data Row { repayment: Transfer, is_ticked: Bool }

// These are in order of payer and then receiver, so a row that's ticked stays in its place.
pub fn Outcome.rows(self) -> List<Row> {
  claim every repayment in @ticked { result.has(Row { repayment, is_ticked: true }) }
  claim every repayment in @unticked { result.has(Row { repayment, is_ticked: false }) }
  claim every row in result {
    if row.is_ticked { @ticked.has(row.repayment) } else { @unticked.has(row.repayment) }
  }

  claim is_permutation(result.map(row => row.repayment), @ticked + @unticked)

  rows = @ticked.map(repayment => Row { repayment, is_ticked: true })
    + @unticked.map(repayment => Row { repayment, is_ticked: false })
  rows.sorted_by(row => (row.repayment.from, row.repayment.to))
}

pub fn work_out(bill: Bill) -> Outcome {
  claim result.reckoning == reckon(bill)

  // Whatever else has changed, each tick stands for the same money between the same two diners.
  claim stands_for_ticks(result.ticked, bill)

  // After the repayments, everyone has paid exactly their own share, counting what was ticked.
  claim every seat, diner in bill.diners {
    diner.paid + net_paid(result.ticked, seat) + net_paid(result.unticked, seat)
      == result.reckoning.bears[seat].sum()
  }

  // And the restaurant has had exactly the bill.
  claim bill.paid() - net_paid(result.unticked, bill.diners.size + 1) == bill.total()

  // There are no other parties.
  claim every one in result.unticked { max(one.from, one.to) <= bill.diners.size + 1 }

  // What's unclaimed is owed by whoever claims it.
  claim net_paid(result.unticked, bill.diners.size) == exact_total(result.reckoning.unclaimed)

  // Nobody has to pass money along.
  claim every one in result.unticked {
    one.amount > 0 and every other in result.unticked { one.to != other.from }
  }

  // Nobody has to pay the same party twice.
  claim settling.has_no_pair_twice(result.unticked)

  // Once the bill is all claimed and paid, there are fewer repayments than diners.
  claim if bill.paid() == bill.total() and exact_total(result.reckoning.unclaimed) == 0 {
    result.unticked.is_empty() or result.unticked.size < bill.diners.size
  }

  // Ticking rows of the list that the bill has with no ticks changes none of its other rows.
  claim {
    list = settle(balances(bill, result.reckoning, bill.total()))
    if are_on_list(result.ticked, list) { is_rest_of(list, result.ticked, result.unticked) }
  }

  claim never panics
  claim terminates

  reckoning = reckon(bill)
  ticked = bill.ticks.map(tick => Transfer {
    from: seat_in(bill, tick.from),
    to: seat_in(bill, tick.to),
    amount: tick.amount,
  })

  unticked = settle_after(balances(bill, reckoning, bill.total()), ticked)
  Outcome { reckoning, ticked, unticked }
}

spec fn stands_for_ticks(ticked: [Transfer], bill: Bill) -> Bool {
  ticked.size == bill.ticks.size and every at, tick in bill.ticks {
    one = ticked[at]
    max(one.from, one.to) < bill.diners.size
      and bill.diners[one.from].id == tick.from
      and bill.diners[one.to].id == tick.to
      and one.amount == tick.amount
  }
}

fn seat_in(bill: Bill, id: DinerId) -> Size {
  bill.seat_of(id) else panic("a tick names only diners who are seated")
}

fn balances(bill: Bill, reckoning: Reckoning, total: Int) -> List<Int> {
  proved require reckoning.bears.size == bill.diners.size
  proved require reckoning.bears.sum(row => row.sum()) + exact_total(reckoning.unclaimed) == total
  proved require 0 <= total <= 3 * max_subtotal
  proved require every row in reckoning.bears {
    every amount in row { amount >= 0 }
  }

  proved require is_in_range(reckoning.unclaimed)
  claim every balance in result { -max_amount <= balance <= max_amount }
  claim result.size == bill.diners.size + 2 and result.sum() == 0
  claim every seat, diner in bill.diners {
    result[seat] == diner.paid - reckoning.bears[seat].sum()
  }

  claim result[bill.diners.size] == -exact_total(reckoning.unclaimed)
  claim result[bill.diners.size + 1] == total - bill.paid()

  var owed = List<Int>()
  for seat, diner in bill.diners {
    invariant owed.size == seat
    invariant every at in 0..seat { owed[at] == bill.diners[at].paid - reckoning.bears[at].sum() }
    invariant owed.sum()
      == bill.diners[..seat].sum(done => done.paid) - reckoning.bears[..seat].sum(row => row.sum())

    owed.push(diner.paid - reckoning.share(seat))
  }

  owed.push(-reckoning.unclaimed.total())
  owed.push(total - bill.paid())
  owed
}
