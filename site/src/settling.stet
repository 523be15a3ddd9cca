// Finds a short list of transfers that evens out some balances. A party is a position in the list
// of balances, and one whose balance is positive is owed money.

pub data Transfer { from: Size, to: Size, amount: Int }

// What a party hands over in these transfers, less what it receives.
pub spec fn net_paid(transfers: [Transfer], party: Int) -> Int {
  transfers.sum(transfer => if transfer.from == party { transfer.amount } else { 0 })
    - transfers.sum(transfer => if transfer.to == party { transfer.amount } else { 0 })
}

pub fn settle(balances: [Int]) -> List<Transfer> {
  proved require balances.sum() == 0
  proved require every balance in balances { balance > Int.min_value() }
  claim every party, balance in balances { balance + net_paid(result, party) == 0 }

  // Money goes straight from those who owe it to those who are owed, with nobody in between.
  claim every transfer in result { is_direct(transfer, balances) }
  claim has_no_pair_twice(result)

  // There are fewer transfers than parties who aren't even.
  claim result.is_empty() or result.size < balances.count(balance => balance != 0)
  claim terminates

  var left = balances.list(), transfers = List<Transfer>()
  loop {
    invariant left.size == balances.size and left.sum() == 0
    invariant every party, balance in balances {
      left[party] == balance + net_paid(transfers, party)
    }

    invariant every party, balance in balances { min(balance, 0) <= left[party] <= max(balance, 0) }
    invariant every transfer in transfers { is_direct(transfer, balances) }
    invariant has_no_pair_twice(transfers)

    // Each transfer leaves one of its parties even, so that pair can't come up again.
    invariant every transfer in transfers { left[transfer.from] == 0 or left[transfer.to] == 0 }
    invariant transfers.is_empty()
      or transfers.size + max(left.count(balance => balance != 0), 1)
        <= balances.count(balance => balance != 0)
    decreases left.count(balance => balance != 0)

    (from, to) = next_pair(left) else return transfers
    amount = min(-left[from], left[to])
    left[from] += amount
    left[to] -= amount
    transfers.push(Transfer { from, to, amount })
  }
}

// The transfers that are still needed once these have been made, in this order. One that was on the
// list just comes off it. Any other is from before the balances changed, so the list is found anew.
pub fn settle_after(balances: [Int], made: [Transfer]) -> List<Transfer> {
  var left = balances.list(), transfers = settle(balances)
  for one in made {
    left[one.from] += one.amount
    left[one.to] -= one.amount
    if transfers.find(one) is some(at) { transfers.remove(at) } else { transfers = settle(left) }
  }

  transfers
}

pub spec fn has_no_pair_twice(transfers: [Transfer]) -> Bool {
  every at, one in transfers {
    every earlier in 0..at {
      transfers[earlier].from != one.from or transfers[earlier].to != one.to
    }
  }
}

pub spec fn is_direct(transfer: Transfer, balances: [Int]) -> Bool {
  transfer.amount > 0
    and transfer.from < balances.size
    and balances[transfer.from] < 0
    and transfer.to < balances.size
    and balances[transfer.to] > 0
}

// A debt and a credit that match go first, since one transfer clears them both. Otherwise the
// largest debt goes toward the largest credit.
fn next_pair(balances: [Int]) -> (Size, Size)? {
  proved require balances.sum() == 0
  proved require every balance in balances { balance > Int.min_value() }
  claim if result is some((from, to)) { is_direct(Transfer { from, to, amount: 1 }, balances) }
  claim if result is none {
    every balance in balances { balance == 0 }
  }

  for from, balance in balances {
    if balance < 0 and balances.find(-balance) is some(to) { return (from, to) }
  }

  from = try balances.find_min_by(balance => balance)
  to = try balances.find_max_by(balance => balance)
  if balances[from] < 0 and balances[to] > 0 { (from, to) } else { none }
}
