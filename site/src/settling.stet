// Finds a short list of transfers that evens out some balances. A party is a position in the list
// of balances, and one whose balance is positive is owed money. The last two parties are the
// unclaimed dishes and the restaurant, and the others are the diners.

// These are more than any bill needs, and keep a balance from overflowing.
pub const max_amount = 1_000_000_000_000
const max_made = 1_000_000

pub data Transfer { from: Size, to: Size, amount: Int }

// What a party hands over in these transfers, less what it receives.
pub spec fn net_paid(transfers: [Transfer], party: Int) -> Int {
  transfers.sum(transfer => if transfer.from == party { transfer.amount } else { 0 })
    - transfers.sum(transfer => if transfer.to == party { transfer.amount } else { 0 })
}

pub fn settle(balances: [Int]) -> List<Transfer> {
  proved require balances.sum() == 0
  proved require every balance in balances { balance > Int.min_value() }
  claim every party, balance in balances { balance + net_paid(result, party) == 0 }

  // Money goes straight from those who owe it to those who are owed, with nobody in between.
  claim every transfer in result { is_direct(transfer, balances) }
  claim has_no_pair_twice(result)

  // There are fewer transfers than parties who aren't even.
  claim result.is_empty() or result.size < balances.count(balance => balance != 0)
  claim terminates

  var left = balances.list(), transfers = List<Transfer>()
  loop {
    invariant left.size == balances.size and left.sum() == 0
    invariant every party, balance in balances {
      left[party] == balance + net_paid(transfers, party)
    }

    invariant every party, balance in balances { min(balance, 0) <= left[party] <= max(balance, 0) }
    invariant every transfer in transfers { is_direct(transfer, balances) }
    invariant has_no_pair_twice(transfers)

    // Each transfer leaves one of its parties even, so that pair can't come up again.
    invariant every transfer in transfers { left[transfer.from] == 0 or left[transfer.to] == 0 }
    invariant transfers.is_empty()
      or transfers.size + max(left.count(balance => balance != 0), 1)
        <= balances.count(balance => balance != 0)
    decreases left.count(balance => balance != 0)

    (from, to) = next_pair(left) else return transfers
    amount = min(-left[from], left[to])
    left[from] += amount
    left[to] -= amount
    transfers.push(Transfer { from, to, amount })
  }
}

// The transfers that are still needed once these have been made, in this order. One that was on the
// list just comes off it. Any other is from before the balances changed, so the list is found anew.
pub fn settle_after(balances: [Int], made: [Transfer]) -> List<Transfer> {
  proved require balances.sum() == 0 and made.size <= max_made
  proved require every balance in balances { -max_amount <= balance <= max_amount }
  proved require every one in made {
    max(one.from, one.to) < balances.size and 0 < one.amount <= max_amount
  }

  claim every party, balance in balances {
    balance + net_paid(made, party) + net_paid(result, party) == 0
  }

  claim is_tidy(result, balances.size)

  // Making transfers that are on the list, in any order, leaves its others as they were.
  claim if are_on_list(made, settle(balances)) { is_rest_of(settle(balances), made, result) }

  // If only the diners take part, there are fewer transfers than diners.
  claim if is_among_diners(balances, made) { result.is_empty() or result.size < balances.size - 2 }

  claim terminates

  var left = balances.list(), transfers = settle(balances)
  for done, one in made {
    invariant left.size == balances.size and left.sum() == 0
    invariant every party, balance in balances {
      left[party] == balance + net_paid(made[..done], party)
    }

    // Whether the list was shortened or found anew, it evens out what's left.
    invariant every party, balance in left { balance + net_paid(transfers, party) == 0 }
    invariant every balance in left {
      -(done + 1) * max_amount <= balance <= (done + 1) * max_amount
    }

    invariant is_tidy(transfers, balances.size)
    invariant if are_on_list(made, settle(balances)) {
      is_rest_of(settle(balances), made[..done], transfers)
    }

    invariant if is_among_diners(balances, made) {
      left[left.size - 2] == 0
        and left[left.size - 1] == 0
        and (transfers.is_empty() or transfers.size < balances.size - 2)
    }

    left[one.from] += one.amount
    left[one.to] -= one.amount
    prove if is_among_diners(balances, made) {
      left.count(balance => balance != 0) == left[..left.size - 2].count(balance => balance != 0)
    }

    if transfers.find(one) is some(at) { transfers.remove(at) } else { transfers = settle(left) }
  }

  transfers
}

// Nobody has to pass money along, or to pay the same party twice.
pub spec fn is_tidy(transfers: [Transfer], parties: Int) -> Bool {
  has_no_pair_twice(transfers) and every one in transfers {
    one.amount > 0
      and max(one.from, one.to) < parties
      and every other in transfers { one.to != other.from }
  }
}

pub spec fn are_on_list(made: [Transfer], list: [Transfer]) -> Bool {
  has_no_pair_twice(made) and every one in made { list.has(one) }
}

pub spec fn is_rest_of(list: [Transfer], made: [Transfer], rest: [Transfer]) -> Bool {
  (every one in rest { list.has(one) and not made.has(one) })
    and every one in list { made.has(one) or rest.has(one) }
}

// Whether the unclaimed dishes and the restaurant are even, and in no transfer that was made.
pub spec fn is_among_diners(balances: [Int], made: [Transfer]) -> Bool {
  balances.size >= 2
    and balances[balances.size - 2] == 0
    and balances[balances.size - 1] == 0
    and every one in made { max(one.from, one.to) < balances.size - 2 }
}

pub spec fn has_no_pair_twice(transfers: [Transfer]) -> Bool {
  every at, one in transfers {
    every earlier in 0..at {
      transfers[earlier].from != one.from or transfers[earlier].to != one.to
    }
  }
}

pub spec fn is_direct(transfer: Transfer, balances: [Int]) -> Bool {
  transfer.amount > 0
    and transfer.from < balances.size
    and balances[transfer.from] < 0
    and transfer.to < balances.size
    and balances[transfer.to] > 0
}

// A debt and a credit that match go first, since one transfer clears them both. Otherwise the
// largest debt goes toward the largest credit.
fn next_pair(balances: [Int]) -> (Size, Size)? {
  proved require balances.sum() == 0
  proved require every balance in balances { balance > Int.min_value() }
  claim if result is some((from, to)) { is_direct(Transfer { from, to, amount: 1 }, balances) }
  claim if result is none {
    every balance in balances { balance == 0 }
  }

  for from, balance in balances {
    if balance < 0 and balances.find(-balance) is some(to) { return (from, to) }
  }

  from = try balances.find_min_by(balance => balance)
  to = try balances.find_max_by(balance => balance)
  if balances[from] < 0 and balances[to] > 0 { (from, to) } else { none }
}
