// Works out what each diner owes, and states the rules that the answer keeps. A seat is a position
// in the bill's diners, and a line is a position in its dishes. A turn is a position in the order
// that its discounts come off.
import ./bill { Bill, Diner, Dish, max_subtotal }
import ./prices { Prices }
import ./sharing { Cost, column_sum, divide_after, divide_all, is_fair }

part reckoning_rounds
part reckoning_savings

// What someone had: their part of each line of the receipt, what they saved, and the tax and the
// tip. `savings[turn][line]` is what a discount took off their part of that line.
pub type Portion {
  pub readonly dishes: List<Int>,
  pub readonly savings: List<List<Int>> = [],
  pub readonly saved: Int = 0,
  pub readonly tax: Int,
  pub readonly tip: Int,
}
  claim @saved == @savings.sum(row => row.sum())

pub inline fn Portion.total(self) -> Int { @dishes.sum() - @saved + @tax + @tip }

pub data Reckoning {
  portions: List<Portion>,
  unclaimed: Portion,
  // `bears[payer][eater]` is how much of the eater's portion falls to the payer.
  bears: List<List<Int>>,
}

// The total on a diner's slip.
pub fn Reckoning.share(self, seat: Size) -> Int { @bears[seat].sum() }

pub fn reckon(bill: Bill) -> Reckoning {
  claim result.portions.size == bill.diners.size and result.bears.size == bill.diners.size

  // The slips and the unclaimed dishes add up to the bill exactly.
  claim result.bears.sum(row => row.sum()) + exact_total(result.unclaimed) == bill.total()

  // Nobody pays toward a dish that they didn't share, unless they're treating someone who did.
  claim every payer, row in result.bears {
    every eater, portion in result.portions {
      every line, dish in bill.dishes {
        if row[eater] != 0 and portion.dishes[line] != 0 {
          dish.shares_of(bill.diners[eater].id) > 0
            and (payer == eater or bill.diners[payer].treats(bill.diners[eater]))
        }
      }
    }
  }

  claim every seat, portion in result.portions {
    follows_shares(portion.dishes, bill.diners[seat], bill) and follows_order(portion, bill)
  }

  // The savings from a discount add up to exactly what it takes off.
  claim every turn, savings in bill.prices().savings {
    result.portions.sum(portion => saved_in(portion.savings, turn))
        + saved_in(result.unclaimed.savings, turn)
      == savings.sum()
  }

  // They go only to those who have a part of its dishes, and take no part below zero.
  claim every portion in result.portions { saves_on_own_dishes(portion, bill) }
  claim saves_on_own_dishes(result.unclaimed, bill)
  claim is_whats_left(result.unclaimed.dishes, bill)
  claim if bill.subtotal() > 0 { follows_order(result.unclaimed, bill) }
  claim every seat, row in result.bears { follows_treats(row, seat, result.portions, bill) }

  // Each dish, and each diner's portion, is paid for exactly once.
  claim every line, dish in bill.dishes {
    result.portions.sum(portion => portion.dishes.get(line) else 0) + result.unclaimed.dishes[line]
      == dish.price
  }

  claim every seat, portion in result.portions {
    column_sum(result.bears, seat) == exact_total(portion)
  }

  // Nobody is paid for eating.
  claim every row in result.bears {
    every amount in row { amount >= 0 }
  }

  claim is_in_range(result.unclaimed) and every portion in result.portions { is_in_range(portion) }
  claim never panics
  claim terminates

  orders = share_savings(bill.prices(), divide_dishes(bill))
  var portions = add_charges(bill, orders)
  prove every seat, portion in portions { saves_on_own_dishes(portion, bill) } by {
    savings_are_on_own_dishes(portion, orders[seat], bill)
  }

  unclaimed = portions.remove(bill.diners.size)
  Reckoning { bears: spread_treats(bill, portions), portions, unclaimed }
}

// What would upset a diner most. These read the bill's own fields, so a slip in `shares_of` or
// `treats` would break them, though `reckon` and its claims would still agree.
pub proof fn nobody_is_charged_for_nothing(bill: Bill, seat: Size) {
  require seat < bill.diners.size

  spec diner = bill.diners[seat]
  spec had_nothing = every dish in bill.dishes { not dish.shares.has(diner.id) }
  spec treats_nobody = every other in bill.diners {
    not other.is_guest or other.excused.has(diner.id)
  }

  spec has_host = any other in bill.diners {
    not other.is_guest and not diner.excused.has(other.id)
  }

  claim if reckon(bill) returns reckoning {
    if had_nothing and treats_nobody { reckoning.bears[seat].sum() == 0 }
  }

  claim if reckon(bill) returns reckoning {
    if diner.is_guest and has_host { reckoning.bears[seat].sum() == 0 }
  }

  if reckon(bill) returns reckoning {
    (portion, row) = (reckoning.portions[seat], reckoning.bears[seat])
    if had_nothing and treats_nobody { prove portion.dishes.sum() == 0 }

    if diner.is_guest and has_host {
      prove every amount in row { amount == 0 }
    }
  }
}

// A diner's part of each dish is in proportion to their shares of it.
pub spec fn follows_shares(parts: [Int], diner: Diner, bill: Bill) -> Bool {
  parts.size == bill.dishes.size and every line, dish in bill.dishes {
    if dish.shares_of(diner.id) == 0 {
      parts[line] == 0
    } else {
      all_shares = bill.diners.sum(other => Int(dish.shares_of(other.id)))
      is_fair(parts[line], dish.price, dish.shares_of(diner.id), all_shares)
    }
  }
}

// What's unclaimed is the whole of each dish that nobody has a share of, and no part of any other.
pub spec fn is_whats_left(parts: [Int], bill: Bill) -> Bool {
  parts.size == bill.dishes.size and every line, dish in bill.dishes {
    parts[line]
      == if bill.diners.any(diner => dish.shares_of(diner.id) > 0) { 0 } else { dish.price }
  }
}

pub spec fn saved_in(savings: [List<Int>], turn: Int) -> Int {
  if savings.get(turn) is some(row) { row.sum() } else { 0 }
}

pub spec fn saves_on_own_dishes(portion: Portion, bill: Bill) -> Bool {
  ordered = bill.discounts_in_order()
  portion.dishes.size == bill.dishes.size
    and portion.savings.size == bill.discounts.size
    and portion.savings.all(row => row.size == bill.dishes.size)
    and every line, dish in bill.dishes {
      column_sum(portion.savings, line) <= portion.dishes[line]
        and every turn, row in portion.savings {
          row[line] == 0
            or (0 < row[line] <= portion.dishes[line] and ordered[turn].cover.has(dish.id))
        }
    }
}

// A diner's tax is in proportion to what's left of their dishes, unless nothing is left of
// anyone's. Then it's in proportion to their full prices, as their tip always is.
pub spec fn follows_order(portion: Portion, bill: Bill) -> Bool {
  if bill.subtotal() == 0 { return portion.tax == 0 and portion.tip == 0 }
  (taxed, all_taxed) = if bill.after_discounts() > 0 {
    (left_of(portion), bill.after_discounts())
  } else {
    (portion.dishes.sum(), bill.subtotal())
  }

  is_fair(portion.tax, bill.tax_amount(), taxed, all_taxed)
    and is_fair(portion.tip, bill.tip_amount(), portion.dishes.sum(), bill.subtotal())
}

// Hosts bear equal parts of their guest's portion. Someone with no hosts bears all of their own.
pub spec fn follows_treats(row: [Int], seat: Int, portions: [Portion], bill: Bill) -> Bool {
  require 0 <= seat < bill.diners.size and portions.size == bill.diners.size

  row.size == bill.diners.size and every at, eater in bill.diners {
    hosts = bill.diners.count(diner => diner.treats(eater))
    if bill.diners[seat].treats(eater) {
      is_fair(row[at], exact_total(portions[at]), 1, hosts)
    } else {
      row[at] == if at == seat and hosts == 0 { exact_total(portions[at]) } else { 0 }
    }
  }
}

pub spec fn left_of(portion: Portion) -> Int { portion.dishes.sum() - portion.saved }

pub spec fn exact_total(portion: Portion) -> Int { left_of(portion) + portion.tax + portion.tip }

// No part is negative, and none is large enough for a sum to overflow.
pub spec fn is_in_range(portion: Portion) -> Bool {
  portion.dishes.all(part => part >= 0)
    and 0 <= left_of(portion) <= portion.dishes.sum() <= max_subtotal
    and 0 <= portion.tax <= max_subtotal
    and 0 <= portion.tip <= max_subtotal
}
