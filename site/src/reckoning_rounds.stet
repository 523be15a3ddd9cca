// A bill is divided in four rounds: each dish by its shares, each saving by what's left of its
// dish, the tax and the tip by what people ordered, and each guest's portion among their hosts. In
// the first three there's a spare seat after the diners', which takes whatever nobody has claimed.
part of reckoning

fn divide_dishes(bill: Bill) -> List<List<Int>> {
  claim result.size == bill.diners.size + 1
  claim every row in result { row.all(part => part >= 0) }
  claim result.sum(row => row.sum()) == bill.subtotal()
  claim every seat, diner in bill.diners { follows_shares(result[seat], diner, bill) }
  claim is_whats_left(result[bill.diners.size], bill)
  claim every line, dish in bill.dishes { column_sum(result, line) == dish.price }

  var costs = List<Cost>()
  for line, dish in bill.dishes {
    invariant costs.size == line
    invariant costs.sum(cost => cost.amount) == bill.dishes[..line].sum(done => done.price)

    // Each cost is its dish's price, weighted by the diners' shares of it.
    invariant every at, cost in costs { is_dish_cost(cost, bill.dishes[at], bill.diners) }

    costs.push(dish_cost(dish, bill.diners))
  }

  divide_all(costs, bill.diners.size + 1)
}

spec fn is_dish_cost(cost: Cost, dish: Dish, diners: [Diner]) -> Bool {
  all_shares = diners.sum(diner => Int(dish.shares_of(diner.id)))
  spare = if diners.any(diner => dish.shares_of(diner.id) > 0) { 0 } else { 1 }
  cost.amount == dish.price
    and cost.weights.size == diners.size + 1
    and cost.weights[diners.size] == spare
    and cost.weights.sum() == (if spare == 0 { all_shares } else { 1 })
    and every seat, diner in diners { cost.weights[seat] == dish.shares_of(diner.id) }
}

fn dish_cost(dish: Dish, diners: [Diner]) -> Cost {
  claim is_dish_cost(result, dish, diners)

  var weights = diners.map(diner => Int(dish.shares_of(diner.id)))
  weights.push(if weights.sum() == 0 { 1 } else { 0 })
  Cost { amount: dish.price, weights }
}

// If nobody has any weight, the spare seat gets it all.
fn or_spare_seat(take weights: List<Int>) -> List<Int> {
  proved require weights.size > 0
    and weights.all(weight => weight >= 0)
    and weights.sum() <= max_subtotal
  claim result.size == weights.size and result.sum() == max(weights.sum(), 1)
  claim every seat, weight in weights {
    result[seat] == if weights.sum() == 0 and seat == weights.size - 1 { 1 } else { weight }
  }

  claim never panics

  if weights.sum() == 0 { weights[weights.size - 1] = 1 }
  weights
}

fn add_charges(bill: Bill, orders: [Prices]) -> List<Portion> {
  proved require orders.size == bill.diners.size + 1
  proved require orders.sum(order => order.full.sum()) == bill.subtotal()
  proved require orders.sum(order => order.left.sum()) == bill.prices().left.sum()
  claim never panics
  claim result.size == orders.size
  claim result.sum(exact_total) == bill.total()
  claim every seat, portion in result {
    portion.dishes == orders[seat].full
      and portion.savings == orders[seat].savings
      and is_in_range(portion)
  }

  claim every line: Size {
    result.sum(portion => portion.dishes.get(line) else 0)
      == orders.sum(order => order.full.get(line) else 0)
  }

  claim every seat, portion in result {
    if seat < bill.diners.size or bill.subtotal() > 0 { follows_order(portion, bill) }
  }

  prove every order in orders { 0 <= order.full.sum() }
  prove every order in orders { order.full.sum() <= bill.subtotal() }

  // With nothing ordered, a tax or a tip that was typed as an amount is nobody's.
  full = or_spare_seat(orders.map(order => order.full_sum()))
  taxed = if bill.after_discounts() > 0 { orders.map(order => order.left_sum()) } else { full }
  prove full.sum() == max(bill.subtotal(), 1)
  prove taxed.sum() == if bill.after_discounts() > 0 { bill.after_discounts() } else { full.sum() }
  prove every seat, order in orders {
    if seat < bill.diners.size or bill.subtotal() > 0 { full[seat] == order.full.sum() }
  }

  costs = [
    Cost { amount: bill.tax_amount(), weights: taxed },
    Cost { amount: bill.tip_amount(), weights: full },
  ]
  charges = divide_all(costs, orders.size)

  var portions = List<Portion>()
  for seat, order in orders {
    invariant portions.size == seat
    invariant portions.sum(exact_total)
      == orders[..seat].sum(done => done.left.sum()) + charges[..seat].sum(row => row.sum())

    portion = Portion {
      dishes: order.full,
      savings: order.savings,
      saved: order.saved(),
      tax: charges[seat][0],
      tip: charges[seat][1],
    }

    prove sharing.is_fair_part(portion.tax, seat, costs[0])
    prove sharing.is_fair_part(portion.tip, seat, costs[1])
    prove if seat < bill.diners.size and bill.subtotal() == 0 {
      costs[0].weights[seat] == 0 and costs[1].weights[seat] == 0
    }

    prove left_of(portion) == order.left.sum()
    prove if seat < bill.diners.size or bill.subtotal() > 0 {
      costs[1].weights[seat] == portion.dishes.sum()
    }

    prove if bill.subtotal() > 0 {
      is_fair(portion.tip, bill.tip_amount(), portion.dishes.sum(), bill.subtotal())
    }

    prove if bill.after_discounts() > 0 {
      is_fair(portion.tax, bill.tax_amount(), left_of(portion), bill.after_discounts())
    }

    prove if seat < bill.diners.size or bill.subtotal() > 0 { follows_order(portion, bill) }
    prove is_in_range(portion)
    portions.push(portion)
  }

  portions
}

fn spread_treats(bill: Bill, portions: [Portion]) -> List<List<Int>> {
  proved require portions.size == bill.diners.size
  proved require every portion in portions { is_in_range(portion) }
  claim never panics
  claim result.size == bill.diners.size
  claim result.sum(row => row.sum()) == portions.sum(exact_total)
  claim every seat, row in result { follows_treats(row, seat, portions, bill) }
  claim every seat, portion in portions { column_sum(result, seat) == exact_total(portion) }
  claim every row in result {
    every amount in row { amount >= 0 }
  }

  var costs = List<Cost>()
  for seat, portion in portions {
    invariant costs.size == seat
    invariant every at, cost in costs {
      cost.amount == exact_total(portions[at]) and are_bearers(cost.weights, bill.diners, at)
    }

    costs.push(Cost { amount: portion.total(), weights: bearers(bill.diners, seat) })
  }

  proof sum_bounds(costs, cost => cost.amount, 0, 3 * max_subtotal)
  divide_all(costs, bill.diners.size)
}

spec fn are_bearers(weights: [Int], diners: [Diner], seat: Int) -> Bool {
  eater = diners.get(seat) else return false
  hosts = diners.count(diner => diner.treats(eater))
  weights.size == diners.size and weights.sum() == max(hosts, 1) and every at, diner in diners {
    if diner.treats(eater) {
      weights[at] == 1 and hosts > 0
    } else {
      weights[at] == if at == seat and hosts == 0 { 1 } else { 0 }
    }
  }
}

// Has a 1 for each diner who bears the portion at this seat, and a 0 for the others.
fn bearers(diners: [Diner], seat: Size) -> List<Int> {
  proved require seat < diners.size
  claim are_bearers(result, diners, seat)

  var weights = diners.map(diner => if diner.treats(diners[seat]) { 1 } else { 0 })
  if weights.sum() == 0 { weights[seat] = 1 }
  weights
}
