// The second round, which shares out each discount's savings in turn. An order is one seat's parts
// of the dishes, with what has come off them so far.
part of reckoning

fn share_savings(prices: Prices, parts: [List<Int>]) -> List<Prices> {
  proved require parts.size > 0 and parts.sum(row => row.sum()) == prices.full.sum()
  proved require every row in parts { row.size == prices.full.size and row.all(part => part >= 0) }
  proved require every line, price in prices.full { column_sum(parts, line) == price }
  claim result.size == parts.size
  claim every seat, order in result {
    order.full == parts[seat] and order.savings.size == prices.savings.size
  }

  claim result.sum(order => order.left.sum()) == prices.left.sum()
  claim every turn, savings in prices.savings { is_shared(savings, turn, result) }
  claim never panics

  prove every row in parts { 0 <= row.sum() }
  prove every row in parts { row.sum() <= max_subtotal }
  var orders = parts.map(row => Prices(row))
  for turn, savings in prices.savings {
    invariant orders.size == parts.size
    invariant every seat, order in orders {
      order.full == parts[seat] and order.savings.size == turn
    }

    invariant every line, price in prices.full {
      left_on(orders, line) == price - column_sum(prices.savings[..turn], line)
    }

    invariant orders.sum(order => order.left.sum())
      == prices.full.sum() - prices.savings[..turn].sum(row => row.sum())
    invariant every done in 0..turn { is_shared(prices.savings[done], done, orders) }

    prove every line, saving in savings {
      column_sum(prices.savings[..turn], line) + saving <= column_sum(prices.savings, line)
    }

    prove every price in prices.full { 0 <= price }
    prove every price in prices.full { price <= max_subtotal }
    prove every line in 0..savings.size { 0 <= column_sum(prices.savings[..turn], line) }
    prove every row in prices.savings { 0 <= row.sum() }
    prove savings.sum() <= prices.savings.sum(row => row.sum())
    prove 0 <= prices.left.sum()
    rows = divide_savings(savings, orders)
    spec before = orders
    take_off_rows(edit orders, rows)
    prove every done in 0..turn { is_shared(prices.savings[done], done, orders) } by {
      prove every seat, order in orders {
        order.savings.get(done) == before[seat].savings.get(done)
      }

      stays_shared(prices.savings[done], done, before, orders)
    }

    prove every seat, order in orders { order.savings.get(turn) == rows[seat] }
    prove orders.sum(order => saved_in(order.savings, turn)) == rows.sum(row => row.sum())
    prove is_shared(savings, turn, orders)
  }

  orders
}

spec fn left_on(orders: [Prices], line: Int) -> Int {
  orders.sum(order => order.left.get(line) else 0)
}

// The orders' savings in this turn add up to the discount's, and are on the same lines.
spec fn is_shared(savings: [Int], turn: Int, orders: [Prices]) -> Bool {
  orders.sum(order => saved_in(order.savings, turn)) == savings.sum() and every order in orders {
    order.savings.get(turn) is some(row)
      and row.size == savings.size
      and every line, saving in savings { row[line] <= saving }
  }
}

proof fn stays_shared(savings: [Int], turn: Int, before: [Prices], orders: [Prices]) {
  require is_shared(savings, turn, before) and orders.size == before.size
  require every seat, order in orders { order.savings.get(turn) == before[seat].savings.get(turn) }
  claim is_shared(savings, turn, orders)
}

proof fn savings_are_on_own_dishes(portion: Portion, order: Prices, bill: Bill) {
  require portion.dishes == order.full and portion.savings == order.savings
  require order.full.size == bill.dishes.size and order.savings.size == bill.discounts.size
  require every turn, savings in bill.prices().savings {
    order.savings.get(turn) is some(row)
      and every line, saving in savings { row.get(line) is some(part) and part <= saving }
  }

  claim saves_on_own_dishes(portion, bill)
}

// Divides one discount's saving on each dish, in proportion to what's left of each part of it.
fn divide_savings(savings: [Int], orders: [Prices]) -> List<List<Int>> {
  proved require orders.size > 0 and orders.all(order => order.left.size == savings.size)
  proved require every line, saving in savings {
    0 <= saving <= left_on(orders, line) <= max_subtotal
  }

  proved require savings.sum() <= max_subtotal
  claim result.size == orders.size and result.sum(row => row.sum()) == savings.sum()
  claim every line, saving in savings { column_sum(result, line) == saving }
  claim every seat, row in result {
    row.size == savings.size and every line, saving in savings {
      left = orders[seat].left[line]
      0 <= row[line] <= min(saving, left)
        and (saving == 0 or is_fair(row[line], saving, left, left_on(orders, line)))
    }
  }

  claim never panics

  var costs = List<Cost>()
  for line, saving in savings {
    invariant costs.size == line and costs.sum(cost => cost.amount) == savings[..line].sum()
    invariant every at, cost in costs { is_saving_cost(cost, savings[at], orders, at) }

    costs.push(saving_cost(saving, orders, line))
  }

  divide_after(costs, orders.map(order => order.saved()))
}

spec fn is_saving_cost(cost: Cost, saving: Int, orders: [Prices], line: Int) -> Bool {
  cost.amount == saving
    and cost.weights.size == orders.size
    and if saving > 0 {
      cost.weights.sum() == left_on(orders, line)
        and every seat, order in orders { order.left.get(line) == cost.weights[seat] }
    }
}

fn saving_cost(saving: Int, orders: [Prices], line: Size) -> Cost {
  proved require orders.size > 0 and orders.all(order => line < order.left.size)
  proved require 0 <= saving <= left_on(orders, line) <= max_subtotal
  claim is_saving_cost(result, saving, orders, line)
  claim never panics

  Cost { amount: saving, weights: or_spare_seat(orders.map(order => order.left[line])) }
}

fn take_off_rows(edit orders: List<Prices>, rows: [List<Int>]) {
  proved require rows.size == orders.size
  proved require every seat, row in rows {
    row.size == orders[seat].left.size
      and every line, saving in row { 0 <= saving <= orders[seat].left[line] }
  }

  claim orders.size == old orders.size
  claim every seat, was in old orders { has_taken_off(orders[seat], was, rows[seat]) }
  claim orders.sum(order => order.left.sum())
    == (old orders).sum(order => order.left.sum()) - rows.sum(row => row.sum())
  claim every line: Size {
    left_on(orders, line) == left_on(old orders, line) - column_sum(rows, line)
  }

  claim never panics

  for seat, row in rows { orders[seat].take_off(row) }
}

// Whether an order is as it was, but with this row of savings taken off.
spec fn has_taken_off(now: Prices, was: Prices, row: List<Int>) -> Bool {
  now.full == was.full
    and now.savings == was.savings + [row]
    and now.left.sum() == was.left.sum() - row.sum()
    and every line: Size {
      (now.left.get(line) else 0) == (was.left.get(line) else 0) - (row.get(line) else 0)
    }
}
