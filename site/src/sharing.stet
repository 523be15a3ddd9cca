// Divides costs among people in whole cents, so that none is lost and none is made up. Here a
// person is just a position in a list.

// An amount, and a weight for each person that says how much of it is theirs.
pub data Cost { amount: Int, weights: List<Int> }
  where amount >= 0 and weights.all(weight => weight >= 0) and 0 < weights.sum() <= Int.max_value()

// A part is fair if it's less than a cent from `amount * weight / whole`.
pub spec fn is_fair(part: Int, amount: Int, weight: Int, whole: Int) -> Bool {
  -whole < part * whole - amount * weight < whole
}

// Divides every cost among the same people. The result has a row for each person, with their part
// of each cost.
pub fn divide_all(costs: [Cost], people: Size) -> List<List<Int>> {
  proved require every cost in costs { cost.weights.size == people }
  proved require costs.sum(cost => cost.amount) <= Int.max_value()
  claim never panics
  claim result.size == people
  claim result.sum(row => row.sum()) == costs.sum(cost => cost.amount)
  claim every person, row in result { has_fair_parts(row, person, costs) }
  claim every at, cost in costs { column_sum(result, at) == cost.amount }

  divide_after(costs, List.filled(people, 0))
}

// The same, for people who have each had an earlier amount, which counts toward breaking ties.
pub fn divide_after(costs: [Cost], earlier: [Int]) -> List<List<Int>> {
  proved require every cost in costs { cost.weights.size == earlier.size }
  proved require every amount in earlier {
    0 <= amount <= Int.max_value() - costs.sum(cost => cost.amount)
  }

  claim never panics
  claim result.size == earlier.size
  claim result.sum(row => row.sum()) == costs.sum(cost => cost.amount)
  claim every person, row in result { has_fair_parts(row, person, costs) }
  claim every at, cost in costs { column_sum(result, at) == cost.amount }

  var rows = List.filled(earlier.size, List<Int>())
  for at, cost in costs {
    invariant rows.sum(row => row.sum()) == costs[..at].sum(done => done.amount)
    invariant every row in rows { row.size == at and row.all(part => part >= 0) }
    invariant every done in 0..at { column_sum(rows, done) == costs[done].amount }

    // What anyone has been charged so far is at most all the costs, so it can't overflow.
    prove every row in rows { 0 <= row.sum() }
    prove costs[..at].sum(done => done.amount) <= Int.max_value()
    charged = List.filled_by(rows.size, person => earlier[person] + add_up(rows[person]))
    add_column(edit rows, divide(cost, charged))
  }

  rows
}

pub spec fn column_sum(rows: [List<Int>], at: Int) -> Int { rows.sum(row => row.get(at) else 0) }

pub spec fn has_fair_parts(row: [Int], person: Int, costs: [Cost]) -> Bool {
  row.size == costs.size and every at, cost in costs { is_fair_part(row[at], person, cost) }
}

pub spec fn is_fair_part(part: Int, person: Int, cost: Cost) -> Bool {
  weight = cost.weights.get(person) else return false
  0 <= part <= cost.amount
    and (weight > 0 or part == 0)
    and (cost.amount > cost.weights.sum() or part <= weight)
    and is_fair(part, cost.amount, weight, cost.weights.sum())
}

fn add_up(parts: [Int]) -> Int {
  proved require parts.all(part => part >= 0) and parts.sum() <= Int.max_value()
  claim never panics

  parts.sum()
}

fn add_column(edit rows: List<List<Int>>, column: [Int]) {
  proved require column.size == rows.size
  claim rows.size == old rows.size
  claim every at, row in rows { row == (old rows)[at] + [column[at]] }
  claim rows.sum(row => row.sum()) == (old rows).sum(row => row.sum()) + column.sum()
  claim every at: Size {
    if (old rows).all(row => row.size > at) { column_sum(rows, at) == column_sum(old rows, at) }
  }

  claim every at: Size {
    if (old rows).all(row => row.size == at) { column_sum(rows, at) == column.sum() }
  }

  for at, cell in column { rows[at].push(cell) }
}

// Rounds each part down, and gives the cents that are left to those who were rounded down the most.
// Std's `split_by_weights` does that too, but it breaks ties by position, so the first diner would
// pay the odd cent of every shared dish. Here a tie goes to whoever has been charged least so far.
pub fn divide(cost: Cost, charged: [Int]) -> List<Int> {
  proved require charged.size == cost.weights.size
  claim never panics
  claim result.size == cost.weights.size
  claim result.sum() == cost.amount
  claim every person, part in result { is_fair_part(part, person, cost) }
  claim terminates

  whole = cost.weights.sum()
  var parts = List<Int>(), remainders = List<Int>()
  for at, weight in cost.weights {
    invariant parts.size == at and remainders.size == at
    invariant parts.sum() * whole + remainders.sum() == cost.amount * cost.weights[..at].sum()

    // A remainder is what its part lost by being rounded down, counted in 1/whole of a cent.
    invariant every i in 0..at {
      parts[i] * whole + remainders[i] == cost.amount * cost.weights[i]
    }

    exact = i128(cost.amount) * weight
    parts.push(Int(exact / whole))
    remainders.push(Int(exact % whole))
  }

  prove every part in parts { part >= 0 }
  prove remainders.sum() >= 0
  prove parts.sum() <= cost.amount
  var cents_left = cost.amount - parts.sum()
  while cents_left > 0 {
    invariant parts.size == cost.weights.size and remainders.size == parts.size
    invariant cents_left >= 0 and parts.sum() + cents_left == cost.amount
    invariant remainders.sum() == cents_left * whole
    invariant every i, part in parts {
      part * whole + remainders[i] == cost.amount * cost.weights[i]
    }

    invariant every i, part in parts { part >= 0 and -whole < remainders[i] < whole }

    next = next_in_line(remainders, charged)

    // The remainders add up to the cents that are left, so someone is still rounded down.
    prove remainders[next] > 0
    prove parts[next] <= parts.sum()
    parts[next] += 1
    remainders[next] -= whole
    cents_left -= 1
  }

  parts
}

fn next_in_line(remainders: [Int], charged: [Int]) -> Size {
  proved require charged.size == remainders.size and remainders.size > 0
  claim result < remainders.size
  claim every remainder in remainders { remainder <= remainders[result] }

  var next: Size = 0
  for person, remainder in remainders {
    wins_tie = remainder == remainders[next] and charged[person] < charged[next]
    if remainder > remainders[next] or wins_tie { next = person }
  }

  next
}
