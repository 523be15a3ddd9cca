test "the odd cent goes to whoever was rounded down the most" {
  // The exact parts are 14.29, 28.57 and 57.14 cents.
  expect divide(Cost { amount: 100, weights: [1, 2, 4] }, [0, 0, 0]) == [14, 29, 57]
}

test "someone with no share never gets an odd cent" {
  expect divide(Cost { amount: 1, weights: [0, 1, 1] }, [0, 900, 900]) == [0, 1, 0]
}

test "people who share several things take turns at the odd cent" {
  cost = Cost { amount: 100, weights: [1, 1, 1] }
  expect divide_all([cost, cost, cost], 3) == [[34, 33, 33], [33, 34, 33], [33, 33, 34]]
}

test "people who share everything equally end within a cent of each other" (amounts: List<u16>) {
  people = each(2, 3, 8)
  costs = amounts.map(amount => Cost { amount, weights: List.filled(people, 1) })
  totals = divide_all(costs, people).map(row => row.sum()).sorted()
  expect totals[people - 1] - totals[0] <= 1
}

test "a huge amount with huge weights doesn't overflow" {
  cost = Cost { amount: 200_000_000_000, weights: [150_000_000_000, 50_000_000_000] }
  expect divide(cost, [0, 0]) == [150_000_000_000, 50_000_000_000]
}
