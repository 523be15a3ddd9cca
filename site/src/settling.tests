fn transfers(balances: [Int]) -> List<(Int, Int, Int)> {
  settle(balances).map(transfer => (transfer.from, transfer.to, transfer.amount))
}

expect transfers([]) == []
expect transfers([0, 0]) == []

test "the largest debt goes toward the largest credit" {
  expect transfers([70, -20, -60, 10]) == [(2, 0, 60), (1, 0, 10), (1, 3, 10)]
}

test "a debt and a credit that match are paired, which saves a transfer" {
  expect transfers([60, 50, -50, -35, -25]) == [(2, 1, 50), (3, 0, 35), (4, 0, 25)]
}
