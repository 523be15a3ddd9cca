test "amounts are read as people write them" {
  expect read_cents("12") == 1200
  expect read_cents(" $12.5 ") == 1250
  expect read_cents(".99") == 99
  expect read_cents("12,50 €") == 1250
  expect read_cents("1,200") == 120_000
  expect read_cents("£9,999,999.99") == max_cents
}

test "what isn't plainly an amount is refused" {
  typed =
    each("", ".", "$", "-5", "+5", "1.234", "1.2.3", "0,125", "12,34,5", "1.2,5", "1e3", "1 2")
  expect read_cents(typed) is none
}

expect read_cents("10000000") is none
expect read_cents("99999999999999999999999") is none

test "percentages have up to three decimals, and stop at 100" {
  expect read_rate("8.875%") == 8875
  expect read_rate("7,5") == 7500
  expect read_rate("100") == 100_000
  expect read_rate("100.001") is none
  expect read_rate("8.8751") is none
  expect [18_000, 7500, 8050, 8005].map(rate => write_rate(rate)) == ["18", "7.5", "8.05", "8.005"]
}

test "whatever is written reads back" (cents: Cents, rate: Rate, currency: Currency) {
  expect read_cents(write_cents(cents)) == cents
  expect read_cents(currency.show(cents)) == cents
  expect read_rate(write_rate(rate)) == rate
}

expect Currency.dollar.show(123_405) == "$1,234.05"
expect Currency.euro.show(-7) == "−€0.07"

test "half a cent rounds up, and less rounds down" {
  expect percent_of(105, 10_000) == 11
  expect percent_of(104, 10_000) == 10
}

expect (rate_of(200, 300), rate_of(500, 100), rate_of(500, 0)) == (66_667, 100_000, 0)
