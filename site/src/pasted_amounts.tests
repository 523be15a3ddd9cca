import ./examples { TotalName }
import ./pasted_text { read_entry, read_total }

test "a line is a name and then a price, however it's spaced" {
  line = each("Pad thai 12.50", " Pad thai\t$12.50 ", "Pad thai ..... 12,50 €", "Pad thai - 12.5")
  expect read_entry(line) == :dish("Pad thai", 1250)
}

test "a line isn't missed for having a no-break or a wide space" {
  line =
    each("Soup\u{a0}12.50", "Soup 12,50\u{a0}€", "Soup 12,50\u{202f}€", "Soup\u{3000}12.50\u{a0}")
  expect read_entry(line) == :dish("Soup", 1250)
}

test "a no-break space between thousands doesn't cut a price short" {
  expect read_entry("Caviar 1\u{202f}200,00\u{a0}€") is none
}

test "a negative amount is a discount and not a total, wherever its minus is" (
  cents: Cents,
  currency: Currency,
) {
  minus = each("-", "−", "–")
  form = each("-9", "-$9", "-$ 9", "$-9", "$ -9", "$- 9", "-9 $", "9-", "$ 9-", "9- $", "(-9)")
  amount =
    form.replace("-", minus).replace("$", currency.symbol).replace("9", money.write_cents(cents))
  expect read_entry("Happy hour {amount}") == :discount("Happy hour", cents)
  expect read_total("Balance due {amount}") is none and read_entry("Balance due {amount}") is none
}

test "an amount in brackets is a discount" (cents: Cents, currency: Currency) {
  form = each("(9)", "($9)", "($ 9)", "$(9)", "$ (9)", "(9 $)", "(9) $", "( 9 )", "(-$ 9)")
  amount = form.replace("$", currency.symbol).replace("9", money.write_cents(cents))
  expect read_entry("Member (gold) {amount}") == :discount("Member (gold)", cents)
}

test "other dashes and brackets don't make a discount" {
  line = each(
    "Schnitzel 12,-",
    "Fondue 18.–",
    "Tea ---5",
    "Tel 555-1234",
    "Wings(6)",
    "Pie (hot)",
    "Tea 5)",
  )
  expect read_entry(line) is none
}

test read_total {
  "Total 1,234.50"     => 123_450
  "Total...50"         => 5000
  "Total:$.50"         => 50
  "Total-18"           => 1800
  "Total:- ₹500/-"     => 50_000
  "Total ₹1,00,000.50" => 10_000_050
  "Total 2 18.00"      => none
  "Total 18 3 100"     => none
  "Total 08.01.2027"   => none
  "Total GST 3.44"     => none
  "Balance due 0.00"   => 0
  "Balance due -$5.00" => none
  "Balance due −5.00"  => none
  "Balance due -Rs. 5" => none
  "Total: ________"    => none
  "Total 3 items"      => none
  "Total items 3"      => none
  "Total 餃子 8"       => none
  "20% total 81.60"    => none
  "Sub total 40"       => none
}

expect read_total("Total{".".repeat(70)} 18.00") == 1800

table Grouping | thousands: Str | decimals: Str {
  ungrouped    | ""             | "."
  english      | ","            | "."
  german       | "."            | ","
  french       | "\u{202f}"     | ","
  spaced       | " "            | ","
  swiss        | "'"            | "."
}

table Unit   | before: Str | after: Str {
  bare       | ""          | ""
  symbol     | ""          | "\u{a0}€"
  code_first | "EUR "      | ""
  code_last  | ""          | " USD"
  touching   | ""          | "gbp"
  bracketed  | "(CAD) "    | ""
  country    | "US$"       | ""
  rupees     | "Rs."       | ""
}

test "a total is read however its digits are grouped and its currency is named" (
  name: TotalName,
  grouping: Grouping,
  unit: Unit,
  cents: Cents,
  has_decimals: Bool,
) {
  whole = (cents / 100).with_commas().replace(",", grouping.thousands)
  decimals = if has_decimals { "{grouping.decimals}{(cents % 100).zero_pad(2)}" } else { "" }
  expect read_total("{name.text} {unit.before}{whole}{decimals}{unit.after}")
    == if has_decimals { cents } else { cents - cents % 100 }
}
