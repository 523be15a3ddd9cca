// Receipts are printed from generated lines, so a test knows what each line is without reading it.
import test_tabs { css }
import ./examples { Sketch }
import ./pages { open_with }

table TotalName | text: Str {
  total         | "Total"
  grand         | "GRAND TOTAL"
  hyphenated    | "Grand-Total"
  total_due     | "total due"
  amount_due    | "Amount Due"
  balance_due   | "Balance due"
  spaced_out    | "T O T A L"
}

table Punctuation | before: Str | between: Str | after: Str {
  plain           | ""          | " "          | ""
  colon           | ""          | ": $"        | ""
  tight           | ""          | ":"          | "."
  dots            | ""          | "......"     | ""
  dash            | ""          | " - "        | " €"
  dashes          | "--"        | "---"        | ""
  stars           | "*** "      | "\t"         | " ***"
  brackets        | "["         | "]\u{a0}("   | ")"
}

type Kind = dish | discount | tax | tip | nothing

table Label | text: Str         | kind: Kind {
  soup      | "Soup"            | :dish
  tri_tip   | "Tri-tip"         | :dish
  card      | "Amex"            | :dish
  tax       | "Tax (8.875%)"    | :tax
  gst       | "GST"             | :tax
  tip       | "Tip 18%"         | :tip
  service   | "Service charge"  | :tip
  subtotal  | "Subtotal"        | :nothing
  sub_total | "SUB-TOTAL:"      | :nothing
  suggested | "Total 20%"       | :nothing
  discount  | "Member discount" | :discount
  saved     | "Total discount"  | :nothing
}

type Item = (Label, u16)
data Total { name: TotalName, marks: Punctuation, cents: Cents }
type Line = item(Item) | total(Total)

// A bill refuses more than 200 dishes.
type Lines = List<Line> where it.size <= 200
type Items = List<Item> where it.size <= 200

fn print(lines: [Line]) -> Text {
  printed = lines.map(line => match line {
    :item((label, cents)) => "{label.text} {money.write_cents(cents)}"
    :total(Total { name, marks, cents }) =>
      "{marks.before}{name.text}{marks.between}{money.write_cents(cents)}{marks.after}"
  })

  printed.join("\n")
}

fn sum_of(lines: [Line], kind: Kind) -> Int {
  lines.sum(line => if line is :item((label, cents)) and label.kind == kind {
    Int(cents)
  } else {
    0
  })
}

fn count_of(lines: [Line], kind: Kind) -> Int {
  lines.count(line => line is :item((label, _)) and label.kind == kind)
}

// What these lines' dishes, discounts, tax and tip come to.
fn sums(lines: [Line]) -> (Int, Int, Int, Int) {
  (sum_of(lines, :dish), sum_of(lines, :discount), sum_of(lines, :tax), sum_of(lines, :tip))
}

fn net_sum(lines: [Line]) -> Int {
  (dishes, discounts, tax, tip) = sums(lines)
  dishes - discounts + tax + tip
}

// Whether a bill that has this many discounts has to refuse these lines.
fn is_refused(lines: [Line], earlier: Int = 0) -> Bool {
  discounts = count_of(lines, :discount)
  sum_of(lines, :discount) > sum_of(lines, :dish)
    or earlier + discounts > 30
    or (discounts > 0 and count_of(lines, :dish) == 0)
}

fn due_for(lines: [Line]) -> (Int, Int, Int, Int)? {
  if is_refused(lines) { none } else { sums(lines) }
}

// The dishes, discounts, tax and tip of an empty bill, once these lines are pasted into it. It's
// none if they're refused.
fn charged_for(lines: [Line]) -> (Int, Int, Int, Int)? {
  var bill = Bill()
  read_receipt(print(lines)).add_to(edit bill) catch _ { return none }
  (bill.subtotal(), bill.subtotal() - bill.after_discounts(), bill.tax_amount(), bill.tip_amount())
}

test "all that's above the last total is charged, and nothing below it" (
  above: Lines,
  total: Total,
  below: List<Item>,
) {
  expect charged_for(above + [:total(total)] + below.map(item => Line.item(item))) == due_for(above)
}

test "with no total, every line is charged" (items: Items) {
  lines = items.map(item => Line.item(item))
  expect charged_for(lines) == due_for(lines)
}

test "however the lines are read, the bill comes to the total, or I was told the difference" (
  above: Lines,
  total: Total,
  below: Items,
  error: i8,
) with test_tabs {
  set_time_limit(2m)

  // A total that's near the lines' sum is the likeliest to be let through.
  printed = Cents.of(net_sum(above) + error) else total.cents
  lines = above + [:total(Total { ..total, cents: printed })] + below.map(item => Line.item(item))

  tab = open_with(Bill())
  tab.paste("New dish", "Chez Nous\n{print(lines)}")
  warnings = tab.texts(css("dialog .warning"))
  if tab.is_enabled("Add to the receipt") { tab.click("Add to the receipt") }
  charged = Currency.dollar.show(net_sum(above))
  expect pages.totals(tab)[3] == if is_refused(above) { "$0.00" } else { charged }
  excess = net_sum(above) - printed
  if excess == 0 {
    expect warnings.is_empty()
  } else {
    difference = "{Currency.dollar.show(excess.abs())} {if excess > 0 { "more" } else { "less" }}"
    receipts = "the receipt's {Currency.dollar.show(printed)}"
    expect warnings == ["The lines come to {charged}, which is {difference} than {receipts}."]
  }
}

table Word | text: Str {
  tax      | "TAX"
  gratuity | "Gratuity"
  total    | "total"
  subtotal | "SubTotal"
  discount | "Discount"
  taxi     | "Taxi"
  pretax   | "Pretax"
  accented | "taxé"
  totally  | "Totally"
  tip      | "tip"
  rate     | "18%"
}

table Gap   | text: Str {
  space     | " "
  dash      | "-"
  bracket   | " ("
  slash     | "/"
  long_dash | "—"
}

// With at most five words, a name is short enough for a dish.
type Words = List<(Gap, Word)> where it.size <= 5

test "a name counts by its whole words, wherever they stand in it" (words: Words, cents: Cents) {
  name = "Bar{words.map(((gap, word)) => "{gap.text}{word.text}").join("")}"
  used = words.map(((_, word)) => word)
  entry = read_entry("{name} {money.write_cents(cents)}")
  if used.has(:total) or used.has(:subtotal) {
    expect entry is none
  } else if used.has(:tax) {
    expect entry == :tax(cents)
  } else if used.has(:gratuity) {
    expect entry == :tip(cents)
  } else if used.has(:discount) {
    expect entry == :discount(name, cents)
  } else {
    expect entry == :dish(name, cents)
  }
}

test read_total {
  "Total 1,234.50"     => 123_450
  "Total...50"         => 5000
  "Total:$.50"         => 50
  "Total-18"           => 1800
  "Total:- ₹500/-"     => 50_000
  "Total ₹1,00,000.50" => 10_000_050
  "Total 2 18.00"      => none
  "Total 18 3 100"     => none
  "Total 08.01.2027"   => none
  "Total GST 3.44"     => none
  "Balance due 0.00"   => 0
  "Balance due -$5.00" => none
  "Balance due −5.00"  => none
  "Balance due -Rs. 5" => none
  "Total: ________"    => none
  "Total 3 items"      => none
  "Total items 3"      => none
  "Total 餃子 8"       => none
  "20% total 81.60"    => none
  "Sub total 40"       => none
}

expect read_total("Total{".".repeat(70)} 18.00") == 1800

test "each name that README.md lists is read as it says" {
  for name in ["GST", "hst", "P.S.T.", "SalesTax"] { expect read_entry("{name} 1") == :tax(100) }
  for name in ["Tip", "Service", "Service charge"] { expect read_entry("{name} 1") == :tip(100) }
  for name in ["Table", "Guests", "VAT", "Cash", "Change", "Card", "Visa", "Mastercard"] {
    expect read_entry("{name} 1") is none and read_entry("{name} -1") is none
  }

  for name in ["Discounts", "Lunch coupon", "Gift voucher", "Pre-tax discount", "PRE TAX COUPON"] {
    expect read_entry("{name} 1") == :discount(name, 100)
  }

  for name in ["Pre-tax", "Tax after discount", "Tax on pre-tax discount"] {
    expect read_entry("{name} 1") == :tax(100)
  }

  for name in ["Tax", "Tip", "Auto gratuity", "Tax after discount", "Visa promo"] {
    expect read_entry("{name} -1") == :discount(name, 100)
  }

  for name in [
    "Total savings", "Subtotal", "Amount due", "GIFT CARD 1234", "Giftcard", "Less deposit",
  ] {
    expect read_entry("{name} -1") is none
  }

  expect read_entry("Bottle deposit 1") == :dish("Bottle deposit", 100)
  expect read_entry("{"x".repeat(61)} -1") is none

  expect read_entry("{"x".repeat(60)} 1") == :dish("x".repeat(60), 100)
  expect read_entry("{"x".repeat(61)} 1") is none
}

test "a line isn't missed for having a no-break or a wide space" {
  line =
    each("Soup\u{a0}12.50", "Soup 12,50\u{a0}€", "Soup 12,50\u{202f}€", "Soup\u{3000}12.50\u{a0}")
  expect read_entry(line) == :dish("Soup", 1250)
}

test "a no-break space between thousands doesn't cut a price short" {
  expect read_entry("Caviar 1\u{202f}200,00\u{a0}€") is none
}

test "any text is read, and can't hide the lines around it" (junk: Text, cents: Cents) {
  price = money.write_cents(cents)
  reading = read_receipt("Tea {price}\n{junk}\n{junk} 1\nTotal{junk}\nPie {price}\nTotal 1.00")
  expect reading.entries[0] == :dish("Tea", cents) and reading.total == 100
  expect reading.entries.last_items(2) == [:dish("Pie", cents), :skipped("Total 1.00")]
}

const short_labels: List<Text> = [
  "GST", "Tip", "Service", "SalesTax", "VAT", "Cash", "Table", "Amount due",
]

test "a label with an accent or an accented letter anywhere in it is a dish" (place: u8) {
  label = short_labels[each(0..short_labels.size)]
  letter = each("é", "ố", "Ø", "ß", "ł", "\u{301}")

  // An accent goes on the letter before it.
  at = label[..1 + Int(place) % label.size].trim_end().size
  name = "{label[..at]}{letter}{label[at..]}"
  expect read_entry("{name} 1") == :dish(name, 100)
}

test "a label still counts beside its translation in another script, or a picture" {
  beside = each("服务费", "サービス料", "ค่าบริการ", "Чаевые", "Чаи\u{306}", "❤️")
  expect read_entry("{beside} Service 1") == :tip(100)
  expect read_entry("GST {beside} 1") == :tax(100)
}

table Grouping | thousands: Str | decimals: Str {
  ungrouped    | ""             | "."
  english      | ","            | "."
  german       | "."            | ","
  french       | "\u{202f}"     | ","
  spaced       | " "            | ","
  swiss        | "'"            | "."
}

table Unit   | before: Str | after: Str {
  bare       | ""          | ""
  symbol     | ""          | "\u{a0}€"
  code_first | "EUR "      | ""
  code_last  | ""          | " USD"
  touching   | ""          | "gbp"
  bracketed  | "(CAD) "    | ""
  country    | "US$"       | ""
  rupees     | "Rs."       | ""
}

test "a total is read however its digits are grouped and its currency is named" (
  name: TotalName,
  grouping: Grouping,
  unit: Unit,
  cents: Cents,
  has_decimals: Bool,
) {
  whole = (cents / 100).with_commas().replace(",", grouping.thousands)
  decimals = if has_decimals { "{grouping.decimals}{(cents % 100).zero_pad(2)}" } else { "" }
  expect read_total("{name.text} {unit.before}{whole}{decimals}{unit.after}")
    == if has_decimals { cents } else { cents - cents % 100 }
}

test "a negative amount is a discount and not a total, wherever its minus is" (
  cents: Cents,
  currency: Currency,
) {
  minus = each("-", "−", "–")
  form = each("-9", "-$9", "-$ 9", "$-9", "$ -9", "$- 9", "-9 $", "9-", "$ 9-", "9- $", "(-9)")
  amount =
    form.replace("-", minus).replace("$", currency.symbol).replace("9", money.write_cents(cents))
  expect read_entry("Happy hour {amount}") == :discount("Happy hour", cents)
  expect read_total("Balance due {amount}") is none and read_entry("Balance due {amount}") is none
}

test "an amount in brackets is a discount" (cents: Cents, currency: Currency) {
  form = each("(9)", "($9)", "($ 9)", "$(9)", "$ (9)", "(9 $)", "(9) $", "( 9 )", "(-$ 9)")
  amount = form.replace("$", currency.symbol).replace("9", money.write_cents(cents))
  expect read_entry("Member (gold) {amount}") == :discount("Member (gold)", cents)
}

test "other dashes and brackets don't make a discount" {
  line = each(
    "Schnitzel 12,-",
    "Fondue 18.–",
    "Tea ---5",
    "Tel 555-1234",
    "Wings(6)",
    "Pie (hot)",
    "Tea 5)",
  )
  expect read_entry(line) is none
}

// Ten receipts of twenty lines fit on one bill.
type FewItems = List<Item> where it.size <= 19
data Receipt { price: u16, rest: FewItems }
type Receipts = List<Receipt> where it.size <= 10

test "receipts that each have a dish and match their totals make a bill of those totals" (
  receipts: Receipts,
) {
  var bill = Bill(), paid = 0
  for receipt in receipts {
    lines = receipt.rest.map(item => Line.item(item)) + [:item((:soup, receipt.price))]
    if is_refused(lines, earlier: bill.discounts.size) {
      var spoiled = copy bill
      expect read_receipt(print(lines)).add_to(edit spoiled) fails _
      continue
    }

    total = Total { name: :total, marks: :plain, cents: net_sum(lines) }
    reading = read_receipt(print(lines + [:total(total)]))
    expect reading.verdict() == :matches
    reading.add_to(edit bill)
    paid += total.cents
    expect bill.total() == paid
  }
}

test "a receipt that has a dish changes nothing that the bill's discounts on chosen dishes take" (
  sketch: Sketch,
  receipt: Receipt,
) {
  var bill = Sketch { ..sketch, dishes: sketch.dishes.first_items(100) }.bill()
  for discount in copy bill.discounts {
    if discount.cover is :whole_bill { bill.remove_discount(discount.id) }
  }

  before = copy bill
  lines = receipt.rest.map(item => Line.item(item)) + [:item((:soup, receipt.price))]
  read_receipt(print(lines)).add_to(edit bill) catch refusal {
    expect refusal is :amount_is_too_large or is_refused(lines, earlier: before.discounts.size)
    return
  }

  expect bill.after_discounts()
    == before.after_discounts() + sum_of(lines, :dish) - sum_of(lines, :discount)
  expect before.dishes.is_empty() or bill.total() >= before.total() + net_sum(lines)
}

// A line is a few of these, so that it may be a total, only mention one, or be neither.
table Piece | text: Str   | says_total: Bool {
  total     | "Total"     | true
  shouted   | "**TOTAL:"  | true
  touching  | "total18"   | true
  subtotal  | "Subtotal"  | false
  totally   | "Totally"   | false
  francs    | "CHF"       | false
  count     | "(3 items)" | false
  amount    | "18.00"     | false
  negative  | "-5.00"     | false
}

type Pieces = List<Piece> where 1 <= it.size <= 4
type PiecedLines = List<Pieces> where it.size <= 6

test "if a line says total, the sum is checked, or I'm warned of the last line that says so" (
  pieced: PiecedLines,
) with test_tabs {
  set_time_limit(2m)
  lines = pieced.map(pieces => pieces.map(piece => Text(piece.text)).join(" "))
  tab = open_with(Bill())
  tab.paste("New dish", "Chez Nous\nTea 3.00\n{lines.join("\n")}")
  said = tab.texts(css("dialog .verdict")).join(" ")
  is_warned = tab.is_visible(css("dialog .warning"))
  if lines.any(line => read_total(line) is not none) {
    expect said.contains("the receipt's") and not said.contains("“")
  } else if pieced.find_last_where(pieces => pieces.any(piece => piece.says_total)) is some(at) {
    expect is_warned
      and said.contains("wasn't read as the total")
      and said.ends_with("“{lines[at]}”")
  } else {
    expect not is_warned and not said.contains("total")
  }
}

expect read_receipt("Tea 3.00\nTotal").verdict() == :unread_total("Total")

table Ending | text: Str {
  newline    | "\n"
  windows    | "\r\n"
  line       | "\u{2028}"
  paragraph  | "\u{2029}"
}

// A line that's none is blank.
type EndedLines = List<(Line?, Ending)> where it.size <= 6

fn print_ended(lines: EndedLines) -> Text {
  lines.map(((line, ending)) => "{line.map(it => print([it])) else ""}{ending.text}").join("")
}

test "a receipt reads the same however its lines end" (lines: EndedLines) {
  expect read_receipt(print_ended(lines)) == read_receipt(print(lines.filter_map(it => it.0)))
}

test "a paste as a dish opens the dialog if it has several lines, however they end" (
  lines: EndedLines,
) with test_tabs {
  set_time_limit(2m)
  tab = open_with(Bill())
  tab.paste("New dish", print_ended(lines))
  count = lines.count(((line, _)) => line is not none)
  expect tab.count(css(".preview li")) == if count > 1 { count } else { 0 }
}

test "the limits that README.md gives are as it says" {
  expect read_entry("牛肉 Tip 12.00") == :tip(1200)
  expect read_entry("Caviar 1 200,00") == :dish("Caviar 1", 20_000)
  expect read_entry("Wings (6)") == :discount("Wings", 600)
  expect read_entry("Amex -20.00") == :discount("Amex", 2000)
  paid = read_receipt("Tea 5.00\nTotal 5.00\nVisa 5.00\nBalance due 0.00")
  expect paid.verdict() == :differs(0, 500)
}
