// Receipts are printed from generated lines, so a test knows what each line is without reading it.
import test_tabs { css }
import ./examples { Sketch, TotalName }
import ./money { Currency }
import ./pages { open_with }

table Punctuation | before: Str | between: Str | after: Str {
  plain           | ""          | " "          | ""
  colon           | ""          | ": $"        | ""
  tight           | ""          | ":"          | "."
  dots            | ""          | "......"     | ""
  dash            | ""          | " - "        | " €"
  dashes          | "--"        | "---"        | ""
  stars           | "*** "      | "\t"         | " ***"
  brackets        | "["         | "]\u{a0}("   | ")"
}

type Kind = dish | discount | tax | tip | nothing

table Label | text: Str         | kind: Kind {
  soup      | "Soup"            | :dish
  tri_tip   | "Tri-tip"         | :dish
  card      | "Amex"            | :dish
  tax       | "Tax (8.875%)"    | :tax
  gst       | "GST"             | :tax
  tip       | "Tip 18%"         | :tip
  service   | "Service charge"  | :tip
  subtotal  | "Subtotal"        | :nothing
  sub_total | "SUB-TOTAL:"      | :nothing
  suggested | "Total 20%"       | :nothing
  discount  | "Member discount" | :discount
  saved     | "Total discount"  | :nothing
}

type Item = (Label, u16)
data Total { name: TotalName, marks: Punctuation, cents: Cents }
type Line = item(Item) | total(Total)

// A bill refuses more than 200 dishes.
type Lines = List<Line> where it.size <= 200
type Items = List<Item> where it.size <= 200

fn print(lines: [Line]) -> Text {
  printed = lines.map(line => match line {
    :item((label, cents)) => "{label.text} {money.write_cents(cents)}"
    :total(Total { name, marks, cents }) =>
      "{marks.before}{name.text}{marks.between}{money.write_cents(cents)}{marks.after}"
  })

  printed.join("\n")
}

fn sum_of(lines: [Line], kind: Kind) -> Int {
  lines.sum(line => if line is :item((label, cents)) and label.kind == kind {
    Int(cents)
  } else {
    0
  })
}

fn count_of(lines: [Line], kind: Kind) -> Int {
  lines.count(line => line is :item((label, _)) and label.kind == kind)
}

// What these lines' dishes, discounts, tax and tip come to.
fn sums(lines: [Line]) -> (Int, Int, Int, Int) {
  (sum_of(lines, :dish), sum_of(lines, :discount), sum_of(lines, :tax), sum_of(lines, :tip))
}

fn net_sum(lines: [Line]) -> Int {
  (dishes, discounts, tax, tip) = sums(lines)
  dishes - discounts + tax + tip
}

// Whether a bill that has this many discounts has to refuse these lines.
fn is_refused(lines: [Line], earlier: Int = 0) -> Bool {
  discounts = count_of(lines, :discount)
  sum_of(lines, :discount) > sum_of(lines, :dish)
    or earlier + discounts > 30
    or (discounts > 0 and count_of(lines, :dish) == 0)
}

fn due_for(lines: [Line]) -> (Int, Int, Int, Int)? {
  if is_refused(lines) { none } else { sums(lines) }
}

// The dishes, discounts, tax and tip of an empty bill, once these lines are pasted into it. It's
// none if they're refused.
fn charged_for(lines: [Line]) -> (Int, Int, Int, Int)? {
  var bill = Bill()
  read_receipt(print(lines)).add_to(edit bill) catch _ { return none }
  (bill.subtotal(), bill.subtotal() - bill.after_discounts(), bill.tax_amount(), bill.tip_amount())
}

test "all that's above the last total is charged, and nothing below it" (
  above: Lines,
  total: Total,
  below: List<Item>,
) {
  expect charged_for(above + [:total(total)] + below.map(item => Line.item(item))) == due_for(above)
}

test "with no total, every line is charged" (items: Items) {
  lines = items.map(item => Line.item(item))
  expect charged_for(lines) == due_for(lines)
}

test "however the lines are read, the bill comes to the total, or I was told the difference" (
  above: Lines,
  total: Total,
  below: Items,
  error: i8,
) with test_tabs {
  set_time_limit(2m)

  // A total that's near the lines' sum is the likeliest to be let through.
  printed = Cents.of(net_sum(above) + error) else total.cents
  lines = above + [:total(Total { ..total, cents: printed })] + below.map(item => Line.item(item))

  tab = open_with(Bill())
  tab.paste("New dish", "Chez Nous\n{print(lines)}")
  warnings = tab.texts(css("dialog .warning"))
  if tab.is_enabled("Add to the receipt") { tab.click("Add to the receipt") }
  charged = Currency.dollar.show(net_sum(above))
  expect pages.totals(tab)[3] == if is_refused(above) { "$0.00" } else { charged }
  excess = net_sum(above) - printed
  if excess == 0 {
    expect warnings.is_empty()
  } else {
    difference = "{Currency.dollar.show(excess.abs())} {if excess > 0 { "more" } else { "less" }}"
    receipts = "the receipt's {Currency.dollar.show(printed)}"
    expect warnings == ["The lines come to {charged}, which is {difference} than {receipts}."]
  }
}

test "any text is read, and can't hide the lines around it" (junk: Text, cents: Cents) {
  price = money.write_cents(cents)
  reading = read_receipt("Tea {price}\n{junk}\n{junk} 1\nTotal{junk}\nPie {price}\nTotal 1.00")
  expect reading.entries[0] == :dish("Tea", cents) and reading.total == 100
  expect reading.entries.last_items(2) == [:dish("Pie", cents), :skipped("Total 1.00")]
}

// Ten receipts of twenty lines fit on one bill.
type FewItems = List<Item> where it.size <= 19
data Receipt { price: u16, rest: FewItems }
type Receipts = List<Receipt> where it.size <= 10

test "receipts that each have a dish and match their totals make a bill of those totals" (
  receipts: Receipts,
) {
  var bill = Bill(), paid = 0
  for receipt in receipts {
    lines = receipt.rest.map(item => Line.item(item)) + [:item((:soup, receipt.price))]
    if is_refused(lines, earlier: bill.discounts.size) {
      var spoiled = copy bill
      expect read_receipt(print(lines)).add_to(edit spoiled) fails _
      continue
    }

    total = Total { name: :total, marks: :plain, cents: net_sum(lines) }
    reading = read_receipt(print(lines + [:total(total)]))
    expect reading.verdict() == :matches
    reading.add_to(edit bill)
    paid += total.cents
    expect bill.total() == paid
  }
}

test "with no discount on the whole bill, a receipt leaves alone what the bill's discounts take" (
  sketch: Sketch,
  receipt: Receipt,
) {
  var bill = Sketch { ..sketch, dishes: sketch.dishes.first_items(100) }.bill()
  for discount in copy bill.discounts {
    if discount.cover is :whole_bill { bill.remove_discount(discount.id) }
  }

  before = copy bill
  lines = receipt.rest.map(item => Line.item(item)) + [:item((:soup, receipt.price))]
  read_receipt(print(lines)).add_to(edit bill) catch refusal {
    expect refusal is :amount_is_too_large or is_refused(lines, earlier: before.discounts.size)
    return
  }

  expect bill.after_discounts()
    == before.after_discounts() + sum_of(lines, :dish) - sum_of(lines, :discount)
  expect before.dishes.is_empty() or bill.total() >= before.total() + net_sum(lines)
}

// A line is a few of these, so that it may be a total, only mention one, or be neither.
table Piece | text: Str   | says_total: Bool {
  total     | "Total"     | true
  shouted   | "**TOTAL:"  | true
  touching  | "total18"   | true
  subtotal  | "Subtotal"  | false
  totally   | "Totally"   | false
  francs    | "CHF"       | false
  count     | "(3 items)" | false
  amount    | "18.00"     | false
  negative  | "-5.00"     | false
}

type Pieces = List<Piece> where 1 <= it.size <= 4
type PiecedLines = List<Pieces> where it.size <= 6

test "if a line says total, the sum is checked, or I'm warned of the last line that says so" (
  pieced: PiecedLines,
) with test_tabs {
  set_time_limit(2m)
  lines = pieced.map(pieces => pieces.map(piece => Text(piece.text)).join(" "))
  tab = open_with(Bill())
  tab.paste("New dish", "Chez Nous\nTea 3.00\n{lines.join("\n")}")
  said = tab.texts(css("dialog .verdict")).join(" ")
  is_warned = tab.is_visible(css("dialog .warning"))
  if lines.any(line => read_total(line) is not none) {
    expect said.contains("the receipt's") and not said.contains("“")
  } else if pieced.find_last_where(pieces => pieces.any(piece => piece.says_total)) is some(at) {
    expect is_warned
      and said.contains("wasn't read as the total")
      and said.ends_with("“{lines[at]}”")
  } else {
    expect not is_warned and not said.contains("total")
  }
}

expect read_receipt("Tea 3.00\nTotal").verdict() == :unread_total("Total")

table Ending | text: Str {
  newline    | "\n"
  windows    | "\r\n"
  line       | "\u{2028}"
  paragraph  | "\u{2029}"
}

// A line that's none is blank.
type EndedLines = List<(Line?, Ending)> where it.size <= 6

fn print_ended(lines: EndedLines) -> Text {
  lines.map(((line, ending)) => "{line.map(it => print([it])) else ""}{ending.text}").join("")
}

test "a receipt reads the same however its lines end" (lines: EndedLines) {
  expect read_receipt(print_ended(lines)) == read_receipt(print(lines.filter_map(it => it.0)))
}

test "a paste as a dish opens the dialog if it has several lines, however they end" (
  lines: EndedLines,
) with test_tabs {
  set_time_limit(2m)
  tab = open_with(Bill())
  tab.paste("New dish", print_ended(lines))
  count = lines.count(((line, _)) => line is not none)
  expect tab.count(css(".preview li")) == if count > 1 { count } else { 0 }
}

test "the limits that README.md gives are as it says" {
  expect read_entry("牛肉 Tip 12.00") == :tip(1200)
  expect read_entry("Caviar 1 200,00") == :dish("Caviar 1", 20_000)
  expect read_entry("Wings (6)") == :discount("Wings", 600)
  expect read_entry("Amex -20.00") == :discount("Amex", 2000)
  expect read_entry("Tips 3.00") == :dish("Tips", 300) and read_entry("Steak 60.00 T") is none
  paid = read_receipt("Tea 5.00\nTotal 5.00\nVisa 5.00\nBalance due 0.00")
  expect paid.verdict() == :differs(0, 500)
}
