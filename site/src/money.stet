// Amounts of money and percentages, and how they're typed and shown. Both are whole numbers, so
// nothing is ever rounded by accident.
import json { Json }

pub const max_cents = 999_999_999
pub const one_percent = 1000
const hundred_percent = 100 * one_percent

// An amount that someone can type in. A sum of these is a plain Int.
pub type Cents = Int where 0 <= it <= max_cents

// A percentage in thousandths of a percent, which is fine enough for a sales tax of 8.875%.
pub type Rate = Int where 0 <= it <= hundred_percent

pub table Currency | symbol: Str {
  dollar           | "$"
  euro             | "€"
  pound            | "£"
  rupee            | "₹"
}

pub Currency is Json

// Takes a percentage of an amount, to the nearest cent. Half a cent rounds up.
pub fn percent_of(amount: Int, rate: Rate) -> Int {
  require amount >= 0
  claim 0 <= result <= amount
  claim -50_000 < result * 100_000 - amount * rate <= 50_000

  (amount * rate + hundred_percent / 2) / hundred_percent
}

// The percentage that's nearest to `part` out of `whole`.
pub fn rate_of(part: Cents, whole: Int) -> Rate {
  if whole <= 0 { return 0 }
  min((part * hundred_percent + whole / 2) / whole, hundred_percent)
}

// The amount that's written with the same figure, as $9.60 is for 9.6%.
pub fn cents_like(rate: Rate) -> Cents? {
  claim every cents: Cents { (result == cents) == (cents * 1000 == rate * 100) }

  if rate % 10 == 0 { rate / 10 } else { none }
}

// The percentage that's written with the same figure, as 20% is for $20.00.
pub fn rate_like(cents: Cents) -> Rate? {
  claim every rate: Rate { (result == rate) == (cents * 1000 == rate * 100) }

  Rate.of(cents * 10)
}

// Writes an amount to be read, as in "$1,234.50".
pub fn Currency.show(self, cents: Int) -> Text {
  sign = if cents < 0 { "−" } else { "" }
  "{sign}{@symbol}{(cents.abs() / 100).with_commas()}.{(cents.abs() % 100).zero_pad(2)}"
}

// Writes an amount for a field, as in "1234.50".
pub fn write_cents(cents: Cents) -> Text { "{cents / 100}.{(cents % 100).zero_pad(2)}" }

// Writes a percentage with no more decimals than it needs, as in "18" or "8.875".
pub fn write_rate(rate: Rate) -> Text {
  (whole, thousandths) = (rate / one_percent, rate % one_percent)
  if thousandths == 0 { return "{whole}" }
  if thousandths % 100 == 0 { return "{whole}.{thousandths / 100}" }
  if thousandths % 10 == 0 { return "{whole}.{(thousandths / 10).zero_pad(2)}" }
  "{whole}.{thousandths.zero_pad(3)}"
}

// Reads an amount such as "12", "$12.50", "12,50 €" or "1,200.00".
pub fn read_cents(typed: Str) -> Cents? {
  number = without_symbol(typed.trim())
  Cents.of(try read_decimal(without_thousands(number), 2))
}

// Reads a percentage such as "18", "8.875%" or "7,5".
pub fn read_rate(typed: Str) -> Rate? {
  number = typed.trim().strip_suffix("%") else typed
  Rate.of(try read_decimal(number.trim(), 3))
}

pub fn without_symbol(amount: Str) -> Str {
  for currency in Currency.all {
    if amount.strip_prefix(currency.symbol) is some(number) { return number.trim() }
    if amount.strip_suffix(currency.symbol) is some(number) { return number.trim() }
  }

  amount
}

// Money has only two decimals, so a comma that's followed by three digits separates thousands.
fn without_thousands(number: Str) -> Text {
  groups = number.cut('.').0.split(',').list()
  [first, ..] = groups else return number
  is_grouped = 1 <= first.size <= 3
    and not first.starts_with("0")
    and groups[1..].all(group => group.size == 3)
  has_late_comma = (number.cut('.').1 else "").has(',')
  if is_grouped and not has_late_comma { number.replace(",", "") } else { number }
}

// Reads a number that has a point or a comma as its decimal mark, in units of its last place.
fn read_decimal(number: Str, places: Size) -> Int? {
  pointed = number.replace(",", ".")
  (whole, after_point) = pointed.cut('.')
  decimals = after_point else ""
  if decimals.size > places or whole.size + decimals.size == 0 { return none }
  "{whole}{decimals}{"0".repeat(places - decimals.size)}".parse_digits(10)
}
