// Finds the amount on a line of a pasted receipt, and its sign. What the rest of the line means is
// for pasted_names.stet to say.
import unicode
import ./money { Cents, Currency }

const minus_signs: List<Text> = ["-", "−", "–"]

// A total may name its currency. Not just any three letters will do, since "Total GST" isn't one.
pub const currency_words: List<Text> = ["usd", "us", "cad", "aud", "nzd", "eur", "gbp", "inr", "rs"]

pub type Amount = positive(Cents) | negative(Cents)

pub fn split_off_price(line: Str) -> (Text, Amount)? {
  spaced = with_plain_spaces(line)
  words = spaced.words().list().filter(word => not is_filler(word)).map(word => Text(word))
  last = try words.last()

  // There may be spaces between brackets, as in "($ 5.00)".
  start = if last.ends_with(")") {
    try words.find_last_where(word => word.has('('))
  } else {
    words.size - 1
  }

  (name, figure) = (words[..start].join(" "), words[start..].join(" "))
  if read_negative(figure) is some(off) { return (name, :negative(off)) }
  price = try money.read_cents(figure)
  if not ends_in_signed_currency(name) { return (name, :positive(price)) }

  // The name's last word belongs to the amount.
  (words[..max(start - 1, 0)].join(" "), :negative(price))
}

// Reads "-5.00", "5.00-" or "(5.00)", with a currency symbol on either side of the sign.
fn read_negative(figure: Str) -> Cents? {
  bare = money.without_symbol(figure)
  inside = bare.strip_prefix("(")?.strip_suffix(")")
  if inside is some(amount) and money.read_cents(amount) is some(cents) { return cents }

  // There may be a minus inside the brackets too.
  signed = if inside is some(amount) { money.without_symbol(amount.trim()) } else { bare }
  for minus in minus_signs {
    if signed.strip_prefix(minus) is some(rest) { return money.read_cents(rest) }

    // In "12,-" the dash stands for no cents.
    if signed.strip_suffix(minus) is some(rest)
        and not (rest.ends_with(",") or rest.ends_with(".")) {
      return money.read_cents(rest)
    }
  }

  none
}

// Whether the last word is a minus with a currency or a bracket. That counts even across a space,
// as in "-€ 5", but a dash that stands alone, as in "Tea - 5", only leads up to the amount.
fn ends_in_signed_currency(text: Str) -> Bool {
  word = unicode.words(text).last() else return false
  word.char_count() > 1 and is_minus(word)
}

// Whether a word is just a minus, apart from its currency or an opening bracket.
fn is_minus(word: Str) -> Bool {
  var sign = word.trim_prefix("(").lower_ascii().replace("rs.", "")
  for currency in Currency.all { sign = sign.replace(currency.symbol, "") }
  for currency in currency_words { sign = sign.replace(currency, "") }
  minus_signs.has(sign)
}

// Text that's copied from a web page often has no-break spaces. One between digits is left as it
// is, since it may separate thousands, and "1 200" mustn't be charged as 200.
fn with_plain_spaces(line: Str) -> Text {
  if line.bytes.is_ascii() { return line }
  chars = line.char_list()
  var plain = ""
  for at, char in chars {
    is_in_number = 0 < at < chars.size - 1 and chars[at - 1].is_digit() and chars[at + 1].is_digit()
    is_gap = unicode.category(char) == :space_separator and not is_in_number
    plain.push_char(if is_gap { ' ' } else { char })
  }

  plain
}

// Whether a word is a lone currency symbol, a dash or a row of dots.
fn is_filler(word: Str) -> Bool {
  Currency.all.any(currency => currency.symbol == word) or word.bytes.all(byte => byte is '.' | '-')
}

// A line, cut before its first digit and after its last. That's how a total is found, since unlike
// a dish's price it may touch any punctuation, as in "** TOTAL:$18.00 **".
pub data CutLine { before: Str, figure: Str, after: Str }

pub fn cut_around_digits(line: Str) -> CutLine {
  (before, rest) = unicode.split_prefix_where(line, char => not char.is_digit())
  (figure, after) = unicode.split_suffix_where(rest, char => not char.is_digit())
  CutLine { before, figure, after }
}

// This is none if the amount is negative.
pub fn CutLine.amount(self) -> Cents? {
  (_, touching_before) = unicode.split_suffix_where(@before, char => not char.is_space())
  (touching_after, _) = unicode.split_prefix_where(@after, char => not char.is_space())
  if is_minus(touching_before) or is_minus(touching_after) { return none }
  if ends_in_signed_currency(@before) { return none }

  // One dot is a decimal point in "$.50", but not in "Rs.50", and a row of them only leads up to
  // the amount.
  lowered = @before.lower_ascii()
  (_, dots) = unicode.split_suffix_where(lowered, char => char == '.')
  point = if lowered.ends_with("rs.") { "" } else { dots }
  money.read_cents("{point}{@figure}") else money.read_cents(without_grouping(@figure))
}

// Turns "1.234,50", "1 234,50" or "1,234.50" into "1234.50". Rupees go in twos, as in "1,00,000".
fn without_grouping(figure: Str) -> Text {
  runs = unicode.split_where(figure, char => char is '.' | ',' | '\'' | '’' or char.is_space())
  [first, .., last] = runs else return figure
  groups = if last.size == 3 { runs[..] } else { runs[..runs.size - 1] }
  [_, .., hundreds] = groups else return figure
  is_grouped = first.size <= 3
    and not first.starts_with("0")
    and groups[1..].all(group => group.size is 2 | 3)
    and hundreds.size == 3
  if not is_grouped { return figure }
  groups.join("") + if last.size == 3 { "" } else { ".{last}" }
}
