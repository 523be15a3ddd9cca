// Reads a receipt that was pasted as text, in which each line ends with a price.
import unicode
import ./bill { Bill, Charge, Dish, DishId, Name, Refusal, read_name }
import ./discounts { Cover, Discount }
import ./fixed_discounts {
  a_receipt_adds_its_own_sum, adds_own_discounts, amount_of, are_fixed, are_unchosen,
}
import ./money { Cents, Currency }

const total_labels: List<Text> = ["total", "grandtotal", "totaldue", "amountdue", "balancedue"]

const minus_signs: List<Text> = ["-", "−", "–"]

// A total may name its currency. Not just any three letters will do, since "Total GST" isn't one.
const currency_words: List<Text> = ["usd", "us", "cad", "aud", "nzd", "eur", "gbp", "inr", "rs"]

const no_charge_labels: List<Text> = [
  "table", "guests", "vat", "cash", "change", "card", "visa", "mastercard",
]

pub type Entry =
  | dish(name: Name, price: Cents)
  | discount(name: Name, off: Cents)
  | tax(Cents)
  | tip(Cents)
  | skipped(line: Text)

// There's an entry for each line that isn't blank. The total is the last one that's printed.
// If there's none, the unread total is the last line that has the word "total" all the same.
pub data Reading { entries: List<Entry>, total: Cents?, unread_total: Text? }

// How the entries compare with the total. The excess is negative if they come to less.
pub type Verdict =
  | no_total
  | unread_total(line: Text)
  | matches
  | differs(total: Cents, excess: Int)

pub fn read_receipt(text: Str) -> Reading {
  spec printed = lines_of(text)
  claim result.entries.size == printed.size
  claim (result.total is none) == printed.all(line => read_total(line) is none)

  // The last total is the one to check against, and every line after it is skipped.
  claim every end in 0..printed.size {
    if is_last_total(printed, end) {
      result.total == read_total(printed[end])
        and every at in end..printed.size { result.entries[at] is :skipped(_) }
    }
  }

  // Every line above it is read, and so is every line of a text that has no total.
  claim every at, line in printed {
    if result.total is none
        or any later in at + 1..printed.size { read_total(printed[later]) is not none } {
      result.entries[at] == (read_entry(line) else :skipped(line))
    }
  }

  // With no total to check against, the last line that says "total" is the one to warn of.
  claim (result.unread_total is none) == (result.total is not none or not printed.any(says_total))
  claim if result.unread_total is some(line) { printed.last_where(says_total) == line }

  lines = lines_of(text)
  end = lines.find_last_where(line => read_total(line) is not none) else lines.size
  entries: List<Entry> = List.filled_by(lines.size, at => {
    if at < end and read_entry(lines[at]) is some(entry) { entry } else { :skipped(lines[at]) }
  })

  if end < lines.size {
    Reading { entries, total: read_total(lines[end]), unread_total: none }
  } else {
    Reading { entries, total: none, unread_total: lines.last_where(says_total) }
  }
}

pub fn Reading.sum(self) -> Int { @entries.sum(entry => entry.cents()) }

fn Entry.cents(self) -> Int {
  match self {
    :dish(_, cents) | :tax(cents) | :tip(cents) => cents
    :discount(_, cents) => -cents
    :skipped(_) => 0
  }
}

pub fn Reading.verdict(self) -> Verdict {
  claim match result {
    :no_total => @total is none and @unread_total is none
    :unread_total(line) => @total is none and @unread_total == line
    :matches => @total is some(total) and @sum() == total
    :differs(total, excess) => @total == total and excess != 0 and @sum() == total + excess
  }

  total = @total else {
    return if @unread_total is some(line) { :unread_total(line) } else { :no_total }
  }

  excess = @sum() - total
  if excess == 0 { :matches } else { :differs(total, excess) }
}

spec fn is_last_total(lines: [Text], at: Int) -> Bool {
  0 <= at < lines.size
    and read_total(lines[at]) is not none
    and every later in at + 1..lines.size { read_total(lines[later]) is none }
}

fn lines_of(text: Str) -> List<Text> {
  with_newlines(text).lines().filter(line => not line.is_blank()).map(line => Text(line))
}

// Unicode's line and paragraph separators each end a line, as a newline does.
pub fn with_newlines(text: Str) -> Text { text.replace("\u{2028}", "\n").replace("\u{2029}", "\n") }

fn says_total(line: Str) -> Bool { words_of(line).has("total") }

// The amount on a line that's named as a total. Unlike a dish's price, it may touch any
// punctuation, as in "** TOTAL:$18.00 **".
fn read_total(line: Str) -> Cents? {
  (name, rest) = unicode.split_prefix_where(line, char => not char.is_digit())
  (figure, after) = unicode.split_suffix_where(rest, char => not char.is_digit())
  if not total_labels.has(label_in(name)) or not label_in(after).is_empty() { return none }
  if ends_in_minus(name) or starts_with_minus(after) { return none }

  // One dot is a decimal point in "$.50", but not in "Rs.50", and a row of them only leads up to
  // the amount.
  lowered = name.lower_ascii()
  (_, dots) = unicode.split_suffix_where(lowered, char => char == '.')
  point = if lowered.ends_with("rs.") { "" } else { dots }
  money.read_cents("{point}{figure}") else money.read_cents(without_grouping(figure))
}

// The words of a text run together, apart from any that name a currency.
fn label_in(text: Str) -> Text {
  words_of(text).filter(word => not currency_words.has(word)).join("")
}

// Turns "1.234,50", "1 234,50" or "1,234.50" into "1234.50". Rupees go in twos, as in "1,00,000".
fn without_grouping(figure: Str) -> Text {
  runs = unicode.split_where(figure, char => char is '.' | ',' | '\'' | '’' or char.is_space())
  [first, .., last] = runs else return figure
  groups = if last.size == 3 { runs[..] } else { runs[..runs.size - 1] }
  [_, .., hundreds] = groups else return figure
  is_grouped = first.size <= 3
    and not first.starts_with("0")
    and groups[1..].all(group => group.size is 2 | 3)
    and hundreds.size == 3
  if not is_grouped { return figure }
  groups.join("") + if last.size == 3 { "" } else { ".{last}" }
}

// Whether digits that came right after this would be a negative amount, as in "-5" or "-€ 5". A
// dash that stands alone, as in "Tea - 5", only leads up to the amount.
fn ends_in_minus(text: Str) -> Bool {
  word = unicode.words(text).last() else return false
  is_minus(word) and (text.ends_with(word) or word.char_count() > 1)
}

// Whether digits that came right before this would be a negative amount, as in "5.00-".
fn starts_with_minus(text: Str) -> Bool {
  is_minus(unicode.split_prefix_where(text, char => not char.is_space()).0)
}

// Whether a word is just a minus, apart from its currency or an opening bracket.
fn is_minus(word: Str) -> Bool {
  var sign = word.trim_prefix("(").lower_ascii().replace("rs.", "")
  for currency in Currency.all { sign = sign.replace(currency.symbol, "") }
  for currency in currency_words { sign = sign.replace(currency, "") }
  minus_signs.has(sign)
}

fn read_entry(line: Str) -> Entry? {
  claim match split_off_price(line) {
    some((name, :positive(price))) => result == entry_for(name, price)
    some((name, :negative(off))) => result == entry_for_negative(name, off)
    none => result is none
  }

  (name, amount) = try split_off_price(line)
  match amount {
    :positive(price) => entry_for(name, price)
    :negative(off) => entry_for_negative(name, off)
  }
}

type Amount = positive(Cents) | negative(Cents)

fn split_off_price(line: Str) -> (Text, Amount)? {
  spaced = with_plain_spaces(line)
  words = spaced.words().list().filter(word => not is_filler(word)).map(word => Text(word))
  last = try words.last()

  // There may be spaces between brackets, as in "($ 5.00)".
  start = if last.ends_with(")") {
    try words.find_last_where(word => word.has('('))
  } else {
    words.size - 1
  }

  (name, figure) = (words[..start].join(" "), words[start..].join(" "))
  if read_negative(figure) is some(off) { return (name, :negative(off)) }
  price = try money.read_cents(figure)
  if not ends_in_minus("{name} ") { return (name, :positive(price)) }

  // The minus is in the word before, as in "-€ 5".
  (words[..max(start - 1, 0)].join(" "), :negative(price))
}

// Reads "-5.00", "5.00-" or "(5.00)", with a currency symbol on either side of the sign.
fn read_negative(figure: Str) -> Cents? {
  bare = money.without_symbol(figure)
  inside = bare.strip_prefix("(")?.strip_suffix(")") else return read_with_minus(bare)
  money.read_cents(inside) else read_with_minus(money.without_symbol(inside.trim()))
}

fn read_with_minus(figure: Str) -> Cents? {
  for minus in minus_signs {
    if figure.strip_prefix(minus) is some(rest) { return money.read_cents(rest) }

    // In "12,-" the dash stands for no cents.
    if figure.strip_suffix(minus) is some(rest)
        and not (rest.ends_with(",") or rest.ends_with(".")) {
      return money.read_cents(rest)
    }
  }

  none
}

// Text that's copied from a web page often has no-break spaces. One between digits is left as it
// is, since it may separate thousands, and "1 200" mustn't be charged as 200.
fn with_plain_spaces(line: Str) -> Text {
  if line.bytes.is_ascii() { return line }
  chars = line.char_list()
  var plain = ""
  for at, char in chars {
    is_in_number = 0 < at < chars.size - 1 and chars[at - 1].is_digit() and chars[at + 1].is_digit()
    is_gap = unicode.category(char) == :space_separator and not is_in_number
    plain.push_char(if is_gap { ' ' } else { char })
  }

  plain
}

fn entry_for(name: Str, price: Cents) -> Entry? {
  spec words = words_of(name)
  spec letters = letters_of(name)
  spec is_sum = words.has("total") or words.has("subtotal")
  spec says_tax = any at in 0..words.size {
    words[at] == "tax" and not (is_discount(letters) and at > 0 and words[at - 1] == "pre")
  }

  claim if is_sum {
    result is none
  } else if says_tax {
    result == :tax(price)
  } else if words.has("gratuity") {
    result == :tip(price)
  } else if is_discount(letters) and read_name(name) is some(title) {
    result == :discount(title, price)
  }

  // A line counts for its whole amount, or else it's left out for one of these reasons.
  claim match result {
    some(:dish(dish, cents)) => cents == price
      and read_name(name) == dish
      and not (is_tax(letters) or is_tip(letters) or is_discount(letters) or is_no_charge(letters))
    some(:discount(_, cents)) => cents == price and is_discount(letters)
    some(:tax(cents)) => cents == price and (says_tax or is_tax(letters))
    some(:tip(cents)) => cents == price and (words.has("gratuity") or is_tip(letters))
    some(:skipped(_)) => false
    none => is_sum or is_no_charge(letters) or read_name(name) is none
  }

  (whole_words, label) = (words_of(name), letters_of(name))
  if whole_words.has("total") or whole_words.has("subtotal") { return none }

  // A discount isn't always printed with a minus. If it's "pre-tax", that doesn't make it a tax.
  says_discount = ["discount", "coupon", "voucher"].any(word => label.contains(word))
  for at, word in whole_words {
    if word == "tax" and not (says_discount and at > 0 and whole_words[at - 1] == "pre") {
      return :tax(price)
    }
  }

  if whole_words.has("gratuity") { return :tip(price) }
  if says_discount { return :discount(try read_name(name), price) }
  if is_skipped_label(label) { return none }

  // The whole label has to match, so that a "Tri-tip" is still a dish.
  match label {
    "tax" | "salestax" | "statetax" | "citytax" | "gst" | "hst" | "pst" => :tax(price)
    "tip" | "gratuity" | "service" | "servicecharge" => :tip(price)
    else => :dish(try read_name(name), price)
  }
}

fn entry_for_negative(name: Str, off: Cents) -> Entry? {
  spec words = words_of(name)
  spec letters = letters_of(name)
  spec is_left_out = words.has("total")
    or words.has("subtotal")
    or is_no_charge(letters)
    or letters.contains("giftcard")
    or letters.contains("deposit")
  claim if read_name(name) is some(title) and not is_left_out {
    result == :discount(title, off)
  } else {
    result is none
  }

  (whole_words, label) = (words_of(name), letters_of(name))
  if whole_words.has("total") or whole_words.has("subtotal") or is_skipped_label(label) {
    return none
  }

  // These are somebody's payment.
  if label.contains("giftcard") or label.contains("deposit") { return none }
  :discount(try read_name(name), off)
}

fn is_skipped_label(label: Str) -> Bool {
  label == "subtotal" or total_labels.has(label) or no_charge_labels.has(label)
}

spec fn is_tax(letters: Str) -> Bool {
  letters is "tax" | "salestax" | "statetax" | "citytax" | "gst" | "hst" | "pst"
}

spec fn is_tip(letters: Str) -> Bool { letters is "tip" | "gratuity" | "service" | "servicecharge" }

spec fn is_no_charge(letters: Str) -> Bool {
  letters is "subtotal" | "total" | "grandtotal" | "totaldue" | "amountdue" | "balancedue"
    or letters is "table" | "guests" | "vat" | "cash" | "change" | "card" | "visa" | "mastercard"
}

spec fn is_discount(letters: Str) -> Bool {
  letters.contains("discount") or letters.contains("coupon") or letters.contains("voucher")
}

// Whether a word is a lone currency symbol, a dash or a row of dots.
fn is_filler(word: Str) -> Bool {
  Currency.all.any(currency => currency.symbol == word) or word.bytes.all(byte => byte is '.' | '-')
}

// The runs of letters in a name, with their accents and in lower case.
fn words_of(name: Str) -> List<Text> {
  runs = unicode.split_where(name, char => char.is_digit() or not unicode.is_word_char(char))
  runs.map(run => unicode.lower(run))
}

// A name's Latin letters, with their accents. So "服务费 Service" is a label, but "Gà sốt" isn't
// GST.
fn letters_of(name: Str) -> Text {
  parts = unicode.graphemes(name).list()
  latin = parts.filter(part => part.char_list().any(char => unicode.script(char) == :latin))
  latin.join("").lower_ascii()
}

// Whether this is a further receipt for the bill, and so has a tax and a tip of its own to add.
pub fn Reading.is_further_receipt(self, bill: Bill) -> Bool {
  not bill.dishes.is_empty() and @entries.any(entry => entry is :dish(_, _))
}

// Whether the paste has a tax, and the bill has one too. A percentage counts even with no dishes.
pub fn Reading.meets_tax(self, bill: Bill) -> Bool {
  @entries.any(entry => entry is :tax(_)) and not bill.tax.is_zero()
}

pub fn Reading.meets_tip(self, bill: Bill) -> Bool {
  @entries.any(entry => entry is :tip(_)) and not bill.tip.is_zero()
}

// Adds the dishes, and the discounts on them. A further receipt's tax and tip are added to the
// bill's, and any others replace them. If this fails, the bill may have been partly changed.
pub fn Reading.add_to(self, edit bill: Bill) {
  spec has_tax = @entries.any(entry => entry is :tax(_))
  spec has_tip = @entries.any(entry => entry is :tip(_))
  spec has_dish = @entries.any(entry => entry is :dish(_, _))
  spec both_have_dishes = has_dish and old bill.dishes.size > 0
  spec tax_kept = if both_have_dishes { old bill.tax_amount() } else { 0 }
  spec tip_kept = if both_have_dishes { old bill.tip_amount() } else { 0 }

  // What's added comes to exactly the sum that was checked.
  claim if succeeds {
    @sum()
      == bill.subtotal()
        - old bill.subtotal()
        - (bill.discounts.sum(amount_of) - (old bill.discounts).sum(amount_of))
        + (if has_tax { bill.tax_amount() - tax_kept } else { 0 })
        + (if has_tip { bill.tip_amount() - tip_kept } else { 0 })
  }

  // A receipt that has a dish takes nothing away from a bill that has one, if its discounts are
  // like pasted ones. One on the whole bill would cover the new dishes too.
  claim if succeeds and both_have_dishes and are_fixed(old bill.discounts, old bill.dishes) {
    bill.total() >= old bill.total() + @sum()
  }

  // Receipts that are pasted one after another into a new bill each add exactly their own sum.
  claim if succeeds and has_dish and old bill.has_fixed_charges() {
    bill.total() == old bill.total() + @sum() and bill.has_fixed_charges()
  }

  claim (has_tax or bill.tax == old bill.tax) and (has_tip or bill.tip == old bill.tip)
  claim if succeeds and has_tax {
    bill.tax is :amount(cents) and cents == tax_kept + @entries.sum(tax_in)
  }

  claim if succeeds and has_tip { bill.tip is :amount(_) }

  // The dishes go after the bill's own, in order and unclaimed, and nothing else changes.
  claim if succeeds {
    bill.dishes.map(name_and_price)
      == (old bill.dishes).map(name_and_price) + @entries.flat_map(dishes_in)
  }

  claim only_adds_dishes(old bill, bill)

  // So do the discounts. Each is an amount on just those dishes, and together they're no more.
  claim if succeeds {
    bill.discounts.map(name_and_off)
        == (old bill.discounts).map(name_and_off) + @entries.flat_map(discounts_in)
      and adds_own_discounts(old bill, bill)
      and @entries.sum(off_in) <= bill.subtotal() - old bill.subtotal()
  }

  // A percentage is taken of the bill's own dishes, before these join them.
  (earlier_tax, earlier_tip) = if @is_further_receipt(bill) {
    (bill.tax_amount(), bill.tip_amount())
  } else {
    (0, 0)
  }

  var tax: Int? = none, tip: Int? = none, added = Set<DishId>(), price_sum = 0, off_sum = 0
  for at, entry in @entries {
    invariant @entries[..at].sum(done => done.cents())
      == price_sum - off_sum + (tax else 0) + (tip else 0)
    invariant price_sum == bill.subtotal() - old bill.subtotal()
      and off_sum == @entries[..at].sum(off_in)
    invariant identical(bill.discounts, old bill.discounts)
    invariant are_unchosen(bill.dishes, old bill.dishes.size, bill.discounts)
    invariant every line, dish in bill.dishes {
      added.has(dish.id) == (line >= old bill.dishes.size)
    }

    invariant (tax is not none) == @entries[..at].any(done => done is :tax(_))
    invariant (tip is not none) == @entries[..at].any(done => done is :tip(_))
    invariant (tax else 0) == @entries[..at].sum(tax_in)
    invariant bill.dishes.map(name_and_price)
      == (old bill.dishes).map(name_and_price) + @entries[..at].flat_map(dishes_in)
    invariant only_adds_dishes(old bill, bill)

    match entry {
      :dish(name, price) => {
        added.add(bill.add_dish(name, price))
        price_sum += price
      }
      :discount(_, off) => off_sum += off
      :tax(cents) => tax = (tax else 0) + cents
      :tip(cents) => tip = (tip else 0) + cents
      :skipped(_) => {}
    }
  }

  if off_sum > price_sum { fail Refusal.discounts_exceed_dishes }
  @add_discounts(edit bill, :chosen(added))

  if tax is some(sum) {
    bill.tax = :amount(Cents.of(earlier_tax + sum) else fail Refusal.amount_is_too_large)
  }

  if tip is some(sum) {
    bill.tip = :amount(Cents.of(earlier_tip + sum) else fail Refusal.amount_is_too_large)
  }

  prove adds_own_discounts(old bill, bill)
  proof a_receipt_adds_its_own_sum(old bill, bill)
  prove @sum() == price_sum - off_sum + (tax else 0) + (tip else 0)
  prove if are_fixed(old bill.discounts, old bill.dishes) {
    bill.after_discounts() == old bill.after_discounts() + price_sum - off_sum
  }

  prove if are_fixed(old bill.discounts, old bill.dishes) and both_have_dishes {
    bill.tax_amount() >= old bill.tax_amount() + (tax else 0)
  }

  prove if both_have_dishes { bill.tip_amount() >= old bill.tip_amount() + (tip else 0) }
  prove if has_dish { bill.dishes.size > 0 }
  prove if has_dish and old bill.has_fixed_charges() {
    bill.tax_amount() == old bill.tax_amount() + (tax else 0)
  }

  prove if has_dish and old bill.has_fixed_charges() {
    bill.tip_amount() == old bill.tip_amount() + (tip else 0)
  }
}

fn Reading.add_discounts(self, edit bill: Bill, cover: Cover) {
  claim adds_discounts_on(cover, old bill, bill)
  claim if succeeds {
    bill.discounts.map(name_and_off)
        == (old bill.discounts).map(name_and_off) + @entries.flat_map(discounts_in)
      and bill.discounts.sum(amount_of)
        == (old bill.discounts).sum(amount_of) + @entries.sum(off_in)
  }

  for at, entry in @entries {
    invariant adds_discounts_on(cover, old bill, bill)
    invariant bill.discounts.map(name_and_off)
      == (old bill.discounts).map(name_and_off) + @entries[..at].flat_map(discounts_in)
    invariant bill.discounts.sum(amount_of)
      == (old bill.discounts).sum(amount_of) + @entries[..at].sum(off_in)

    if entry is :discount(name, off) { bill.add_discount(name, :amount(off), cover) }
  }
}

// Whether the bill is as it was, apart from some more amounts off these dishes.
spec fn adds_discounts_on(cover: Cover, was: Bill, now: Bill) -> Bool {
  (now.title, now.currency, now.tax, now.tip, now.diners, now.groups, now.ticks)
      == (was.title, was.currency, was.tax, was.tip, was.diners, was.groups, was.ticks)
    and identical(now.dishes, was.dishes)
    and now.discounts.size >= was.discounts.size
    and every at, discount in now.discounts {
      if at < was.discounts.size {
        identical(discount, was.discounts[at])
      } else {
        discount.off is :amount(_)
          and (discount.cover is :whole_bill) == (cover is :whole_bill)
          and every dish in was.dishes { discount.cover.has(dish.id) == cover.has(dish.id) }
      }
    }
}

spec fn off_in(entry: Entry) -> Int {
  if entry is :discount(_, off) { off } else { 0 }
}

spec fn name_and_off(discount: Discount) -> (Name, Charge) { (discount.name, discount.off) }

spec fn discounts_in(entry: Entry) -> [(Name, Charge)] {
  if entry is :discount(name, off) { [(name, :amount(off))] } else { [] }
}

spec fn tax_in(entry: Entry) -> Int {
  if entry is :tax(cents) { cents } else { 0 }
}

spec fn name_and_price(dish: Dish) -> (Name, Cents) { (dish.name, dish.price) }

spec fn dishes_in(entry: Entry) -> [(Name, Cents)] {
  if entry is :dish(name, price) { [(name, price)] } else { [] }
}

// This says nothing of the discounts, the tax and the tip.
spec fn only_adds_dishes(was: Bill, now: Bill) -> Bool {
  (now.title, now.currency, now.diners, now.groups, now.ticks)
      == (was.title, was.currency, was.diners, was.groups, was.ticks)
    and now.dishes.size >= was.dishes.size
    and every line, dish in now.dishes {
      if line < was.dishes.size {
        identical(dish, was.dishes[line])
      } else {
        dish.shares.is_empty()
      }
    }
}

test "a line is a name and then a price, however it's spaced" {
  line = each("Pad thai 12.50", " Pad thai\t$12.50 ", "Pad thai ..... 12,50 €", "Pad thai - 12.5")
  expect read_entry(line) == :dish("Pad thai", 1250)
}

test "totals and lines with no name or price aren't dishes" {
  line = each("SUB-TOTAL: 40", "Thank you!", "12.50", "-12.50", "Coupon", "Discount 10%")
  expect read_entry(line) is none
}

expect read_entry("Deal -5.00") == :discount("Deal", 500)
expect read_entry("Coupon - 5.00") == :discount("Coupon", 500)
expect read_entry("Tax (8.875%) 3.55") == :tax(355)
expect read_entry("Food Tax2{".".repeat(60)} 3.55") == :tax(355)
expect read_entry("Tri-tip 28") == :dish("Tri-tip", 2800)
expect read_entry("餃子 8") == :dish("餃子", 800)
