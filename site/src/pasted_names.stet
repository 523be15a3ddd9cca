// Decides what the name on a line of a pasted receipt means, once its amount has been found.
import unicode
import ./bill { Name, read_name }
import ./money { Cents }
import ./pasted_amounts { currency_words }

const total_labels: List<Text> = ["total", "grandtotal", "totaldue", "amountdue", "balancedue"]

const no_charge_labels: List<Text> = [
  "table", "guests", "vat", "cash", "change", "card", "visa", "mastercard",
]

pub type Entry =
  | dish(name: Name, price: Cents)
  | discount(name: Name, off: Cents)
  | tax(Cents)
  | tip(Cents)
  | skipped(line: Text)

// What an entry adds to the receipt's sum.
pub fn Entry.cents(self) -> Int {
  match self {
    :dish(_, cents) | :tax(cents) | :tip(cents) => cents
    :discount(_, cents) => -cents
    :skipped(_) => 0
  }
}

pub fn says_total(line: Str) -> Bool { words_of(line).has("total") }

// Whether the words before and after an amount name it as a total.
pub fn names_total(before: Str, after: Str) -> Bool {
  total_labels.has(label_in(before)) and label_in(after).is_empty()
}

// The words of a text run together, apart from any that name a currency.
fn label_in(text: Str) -> Text {
  words_of(text).filter(word => not currency_words.has(word)).join("")
}

pub fn entry_for(name: Str, price: Cents) -> Entry? {
  spec words = words_of(name)
  spec letters = letters_of(name)
  spec is_sum = words.has("total") or words.has("subtotal")
  spec says_tax = any at in 0..words.size {
    words[at] == "tax" and not (is_discount(letters) and at > 0 and words[at - 1] == "pre")
  }

  claim if is_sum {
    result is none
  } else if says_tax {
    result == :tax(price)
  } else if words.has("gratuity") {
    result == :tip(price)
  } else if is_discount(letters) and read_name(name) is some(title) {
    result == :discount(title, price)
  }

  // A line counts for its whole amount, or else it's left out for one of these reasons.
  claim match result {
    some(:dish(dish, cents)) => cents == price
      and read_name(name) == dish
      and not (is_tax(letters) or is_tip(letters) or is_discount(letters) or is_no_charge(letters))
    some(:discount(_, cents)) => cents == price and is_discount(letters)
    some(:tax(cents)) => cents == price and (says_tax or is_tax(letters))
    some(:tip(cents)) => cents == price and (words.has("gratuity") or is_tip(letters))
    some(:skipped(_)) => false
    none => is_sum or is_no_charge(letters) or read_name(name) is none
  }

  (whole_words, label) = (words_of(name), letters_of(name))
  if whole_words.has("total") or whole_words.has("subtotal") { return none }

  // A discount isn't always printed with a minus. If it's "pre-tax", that doesn't make it a tax.
  says_discount = ["discount", "coupon", "voucher"].any(word => label.contains(word))
  for at, word in whole_words {
    if word == "tax" and not (says_discount and at > 0 and whole_words[at - 1] == "pre") {
      return :tax(price)
    }
  }

  if whole_words.has("gratuity") { return :tip(price) }
  if says_discount { return :discount(try read_name(name), price) }
  if is_skipped_label(label) { return none }

  // The whole label has to match, so that a "Tri-tip" is still a dish.
  match label {
    "tax" | "salestax" | "statetax" | "citytax" | "gst" | "hst" | "pst" => :tax(price)
    "tip" | "gratuity" | "service" | "servicecharge" => :tip(price)
    else => :dish(try read_name(name), price)
  }
}

pub fn entry_for_negative(name: Str, off: Cents) -> Entry? {
  spec words = words_of(name)
  spec letters = letters_of(name)
  spec is_left_out = words.has("total")
    or words.has("subtotal")
    or is_no_charge(letters)
    or letters.contains("giftcard")
    or letters.contains("deposit")
  claim if read_name(name) is some(title) and not is_left_out {
    result == :discount(title, off)
  } else {
    result is none
  }

  (whole_words, label) = (words_of(name), letters_of(name))
  if whole_words.has("total") or whole_words.has("subtotal") or is_skipped_label(label) {
    return none
  }

  // These are somebody's payment.
  if label.contains("giftcard") or label.contains("deposit") { return none }
  :discount(try read_name(name), off)
}

fn is_skipped_label(label: Str) -> Bool {
  label == "subtotal" or total_labels.has(label) or no_charge_labels.has(label)
}

// The runs of letters in a name, with their accents and in lower case.
fn words_of(name: Str) -> List<Text> {
  runs = unicode.split_where(name, char => char.is_digit() or not unicode.is_word_char(char))
  runs.map(run => unicode.lower(run))
}

// A name's Latin letters, with their accents. So "服务费 Service" is a label, but "Gà sốt" isn't
// GST.
fn letters_of(name: Str) -> Text {
  parts = unicode.graphemes(name).list()
  latin = parts.filter(part => part.char_list().any(char => unicode.script(char) == :latin))
  latin.join("").lower_ascii()
}

spec fn is_tax(letters: Str) -> Bool {
  letters is "tax" | "salestax" | "statetax" | "citytax" | "gst" | "hst" | "pst"
}

spec fn is_tip(letters: Str) -> Bool { letters is "tip" | "gratuity" | "service" | "servicecharge" }

spec fn is_no_charge(letters: Str) -> Bool {
  letters is "subtotal" | "total" | "grandtotal" | "totaldue" | "amountdue" | "balancedue"
    or letters is "table" | "guests" | "vat" | "cash" | "change" | "card" | "visa" | "mastercard"
}

spec fn is_discount(letters: Str) -> Bool {
  letters.contains("discount") or letters.contains("coupon") or letters.contains("voucher")
}
