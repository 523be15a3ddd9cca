import ./pasted_text { read_entry }

test "totals and lines with no name or price aren't dishes" {
  line = each("SUB-TOTAL: 40", "Thank you!", "12.50", "-12.50", "Coupon", "Discount 10%")
  expect read_entry(line) is none
}

expect read_entry("Deal -5.00") == :discount("Deal", 500)
expect read_entry("Coupon - 5.00") == :discount("Coupon", 500)
expect read_entry("Tax (8.875%) 3.55") == :tax(355)
expect read_entry("Food Tax2{".".repeat(60)} 3.55") == :tax(355)
expect read_entry("Tri-tip 28") == :dish("Tri-tip", 2800)
expect read_entry("餃子 8") == :dish("餃子", 800)

test "each name that README.md lists is read as it says" {
  for name in ["GST", "hst", "P.S.T.", "SalesTax"] { expect read_entry("{name} 1") == :tax(100) }
  for name in ["Tip", "Service", "Service charge"] { expect read_entry("{name} 1") == :tip(100) }
  for name in ["Table", "Guests", "VAT", "Cash", "Change", "Card", "Visa", "Mastercard"] {
    expect read_entry("{name} 1") is none and read_entry("{name} -1") is none
  }

  for name in ["Discounts", "Lunch coupon", "Gift voucher", "Pre-tax discount", "PRE TAX COUPON"] {
    expect read_entry("{name} 1") == :discount(name, 100)
  }

  for name in ["Pre-tax", "Tax after discount", "Tax on pre-tax discount"] {
    expect read_entry("{name} 1") == :tax(100)
  }

  for name in ["Tax", "Tip", "Auto gratuity", "Tax after discount", "Visa promo"] {
    expect read_entry("{name} -1") == :discount(name, 100)
  }

  for name in [
    "Total savings", "Subtotal", "Amount due", "GIFT CARD 1234", "Giftcard", "Less deposit",
  ] {
    expect read_entry("{name} -1") is none
  }

  expect read_entry("Bottle deposit 1") == :dish("Bottle deposit", 100)
  expect read_entry("{"x".repeat(61)} -1") is none

  expect read_entry("{"x".repeat(60)} 1") == :dish("x".repeat(60), 100)
  expect read_entry("{"x".repeat(61)} 1") is none
}

table Word | text: Str {
  tax      | "TAX"
  gratuity | "Gratuity"
  total    | "total"
  subtotal | "SubTotal"
  discount | "Discount"
  taxi     | "Taxi"
  pretax   | "Pretax"
  accented | "taxé"
  totally  | "Totally"
  tip      | "tip"
  rate     | "18%"
}

table Gap   | text: Str {
  space     | " "
  dash      | "-"
  bracket   | " ("
  slash     | "/"
  long_dash | "—"
}

// With at most five words, a name is short enough for a dish.
type Words = List<(Gap, Word)> where it.size <= 5

test "a name counts by its whole words, wherever they stand in it" (words: Words, cents: Cents) {
  name = "Bar{words.map(((gap, word)) => "{gap.text}{word.text}").join("")}"
  used = words.map(((_, word)) => word)
  entry = read_entry("{name} {money.write_cents(cents)}")
  if used.has(:total) or used.has(:subtotal) {
    expect entry is none
  } else if used.has(:tax) {
    expect entry == :tax(cents)
  } else if used.has(:gratuity) {
    expect entry == :tip(cents)
  } else if used.has(:discount) {
    expect entry == :discount(name, cents)
  } else {
    expect entry == :dish(name, cents)
  }
}

const short_labels: List<Text> = [
  "GST", "Tip", "Service", "SalesTax", "VAT", "Cash", "Table", "Amount due",
]

test "a label with an accent or an accented letter anywhere in it is a dish" (place: u8) {
  label = short_labels[each(0..short_labels.size)]
  letter = each("é", "ố", "Ø", "ß", "ł", "\u{301}")

  // An accent goes on the letter before it.
  at = label[..1 + Int(place) % label.size].trim_end().size
  name = "{label[..at]}{letter}{label[at..]}"
  expect read_entry("{name} 1") == :dish(name, 100)
}

test "a label still counts beside its translation in another script, or a picture" {
  beside = each("服务费", "サービス料", "ค่าบริการ", "Чаевые", "Чаи\u{306}", "❤️")
  expect read_entry("{beside} Service 1") == :tip(100)
  expect read_entry("GST {beside} 1") == :tax(100)
}
