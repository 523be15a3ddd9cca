import json
import test_tabs { BrowserTab, css }
import ./bill { Bill, Charge }
import ./examples { lunch, steak_dinner }
import ./money { Cents }
import ./pages { open_with, press_each, save_elsewhere }

with test_tabs

test "several lines that are pasted as a dish are previewed, and then added in one step" {
  tab = open_with(Bill())
  tab.paste("New dish", "Ramen 14\nBeer 6.50\n\nSubtotal 20.50\nGST 1.00\nPST 1.40\nTip 4")
  expect tab.texts(css(".preview .figure"))
    == ["$14.00", "$6.50", "skipped", "$1.00", "$1.40", "$4.00"]
  tab.click("Add to the receipt")
  expect tab.texts(css(".dish .name")) == ["Ramen", "Beer"] and tab.value("New dish") == ""
  expect pages.totals(tab) == ["$20.50", "$2.40", "$4.00", "$26.90"]
  tab.click("Undo")
  expect pages.totals(tab) == ["$0.00", "$0.00", "$0.00", "$0.00"]
}

test "a list with no tax or tip leaves the bill's own" {
  tab = open_with(lunch())
  tab.click("Paste a whole receipt")
  tab.type(css("textarea"), "Tea")
  expect tab.is_disabled("Add to the receipt")
  tab.type(css("textarea"), "Tea 10")
  tab.click("Add to the receipt")
  expect pages.totals(tab) == ["$70.00", "$7.00", "$14.00", "$91.00"]
  tab.click("Paste a whole receipt")
  expect tab.value(css("textarea")) == ""
}

// Opens the dialog, and types a receipt whose lines are separated by slashes.
fn open_pasted(bill: Bill, receipt: Str) -> BrowserTab {
  tab = open_with(bill)
  tab.click("Paste a whole receipt")
  tab.type(css("textarea"), receipt.replace(" / ", "\n"))
  tab
}

fn verdict(tab: BrowserTab) -> Text { tab.texts(css("dialog .verdict")).join(" ") }
fn notice(tab: BrowserTab) -> Text { tab.texts(css("dialog .notice")).join(" ") }
fn is_warned(tab: BrowserTab) -> Bool { tab.is_visible(css("dialog .verdict.warning")) }

test "the card payment and the suggested tips after the total are skipped" {
  meal = "Nachos 14.00 / Steak 41.00 / Salad 13.00 / Subtotal 68.00 / Tax 6.04 / Total 74.04"
  tab = open_pasted(Bill(), "{meal} / Amex 74.04 / Tip 18% 12.24 / Tip 20% 13.60 / Tip 22% 14.96")
  expect tab.texts(css(".preview .figure")).last_items(4) == List.filled(4, Text("skipped"))
  expect verdict(tab) == "The lines come to $74.04, and match the receipt's total."
  tab.click("Add to the receipt")
  expect tab.texts(css(".dish .name")) == ["Nachos", "Steak", "Salad"]
  expect pages.totals(tab) == ["$68.00", "$6.04", "$0.00", "$74.04"]
}

test "a tip between two totals is charged" {
  tab = open_pasted(Bill(), "Ramen 14.00 / Tax 1.00 / Total 15.00 / Tip 3.00 / GRAND TOTAL: 18.00")
  expect verdict(tab) == "The lines come to $18.00, and match the receipt's total."
  tab.click("Add to the receipt")
  expect pages.totals(tab) == ["$14.00", "$1.00", "$3.00", "$18.00"]
}

test "text with only a subtotal is read to its end" {
  tab = open_pasted(Bill(), "Tea 10 / Subtotal 10 / Cake 5")
  expect verdict(tab) == "The lines come to $15.00." and not is_warned(tab)
  tab.click("Add to the receipt")
  expect tab.texts(css(".dish .name")) == ["Tea", "Cake"]
}

test "taxes and a gratuity with longer names aren't dishes, and their own total adds nothing" {
  taxes = "Food Tax 2.24 / Liquor Tax 1.20 / Total Tax 3.44"
  receipt = "Tri-tip 28.00 / Taxi cocktail 12.00 / {taxes} / Auto Gratuity 18% 7.20 / Total 50.64"
  tab = open_pasted(Bill(), receipt)
  expect verdict(tab) == "The lines come to $50.64, and match the receipt's total."
  tab.click("Add to the receipt")
  expect tab.texts(css(".dish .name")) == ["Tri-tip", "Taxi cocktail"]
  expect pages.totals(tab) == ["$40.00", "$3.44", "$7.20", "$50.64"]
}

test "lines that come to too much get a warning, until the text is mended" {
  tab = open_pasted(Bill(), "Check 45 / Pizza 20.00 / Total 20.00")
  expect verdict(tab) == "The lines come to $65.00, which is $45.00 more than the receipt's $20.00."
  expect is_warned(tab)
  tab.type(css("textarea"), "Pizza 20.00\nTotal 20.00")
  expect verdict(tab) == "The lines come to $20.00, and match the receipt's total."
  expect not is_warned(tab)
}

test "lines that come to too little get a warning, and can be added anyway" {
  tab = open_pasted(Bill(), "Pizza 20.00 / Wine / Total 50.00")
  expect verdict(tab) == "The lines come to $20.00, which is $30.00 less than the receipt's $50.00."
  expect is_warned(tab)
  tab.click("Add to the receipt")
  expect pages.totals(tab) == ["$20.00", "$0.00", "$0.00", "$20.00"]
}

test "what the bill already holds doesn't count against the receipt's total" {
  var bill = Bill()
  bill.add_dish("Steak", 3000)
  bill.tip = :percent(20_000)
  tab = open_pasted(bill, "Tea 10.00 / Total 10.00")
  expect verdict(tab) == "The lines come to $10.00, and match the receipt's total."
  tab.click("Add to the receipt")
  expect pages.totals(tab) == ["$40.00", "$0.00", "$8.00", "$48.00"]
}

test "on a phone, the warning is in sight whenever the button is" {
  set_time_limit(2m)
  (width, height) = each((340, 560), (700, 320))
  tab = open_pasted(Bill(), "{"Tea 10 / ".repeat(40)}Total 1,000")
  tab.resize(width, height)
  tab.scroll_by(css("dialog"), 0.0, -1000.0)
  var was_seen = false
  for _ in 0..16 {
    frame = tab.bounding_box(css("dialog"))
    bottom = frame.y + frame.height
    if tab.bounding_box("Add to the receipt").y < bottom {
      warning = tab.bounding_box(css("dialog .verdict"))
      expect 0.0 <= frame.y <= warning.y and warning.y + warning.height <= bottom <= F64(height)
      was_seen = true
    }

    tab.scroll_by(css("dialog"), 0.0, 30.0)
  }

  expect was_seen and not tab.overflows_horizontally(css("dialog"))
}

test "the longest and dearest receipt is checked, and is refused whole if it doesn't fit" {
  set_time_limit(2m)
  has_room = each(true, false)
  tab = open_with(if has_room { Bill() } else { lunch() })
  tab.paste("New dish", "{"Caviar 9,999,999.99\r\n".repeat(200)}Total 1.00\r\nAmex 1.00")
  excess = "$1,999,999,997.00 more than the receipt's $1.00"
  expect verdict(tab) == "The lines come to $1,999,999,998.00, which is {excess}."
  tab.click("Add to the receipt")
  expect pages.totals(tab)[3] == if has_room { "$1,999,999,998.00" } else { "$78.00" }
}

test "a dish isn't taken for tax because its plain letters spell GST" {
  tab = open_pasted(Bill(), "Gà sốt 12.00 / Phở 14.00 / Total 26.00")
  tab.click("Add to the receipt")
  expect tab.texts(css(".dish .name")) == ["Gà sốt", "Phở"]
  expect pages.totals(tab) == ["$26.00", "$0.00", "$0.00", "$26.00"]
}

test "a total ends the receipt when it names its currency, or has a dot between thousands" {
  total = each("Total 1200.00 USD", "Total EUR 1200,00", "Total 1.200,00 €")
  tab = open_pasted(Bill(), "Menu 700 / Wine 500 / {total} / Amex 1200.00")
  expect verdict(tab) == "The lines come to $1,200.00, and match the receipt's total."
  tab.click("Add to the receipt")
  expect pages.totals(tab)[3] == "$1,200.00"
}

test "a dish with a dot between thousands is skipped, though a total with one is read" {
  tab = open_pasted(Bill(), "Menu 1,200 / Wine 1.200,00 / Total 2.400,00")
  expect tab.texts(css(".preview .figure")) == ["$1,200.00", "skipped", "skipped"]
  expect verdict(tab)
    == "The lines come to $1,200.00, which is $1,200.00 less than the receipt's $2,400.00."
}

test "a reduction isn't charged when its minus comes before the currency" {
  tab = open_pasted(Bill(), "Pizza € 20,00 / Happy hour -€ 5,00")
  expect tab.texts(css(".preview .figure")) == ["$20.00", "−$5.00"]
}

test "a negative balance isn't the last total" {
  tab = open_pasted(Bill(), "Pizza 20.00 / Total 20.00 / Amex 25.00 / Balance due 5.00-")
  expect verdict(tab) == "The lines come to $20.00, and match the receipt's total."
}

fn add_receipt(tab: BrowserTab, receipt: Str) {
  tab.paste("New dish", receipt.replace(" / ", "\n"))
  tab.click("Add to the receipt")
}

test "a second receipt's tax and tip are added to the first one's" {
  tab = open_with(Bill())
  add_receipt(tab, "Steak 100.00 / Tax 9.00 / Gratuity 18.00 / Total 127.00")
  tab.paste("New dish", "Wine 40.00\nTax 4.00\nGratuity 7.20\nTotal 51.20")
  expect verdict(tab) == "The lines come to $51.20, and match the receipt's total."
  expect notice(tab) == "This receipt's tax and tip will be added to the bill's."
  tab.click("Add to the receipt")
  expect pages.totals(tab) == ["$140.00", "$13.00", "$25.20", "$178.20"]
  tab.click("Undo")
  expect pages.totals(tab) == ["$100.00", "$9.00", "$18.00", "$127.00"]
}

fn steak_with(tax: Charge, tip: Charge, price: Cents = 10_000) -> Bill {
  var bill = Bill()
  bill.add_dish("Steak", price)
  (bill.tax, bill.tip) = (tax, tip)
  bill
}

test "a pasted tax is added to what a percentage came to, and the tip stays a percentage" {
  tab = open_with(steak_with(:percent(8875), :percent(20_000)))
  expect pages.totals(tab)[3] == "$128.88"
  add_receipt(tab, "Wine 40.00 / Tax 4.00 / Total 44.00")
  expect tab.value("Tax amount") == "12.88" and tab.value("Tip percentage") == "20"
  expect pages.totals(tab) == ["$140.00", "$12.88", "$28.00", "$180.88"]
}

test "a pasted tax replaces the bill's when either has no dish" {
  var bill = Bill()
  bill.tax = :amount(500)
  tab = open_pasted(bill, "Tea 10.00 / Tax 1.00 / Total 11.00")
  expect notice(tab) == "This receipt's tax will replace the bill's."
  tab.click("Add to the receipt")
  expect pages.totals(tab) == ["$10.00", "$1.00", "$0.00", "$11.00"]
  tab.paste("New dish", "Tax 2.00\nTip 3.00")
  expect notice(tab) == "This receipt's tax will replace the bill's."
  tab.click("Add to the receipt")
  expect pages.totals(tab) == ["$10.00", "$2.00", "$3.00", "$15.00"]
}

test "a paste is refused whole if its tax or tip would take the bill's past the limit" {
  (label, tax, tip) = each(("Tax", 999_999_900, 0), ("Tip", 0, 999_999_900))
  tab = open_pasted(steak_with(:amount(tax), :amount(tip), price: 1000), "Tea 10.00 / {label} 1.00")
  before = tab.stored(:local, "bill")
  tab.click("Add to the receipt")
  expect tab.is_visible("An amount can be at most $9,999,999.99.")
  expect tab.stored(:local, "bill") == before and tab.texts(css(".dish .name")) == ["Steak"]
  tab.type(css("textarea"), "Tea 10.00\n{label} 0.99")
  tab.click("Add to the receipt")
  expect tab.value("{label} amount") == "9999999.99" and pages.totals(tab)[3] == "$10,000,019.99"
}

test "the dialog speaks of just the charges that are both pasted and on the bill" {
  (tax, tip, receipt, said) = each(
    (Charge.amount(500), Charge.amount(500), "Tea 1", ""),
    (Charge.amount(0), Charge.percent(0), "Tea 1 / Tax 1 / Tip 1", ""),
    (Charge.amount(500), Charge.amount(0), "Tea 1 / Tip 1", ""),
    (Charge.amount(500), Charge.amount(500), "Tea 1 / Total 1 / Tip 1", ""),
    (Charge.percent(1), Charge.amount(500), "Tea 1 / Tax 0", "tax will be added to"),
    (Charge.percent(0), Charge.amount(1), "Tea 1 / Tax 1 / Tip 1", "tip will be added to"),
    (Charge.amount(1), Charge.percent(1), "Tax 1 / Tip 1", "tax and tip will replace"),
  )

  tab = open_pasted(steak_with(tax, tip), receipt)
  expect notice(tab) == if said == "" { "" } else { "This receipt's {said} the bill's." }
}

test "the dialog says that it will replace a percentage that has no dishes to come to anything" {
  var bill = Bill()
  bill.tip = :percent(20_000)
  tab = open_pasted(bill, "Tea 10.00 / Tip 1.00")
  expect notice(tab) == "This receipt's tip will replace the bill's."
}

test "a tax that another tab has just entered isn't replaced until the dialog has said so" {
  tab = open_pasted(Bill(), "Tea 10.00 / Tax 1.00")
  var elsewhere = Bill()
  elsewhere.tax = :amount(500)
  save_elsewhere(tab, elsewhere, is_heard: false)
  tab.click("Add to the receipt")
  expect tab.is_visible("Another tab has just changed the bill. Check this, and save it again.")
  expect tab.stored(:local, "bill") == json.encode(elsewhere)
  expect notice(tab) == "This receipt's tax will replace the bill's."
  tab.click("Add to the receipt")
  expect pages.totals(tab) == ["$10.00", "$1.00", "$0.00", "$11.00"]
}

test "a paste is added to what another tab has just saved, if the dialog has nothing new to say" {
  tab = open_pasted(steak_with(:amount(100), :amount(0)), "Tea 10.00 / Tax 1.00")
  save_elsewhere(tab, lunch(), is_heard: false)
  tab.click("Add to the receipt")
  expect pages.totals(tab) == ["$70.00", "$7.00", "$14.00", "$91.00"]
}

fn unread_warning(sum: Str, line: Str) -> Text {
  "The lines come to {sum}. This line wasn't read as the total, so nothing was checked, "
    + "and any lines below it were read too: “{line}”"
}

test "a total that can't be read gets a warning, until the text is mended" {
  tab = open_pasted(Bill(), "Fondue 18.00 / Total CHF 18.00 / Maestro 18.00")
  expect verdict(tab) == unread_warning("$36.00", "Total CHF 18.00") and is_warned(tab)
  tab.type(css("textarea"), "Fondue 18.00\nTotal 18.00\nMaestro 18.00")
  expect verdict(tab) == "The lines come to $18.00, and match the receipt's total."
  expect not is_warned(tab)
}

test "the last line that says total is quoted, and the lines can be added anyway" {
  tab = open_pasted(Bill(), "Total items 2 / Tea 6.00 / Cake 12.00 /   Total (3 items) 18.00")
  expect verdict(tab) == unread_warning("$18.00", "Total (3 items) 18.00") and is_warned(tab)
  tab.click("Add to the receipt")
  expect pages.totals(tab)[3] == "$18.00"
}

test "a word that only begins with total gets no warning" {
  tab = open_pasted(Bill(), "Totally nuts 8.00 / Tea 3.00")
  expect verdict(tab) == "The lines come to $11.00." and not is_warned(tab)
}

test "on a phone, the warning of an unread total stays in sight, however long its line is" {
  set_time_limit(2m)
  (width, height) = each((340, 560), (700, 320))
  rest = each("CHF 400.00", "of all that was served ".repeat(50), "x".repeat(999))
  tab = open_with(lunch())
  tab.paste("New dish", "{"Tea 10\n".repeat(40)}Tax 1\nTip 1\nTotal {rest}")
  tab.resize(width, height)

  // The warning is above the button, so it's nearest to leaving when the dialog is at its end.
  tab.scroll_by(css("dialog"), 0.0, 1000.0)
  frame = tab.bounding_box(css("dialog"))
  warning = tab.bounding_box(css("dialog .verdict.warning"))
  button = tab.bounding_box("Add to the receipt")
  expect 0.0 <= frame.y <= warning.y and warning.y + warning.height <= button.y
  expect button.y + button.height <= frame.y + frame.height <= F64(height)
  expect not tab.overflows_horizontally(css("dialog"))
}

test "lines that end in U+2028 and U+2029 are a receipt, when they're pasted as a dish" {
  tab = open_with(Bill())
  tab.paste("New dish", "Tea 5.00\u{2028}Cake 6.00\u{2029}Total 11.00")
  expect tab.texts(css(".preview .figure")) == ["$5.00", "$6.00", "skipped"]
  expect verdict(tab) == "The lines come to $11.00, and match the receipt's total."
  tab.click("Add to the receipt")
  expect tab.texts(css(".dish .name")) == ["Tea", "Cake"] and pages.totals(tab)[3] == "$11.00"
}

test "U+2028 ends a line that's pasted in the dialog too" {
  tab = open_pasted(Bill(), "")
  tab.paste(css("textarea"), "Tea 5.00\u{2028}Cake 6.00")
  expect tab.texts(css(".preview .figure")) == ["$5.00", "$6.00"]
}

fn coupon_receipt(coupon: Str = "Coupon -20.00", tax: Str = "Tax 8.00") -> Text {
  "Steak 60.00 / Wine 40.00 / {coupon} / Subtotal 80.00 / {tax} / Total 88.00"
}

test "a pasted coupon covers just its own receipt's dishes" {
  tab = open_pasted(Bill(), coupon_receipt())
  expect tab.texts(css(".preview .figure"))[..3] == ["$60.00", "$40.00", "−$20.00"]
  expect verdict(tab) == "The lines come to $88.00, and match the receipt's total."
  tab.click("Add to the receipt")
  add_receipt(tab, "Beer 10.00 / Tax 1.00 / Total 11.00")
  expect pages.totals(tab)[3] == "$99.00"
  expect pages.discounts(tab) == ["Coupon, $20.00 off Steak, Wine, −$20.00"]

  pages.enter(tab, "New diners", "Ana, Ben, Cy")
  for (dish, diner) in [("Steak", "Ana"), ("Wine", "Ben"), ("Beer", "Cy")] {
    press_each(tab, ["Pick up {dish}", "Serve {diner}"])
  }

  expect pages.shares(tab) == ["$52.80", "$35.20", "$11.00"]
  expect pages.slip(tab, "Cy").starts_with("Beer $10.00 Tax $1.00 Your share $11.00")
}

test "a pasted discount covers the dishes below it too, and none that the bill had" {
  tab = open_with(steak_dinner())
  add_receipt(tab, "Tea 4.00 / Promo -5.00 / Pie 6.00")
  expect pages.discounts(tab) == ["Promo, $5.00 off Tea, Pie, −$5.00"]
  expect pages.shares(tab) == ["$78.00", "$52.00"]
}

test "a pasted tax is added to what a percentage came to after the bill's discounts" {
  var bill = steak_dinner()
  bill.add_discount("Half", :percent(50_000), :whole_bill)
  tab = open_with(bill)
  add_receipt(tab, "Tea 10.00 / Promo -2.00 / Tax 1.00")
  expect pages.discounts(tab)
    == ["Promo, $2.00 off Tea, −$2.00", "Half, 50% off the whole bill, −$54.00"]
  expect pages.totals(tab) == ["$110.00", "$6.00", "$22.00", "$82.00"]
}

test "a receipt matches however its coupon is written" {
  receipt = each(
    coupon_receipt(coupon: "Promo 20.00-"),
    coupon_receipt(coupon: "Member ($20.00)"),
    coupon_receipt(coupon: "Coupon 20.00"),
    coupon_receipt(coupon: "Pre-tax discount 20.00"),
    coupon_receipt(tax: "Tax after discount 8.00"),
    "{coupon_receipt()} / Coupon -5.00",
  )

  tab = open_pasted(Bill(), receipt)
  expect verdict(tab) == "The lines come to $88.00, and match the receipt's total."
  tab.click("Add to the receipt")
  expect pages.totals(tab) == ["$100.00", "$8.00", "$0.00", "$88.00"]
}

test "a total of discounts and a payment are skipped, and the dialog warns of the difference" {
  name = each("Total discount", "Visa", "Gift card", "Deposit")
  tab = open_pasted(Bill(), coupon_receipt(coupon: "{name} -20.00"))
  expect tab.texts(css(".preview .figure"))[2] == "skipped" and is_warned(tab)
  expect verdict(tab)
    == "The lines come to $108.00, which is $20.00 more than the receipt's $88.00."
}

test "a voided dish is read as a discount and Taxes as a dish, and the total still matches" {
  receipt = "Burger 20.00 / Void burger -20.00 / Pasta 15.00 / Taxes 1.50 / Total 16.50"
  tab = open_pasted(Bill(), receipt)
  expect verdict(tab) == "The lines come to $16.50, and match the receipt's total."
  tab.click("Add to the receipt")
  expect tab.texts(css(".dish .name")) == ["Burger", "Pasta", "Taxes"]
  expect pages.discounts(tab) == ["Void burger, $20.00 off Burger, Pasta, Taxes, −$20.00"]
  expect pages.totals(tab) == ["$36.50", "$0.00", "$0.00", "$16.50"]
}

test "a paste is refused whole if its discounts are more than its dishes, or too many" {
  too_much = "These discounts come to more than the dishes pasted with them."
  (receipt, message) = each(
    ("Tea 5.00 / Voucher 6.00", too_much),
    ("Tea 5.00 / Voucher 3.00 / Promo -2.01 / Tax 1.00", too_much),
    ("Voucher 1.00", too_much),
    ("Voucher 0.00", "A discount has to cover at least one dish."),
    ("Tea 5.00 / Voucher 1.00 / Promo -1.00", "The receipt only holds 30 discounts."),
  )

  var bill = steak_dinner()
  for n in 0..29 { bill.add_discount("Coupon {n}", :amount(1), :whole_bill) }
  tab = open_pasted(bill, receipt)
  tab.click("Add to the receipt")
  expect tab.is_visible(message) and tab.stored(:local, "bill") == json.encode(bill)
}

test "a voucher may take a whole receipt, and the next bill doesn't keep it" {
  tab = open_pasted(Bill(), "Tea 5.00 / Voucher 5.00 / Total 0.00")
  expect verdict(tab) == "The lines come to $0.00, and match the receipt's total."
  tab.click("Add to the receipt")
  expect pages.totals(tab) == ["$5.00", "$0.00", "$0.00", "$0.00"]
  expect pages.discounts(tab) == ["Voucher, $5.00 off Tea, −$5.00"]
  tab.click("New bill")
  tab.click("Keep these diners")
  expect pages.discounts(tab).is_empty()
}
