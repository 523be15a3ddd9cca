import test_tabs { css }
import ./examples { lunch }
import ./pages { enter, open_with, repayments }

with test_tabs

test "two people paid, and the third repays them both" {
  tab = open_with(lunch())
  expect tab.texts(css(".payments .share")) == ["$26.00", "$24.70", "$27.30"]
  expect repayments(tab) == ["Ben > Ana $24.70", "Cy > Ana $27.30"]
  enter(tab, "Ana paid", "50")
  expect tab.is_visible("$28.00 of the $78.00 bill is still to pay.")
  enter(tab, "Ben paid", "5")
  tab.click("Ben paid the rest")
  expect tab.value("Ben paid") == "28.00" and tab.is_disabled("Cy paid the rest")
  expect tab.is_visible("The $78.00 bill is paid in full.")
  expect repayments(tab) == ["Cy > Ana $24.00", "Cy > Ben $3.30"]
}

test "until someone pays, everyone owes the restaurant" {
  tab = open_with(lunch())
  enter(tab, "Ana paid", "")
  expect repayments(tab)
    == ["Ana > Restaurant $26.00", "Ben > Restaurant $24.70", "Cy > Restaurant $27.30"]
  enter(tab, "Ana paid", "26")
  enter(tab, "Ben paid", "24.7")
  tab.click("Cy paid the rest")
  expect tab.is_visible("Nobody owes anything.")
}

test "an overpayment comes back as change, unless it's added to the tip" {
  tab = open_with(lunch())
  enter(tab, "Ana paid", "81")
  expect tab.is_visible("That's $3.00 more than the $78.00 bill.")
  expect repayments(tab) == ["Ben > Ana $24.70", "Cy > Ana $27.30", "Restaurant > Ana $3.00"]
  tab.click("Add it to the tip")
  expect pages.totals(tab) == ["$60.00", "$6.00", "$15.00", "$81.00"]
  expect repayments(tab) == ["Ben > Ana $25.65", "Cy > Ana $28.35"]
}

test "an unclaimed dish is still owed to whoever paid for it" {
  tab = open_with(lunch())
  tab.click("Pick up Cake")
  tab.click("Take back")
  expect repayments(tab) == ["Ben > Ana $24.70", "Cy > Ana $11.70", "Unclaimed > Ana $15.60"]
  expect tab.is_visible("$15.60 is unclaimed, with its tax and tip. Hand it out before you settle.")
}

test "a payment that can't be read is turned down" {
  tab = open_with(lunch())
  enter(tab, "Ana paid", "-5")
  expect tab.is_visible("“-5” isn't an amount. Write it like 12.50.")
  expect tab.value("Ana paid") == "78.00"
}

test "in a sorted table, a payment still goes to the diner that it's beside" {
  tab = open_with(lunch())
  tab.click(css("th button", text: "Share"))
  expect tab.texts(css(".payments .share")) == ["$24.70", "$26.00", "$27.30"]
  enter(tab, css("tr:has([aria-label='Ben paid']) input"), "24.70")
  expect repayments(tab) == ["Cy > Ana $27.30", "Restaurant > Ana $24.70"]
}

test "the dearest bill is exact, though its products are too large for JavaScript's numbers" {
  set_time_limit(2m)
  var bill = lunch().dine_again()
  for _ in 0..199 {
    caviar = bill.add_dish("Caviar", 999_999_999)
    bill.pass_around(caviar, bill.diners.map(diner => diner.id))
  }

  // The tax is 198,998,009,801.00199 cents, and the tip is 99,499,999,900.5.
  (bill.tax, bill.tip) = (:percent(99_999), :percent(50_000))
  tab = open_with(bill)
  expect pages.totals(tab)[1..] == ["$1,989,980,098.01", "$994,999,999.01", "$4,974,980,095.03"]
  expect pages.shares(tab) == ["$1,658,326,698.35", "$1,658,326,698.34", "$1,658,326,698.34"]
  tab.click("Ana paid the rest")
  expect tab.is_visible("An amount can be at most $9,999,999.99.") and tab.value("Ana paid") == ""
}

test "a Paid field has room for its focus ring inside the table, which clips what sticks out" {
  tab = open_with(lunch())
  for width in [340, 700, 1280] {
    tab.resize(width, 760)
    (field, frame) = (tab.bounding_box("Ana paid"), tab.bounding_box(css(".payments table")))
    expect field.x + field.width + 3.0 <= frame.x + frame.width
  }
}
