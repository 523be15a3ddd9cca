import test_tabs { css }
import ./examples { lunch, on_lines, steak_dinner }
import ./pages { open_with, slip }

with test_tabs

test "each slip lists what its diner had, and whom to repay" {
  tab = open_with(lunch())
  expect slip(tab, "Ana")
    == "Pizza 2/3 $20.00 Tax $2.00 Tip $4.00 Your share $26.00 "
      + "Already paid $78.00 Get from Ben $24.70 Get from Cy $27.30"
  expect slip(tab, "Cy")
    == "Wine 1/2 $9.00 Cake $12.00 Tax $2.10 Tip $4.20 Your share $27.30 Pay Ana $27.30"
  expect tab.texts(css(".tally")) == ["$78.00 on slips = the $78.00 bill"]
  expect tab.count(css(".slip")) == 3
  expect tab.texts(css(".slip .pay > :first-child")) == ["Pay Ana", "Pay Ana"]
}

test "unclaimed dishes get a slip, which makes up the rest of the bill" {
  var bill = lunch()
  bill.unclaim(bill.dishes[1].id)
  tab = open_with(bill)
  expect slip(tab, "Unclaimed") == "Wine $18.00 Tax $1.80 Tip $3.60 Nobody's yet $23.40"
  expect slip(tab, "Ana").ends_with("Get from whoever claims the rest $23.40")
  expect tab.texts(css(".tally")) == ["$54.60 on slips + $23.40 unclaimed = the $78.00 bill"]
}

test "a treat shows on the guest's slip and on the hosts'" {
  var bill = lunch()
  bill.set_treat(bill.diners[2].id, true)
  tab = open_with(bill)
  expect slip(tab, "Ben")
    == "Pizza 1/3 $10.00 Wine 1/2 $9.00 Tax $1.90 Tip $3.80 "
      + "Treating Cy $13.65 Your share $38.35 Pay Ana $38.35"
  expect slip(tab, "Cy")
    == "Wine 1/2 $9.00 Cake $12.00 Tax $2.10 Tip $4.20 "
      + "Treated by friends −$27.30 Your share $0.00 Nothing to pay"
}

test "a slip has a line for each discount that saved it something, whether shown or copied" {
  var bill = steak_dinner()
  bill.add_discount("Coupon", :amount(2000), :whole_bill)
  bill.add_discount("Happy hour", :percent(50_000), on_lines(bill, [1]))
  tab = open_with(bill)
  expect slip(tab, "Ana")
    .starts_with("Steak $60.00 Coupon −$15.00 Tax $4.50 Tip $12.00 Your share $61.50")
  tab.click("Copy Ben's slip")
  expect tab.copied() == """
    Dinner: Ben's slip
    Wine: $40.00
    Happy hour: −$20.00
    Coupon: −$5.00
    Tax: $1.50
    Tip: $8.00
    Your share: $24.50
    Pay the restaurant: $24.50
    """
  tab.set_printing(true)
  expect tab.is_visible(css(".slip .is-discount span", text: "Happy hour"))
}

test "an unclaimed dish shows its saving, even if that leaves nothing to pay" {
  var bill = steak_dinner()
  bill.add_dish("Cake", 1000)
  bill.add_discount("On the house", :percent(100_000), on_lines(bill, [2]))
  bill.tip = :percent(0)
  tab = open_with(bill)
  expect slip(tab, "Unclaimed") == "Cake $10.00 On the house −$10.00 Nobody's yet $0.00"
  expect tab.texts(css(".tally")) == ["$110.00 on slips = the $110.00 bill"]
}
