import codec
import json
import test_tabs { BrowserTab, css, open_tab }
import ./examples { lunch }
import ./pages { copy_from_menu, copy_link, enter, open_with, shares }

with test_tabs

fn lunch_link() -> Text { copy_link(open_with(lunch())) }

test "the repayments and a slip are copied as text" {
  tab = open_with(lunch())
  enter(tab, "Ana paid", "68")
  enter(tab, "Cy paid", "10")
  expect copy_from_menu(tab, "Copy who pays whom")
    == "Dinner: $78.00\nBen → Ana: $24.70\nCy → Ana: $17.30"
  tab.click("Copy Cy's slip")
  expect tab.copied() == """
    Dinner: Cy's slip
    Wine (1/2): $9.00
    Cake: $12.00
    Tax: $2.10
    Tip: $4.20
    Your share: $27.30
    Already paid: $10.00
    Pay Ana: $17.30
    """
}

test "the copied text follows a treat, and a bill that's only partly paid" {
  var bill = lunch()
  bill.title = "Lunch"
  bill.set_treat(bill.diners[2].id, true)
  bill.set_paid(bill.diners[0].id, 3965)
  tab = open_with(bill)
  expect copy_from_menu(tab, "Copy who pays whom") == "Lunch: $78.00\nBen → Restaurant: $38.35"
  tab.click("Copy Ben's slip")
  ending = "Treating Cy: $13.65\nYour share: $38.35\nPay the restaurant: $38.35"
  expect tab.copied()?.ends_with(ending) == true
}

test "the copied text is in the bill's currency, and says when all is settled" {
  var bill = lunch()
  bill.currency = :euro
  for seat, share in [2600, 2470, 2730] { bill.set_paid(bill.diners[seat].id, share) }
  tab = open_with(bill)
  expect copy_from_menu(tab, "Copy who pays whom") == "Dinner: €78.00\nNobody owes anything."
  tab.click("Copy Ben's slip")
  expect tab.copied()?.ends_with("Your share: €24.70\nAlready paid: €24.70") == true
}

test "a copied slip gets no direction marks, even if it names someone from right to left" {
  var bill = examples.plain_dinner()
  bill.rename_diner(bill.diners[0].id, "רות")
  tab = open_with(bill)
  tab.click("Copy Ben's slip")
  expect tab.copied() == "Dinner: Ben's slip\nWine: $40.00\nYour share: $40.00\nPay רות: $40.00"
}

test "a friend opens the link, and a reload keeps their changes" {
  friend = open_tab(lunch_link(), browser: "friend")
  expect shares(friend) == ["$26.00", "$24.70", "$27.30"]
  enter(friend, "Tip percentage", "10")
  friend.reload()
  expect shares(friend) == ["$24.00", "$22.80", "$25.20"] and friend.count(css("dialog")) == 0
}

test "a link asks before it takes the place of someone's own bill" {
  link = lunch_link()
  friend = open_tab("/", browser: "friend")
  enter(friend, "Restaurant", "Mine")
  friend.visit(link)
  friend.click("Cancel")
  expect friend.value("Restaurant") == "Mine"
  friend.visit(link)
  friend.click("Open it")
  expect shares(friend) == ["$26.00", "$24.70", "$27.30"]
}

test "a link that was cut short changes nothing" {
  friend = open_tab(lunch_link().first_bytes(120), browser: "friend")
  expect friend.is_visible("That link is damaged. Ask for it to be sent again.")
  expect pages.totals(friend)[3] == "$373.74"
}

test "a link can't seat two of one name, or hold shares for whoever is seated next" {
  var bill = lunch()
  bill.rename_diner(bill.diners[2].id, "Zoë")
  (was, now) = each(
    ("Ben", "Ana"),
    ("Ben", "ANA"),
    ("Ben", " Ana "),
    ("Ben", "Zoe\u{308}"),
    ("[[3,1]]", "[[7,1]]"),
  )

  friend = open_tab("/#bill={codec.base64_url(json.encode(bill).replace(was, now))}")
  expect friend.is_visible("That link is damaged. Ask for it to be sent again.")
  expect pages.totals(friend)[3] == "$373.74"
}

test "a printout has just the slips" {
  tab = open_with(lunch())
  expect tab.is_visible(css(".receipt")) and tab.is_visible(css(".payments"))

  // A sheet of paper is as narrow as a tablet.
  tab.resize(720, 1000)
  tab.set_printing(true)
  expect not tab.is_visible(css(".receipt")) and not tab.is_visible(css(".payments"))
  expect tab.texts(css(".slip h3")) == ["Ana", "Ben", "Cy"]
}

test "a ticked repayment is told as done, whether it's shown, copied or printed" {
  var bill = examples.plain_dinner()
  bill.tick(bill.diners[1].id, bill.diners[0].id, 4000)
  tab = open_with(bill)
  expect copy_from_menu(tab, "Copy who pays whom")
    == "Dinner: $120.00\nBen → Ana: $40.00 (paid)\nCy → Ana: $20.00"
  tab.click("Copy Ben's slip")
  expect tab.copied() == "Dinner: Ben's slip\nWine: $40.00\nYour share: $40.00\nPaid Ana: $40.00"
  tab.click("Copy Ana's slip")
  expect tab.copied()?.ends_with("\nGot from Ben: $40.00\nGet from Cy: $20.00") == true
  for is_printing in [false, true] {
    tab.set_printing(is_printing)
    expect tab.texts(css(".slip footer p > :first-child"))
      == ["Got from Ben", "Get from Cy", "Paid Ana", "Pay Ana"]
  }
}

test "the copied list keeps its lines once they're all ticked" {
  var bill = examples.plain_dinner()
  bill.tick(bill.diners[2].id, bill.diners[0].id, 2000)
  bill.tick(bill.diners[1].id, bill.diners[0].id, 4000)
  expect copy_from_menu(open_with(bill), "Copy who pays whom")
    == "Dinner: $120.00\nBen → Ana: $40.00 (paid)\nCy → Ana: $20.00 (paid)"
}
