import json
import test_tabs { BrowserTab, css, open_tab }
import ./examples { one_dish_each, plain_dinner }
import ./pages { copy_link, enter, open_with, press_each, repayments, save_elsewhere, shares, slip }

with test_tabs

const bens = "Ben has paid Ana $40.00"
const cys = "Cy has paid Ana $20.00"

// The names and the amounts in the rows that are struck through.
fn struck(tab: BrowserTab) -> Text { tab.texts(css(".ticked .name, .ticked .figure")).join(" ") }

fn line_below(tab: BrowserTab) -> Text { tab.texts(css(".repayments + [role=status]")).join("") }

fn open_ticked(boxes: [Text]) -> BrowserTab {
  tab = open_with(plain_dinner())
  for box in boxes { tab.click(box) }
  tab
}

test "a ticked repayment stays in its place, and outlasts a reload and a link" {
  tab = open_ticked([bens])
  friend = open_tab(copy_link(tab), browser: "friend")
  tab.reload()
  for page in [tab, friend] {
    expect repayments(page) == ["Ben > Ana $40.00", "Cy > Ana $20.00"]
    expect page.is_checked(bens) and not page.is_checked(cys) and struck(page) == "Ben Ana $40.00"
    expect line_below(page) == "$20.00 still to pay"
    expect slip(page, "Ben") == "Wine $40.00 Your share $40.00 Paid Ana $40.00"
    expect slip(page, "Ana").ends_with("paid $120.00 Got from Ben $40.00 Get from Cy $20.00")
    expect shares(page) == ["$60.00", "$40.00", "$20.00"] and page.value("Ana paid") == "120.00"
  }
}

test "a repayment is ticked by keyboard, undone and unticked" {
  tab = open_with(plain_dinner())
  at_first = (repayments(tab), slip(tab, "Ana"), slip(tab, "Ben"), slip(tab, "Cy"))
  tab.click(bens)
  tab.press("tab")
  tab.press("space")
  expect line_below(tab) == "Everyone is square" and tab.is_focused(cys)
  expect struck(tab) == "Ben Ana $40.00 Cy Ana $20.00"
    and not tab.is_visible("Nobody owes anything.")
  tab.press("ctrl+z")
  expect tab.is_checked(bens) and not tab.is_checked(cys) and struck(tab) == "Ben Ana $40.00"
  tab.click(bens)
  expect (repayments(tab), slip(tab, "Ana"), slip(tab, "Ben"), slip(tab, "Cy")) == at_first
  expect line_below(tab) == "" and struck(tab) == "" and not tab.is_checked(bens)
}

test "someone who repays two diners has just one of those ticked" {
  tab = open_with(one_dish_each([3000, 2000, 6000, 3500, 2500], [10_000, 7000]))
  rows: List<Text> = ["Cy > Ana $60.00", "Di > Ben $35.00", "Ed > Ana $10.00", "Ed > Ben $15.00"]
  expect repayments(tab) == rows
  tab.click("Ed has paid Ben $15.00")
  expect repayments(tab) == rows and struck(tab) == "Ed Ben $15.00"
  expect line_below(tab) == "$105.00 still to pay"
  expect slip(tab, "Ed").ends_with("Pay Ana $10.00 Paid Ben $15.00")
}

test "a row with the restaurant has no checkbox, and is still to pay" {
  (paid, row, line) = each(
    ("100", "Cy > Restaurant $20.00", "$20.00 still to pay"),
    ("125", "Restaurant > Ana $5.00", "$25.00 still to pay"),
  )

  tab = open_with(plain_dinner())
  enter(tab, "Ana paid", paid)
  expect repayments(tab).last() == row and tab.count(css(".repayments li:last-child input")) == 0
  tab.click(bens)
  expect line_below(tab) == line
}

test "a row with the unclaimed dishes has none either, and handing them out keeps the ticks" {
  var bill = one_dish_each([6000, 4000, 2000], [13_000])
  bill.add_dish("Pie", 1000)
  tab = open_with(bill)
  for box in [bens, cys] { tab.click(box) }
  expect repayments(tab) == ["Ben > Ana $40.00", "Cy > Ana $20.00", "Unclaimed > Ana $10.00"]
  expect tab.count(css(".repayments input")) == 2 and line_below(tab) == "$10.00 still to pay"

  press_each(tab, ["Pick up Pie", "Serve Ben", "Done"])
  expect repayments(tab) == ["Ben > Ana $40.00", "Ben > Ana $10.00", "Cy > Ana $20.00"]
  expect struck(tab) == "Ben Ana $40.00 Cy Ana $20.00" and line_below(tab) == "$10.00 still to pay"
  expect slip(tab, "Ben").ends_with("Your share $50.00 Paid Ana $40.00 Pay Ana $10.00")
  tab.click("Ben has paid Ana $10.00")
  expect repayments(tab) == ["Ben > Ana $40.00", "Ben > Ana $10.00", "Cy > Ana $20.00"]
  expect line_below(tab) == "Everyone is square"
}

test "someone who has paid back and is then treated gets it back, unless it's unticked" {
  tab = open_ticked([bens, cys])
  press_each(tab, ["Edit Cy", "It's our treat", "Save"])
  expect repayments(tab)
    == ["Ana > Cy $10.00", "Ben > Ana $40.00", "Ben > Cy $10.00", "Cy > Ana $20.00"]
  expect struck(tab) == "Ben Ana $40.00 Cy Ana $20.00" and line_below(tab) == "$20.00 still to pay"
  tab.click(cys)
  expect repayments(tab) == ["Ben > Ana $40.00", "Ben > Ana $10.00"]
  expect tab.is_checked(bens) and not tab.is_checked("Ben has paid Ana $10.00")
}

test "the same dinner for the same diners starts with nothing ticked" {
  tab = open_ticked([bens, cys])
  tab.click("New bill")
  tab.click("Keep these diners")
  expect tab.is_visible("Nobody owes anything.")
  tab.paste("New dish", "Steak 60\nWine 40\nPasta 20")
  tab.click("Add to the receipt")
  for (dish, diner) in [("Steak", "Ana"), ("Wine", "Ben"), ("Pasta", "Cy")] {
    press_each(tab, ["Pick up {dish}", "Serve {diner}", "Done"])
  }

  tab.click("Ana paid the rest")
  expect not tab.is_checked(bens) and not tab.is_checked(cys) and line_below(tab) == ""
}

test "a row that another tab has just ticked or changed isn't ticked as it was shown" {
  is_ticked = each(true, false)
  var elsewhere = plain_dinner()
  tab = open_with(elsewhere)
  (ana, ben) = (elsewhere.diners[0].id, elsewhere.diners[1].id)
  if is_ticked { elsewhere.tick(ben, ana, 4000) } else { elsewhere.set_paid(ana, 11_000) }
  save_elsewhere(tab, elsewhere, is_heard: false)
  tab.click(bens)
  expect tab.stored(:local, "bill") == json.encode(elsewhere) and tab.is_checked(bens) == is_ticked
  expect tab.is_visible("Another tab has just changed the bill. Check this, and save it again.")
}

test "a click that saves a typed payment doesn't tick the row that takes the place of its own" {
  tab = open_with(plain_dinner())
  tab.resize(1280, 2000)
  tab.type("Ana paid", "90")
  tab.point_at(bens, 8.0, 8.0)
  tab.pointer_down()
  expect repayments(tab)[0] == "Ben > Ana $30.00"
  tab.pointer_up()
  expect struck(tab) == ""
}
