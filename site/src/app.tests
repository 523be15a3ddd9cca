// The page as a whole: README.md's example, the layout, random use, and the largest dinner.
import test_tabs { BoundingBox, BrowserTab, css, open_tab, wait }
import ./bill { Bill }
import ./examples
import ./money { Cents }
import ./pages { enter, open_with, repayments, shares, slip }

with test_tabs

test "the example in README.md runs as it's shown" {
  set_time_limit(2m)
  tab = open_tab("/")
  tab.click("New bill")
  tab.click("Start from scratch")
  tab.click("Paste a whole receipt")
  tab.paste(css("textarea"), "Pizza 30.00\nWine 18.00\nCake 12.00\nTax 6.00\nTotal 66.00")
  expect tab.is_visible("The lines come to $66.00, and match the receipt's total.")
  tab.click("Add to the receipt")
  enter(tab, "Tip percentage", "20")
  expect pages.totals(tab)[3] == "$78.00"

  tab.type("New diners", "Ana, Ben, Cy")
  tab.click("Seat them")
  for diner in ["Ana", "Ana", "Ben"] { tab.drag("Pick up Pizza", "Serve {diner}") }
  for diner in ["Ben", "Cy"] { tab.drag("Pick up Wine", "Serve {diner}") }
  tab.drag("Pick up Cake", "Serve Cy")
  expect slip(tab, "Ana").starts_with("Pizza 2/3 $20.00 Tax $2.00 Tip $4.00 Your share $26.00")
  expect slip(tab, "Ben")
    .starts_with("Pizza 1/3 $10.00 Wine 1/2 $9.00 Tax $1.90 Tip $3.80 Your share $24.70")
  expect slip(tab, "Cy")
    .starts_with("Wine 1/2 $9.00 Cake $12.00 Tax $2.10 Tip $4.20 Your share $27.30")

  enter(tab, "Ana paid", "50")
  tab.click("Ben paid the rest")
  expect tab.value("Ben paid") == "28.00"
  expect repayments(tab) == ["Cy > Ana $24.00", "Cy > Ben $3.30"]

  pages.press_each(tab, ["Edit Cy", "It's our treat", "Save"])
  expect shares(tab) == ["$39.65", "$38.35", "$0.00"] and repayments(tab) == ["Ben > Ana $10.35"]
  tab.click("Ben has paid Ana $10.35")
  expect tab.is_visible("Everyone is square")
}

fn open_on_phone(width: Int = 390) -> BrowserTab { pages.open_on_touch_screen(width, 760) }

test "the page fits a small phone, with or without a dish in hand" {
  tab = open_on_phone(width: 340)
  expect not tab.overflows_horizontally(css("html"))
  tab.tap("Pick up Garlic bread")
  expect tab.count(css(".stepper")) == 8 and not tab.overflows_horizontally(css("html"))
}

test "the directions say to rest a finger on a touch screen of any size, and only there" {
  set_time_limit(2m)
  (width, has_touch) = (each(390, 1024), each(true, false))
  tab = if has_touch { open_on_phone(width: width) } else { open_tab("/") }
  tab.resize(width, 760)
  shown = tab.texts(css(".directions, .serving-bar small"))
  expect shown.size == if has_touch or width == 390 { 2 } else { 1 }
  expect shown.all(line => line.lower_ascii().contains("rest a finger") == has_touch)
}

fn add_up(figures: [Text]) -> Int {
  figures.sum(figure => Int(money.read_cents(figure) else panic("a figure isn't an amount")))
}

test "after any clicks and typing, the slips on the page add up to the total on the receipt" {
  set_time_limit(3m)
  tab = open_tab("/")
  for _ in 0..6 {
    tab.run_random_steps(15)
    tab.reload()
    if shares(tab).is_empty() { continue }
    expect add_up(tab.texts(css(".slip .sum .figure"))) == add_up([pages.totals(tab)[3]])
  }
}

test "on a phone, the initial that tells two diners apart is on their place cards" {
  tab = open_on_phone()
  enter(tab, "New diners", "Christopher A, Christopher B")
  expect not tab.overflows_horizontally(css(".seat .name", text: "Christopher B"))
}

test "every place card has its whole name, at any table and on any screen" {
  set_time_limit(3m)
  var bill = Bill()
  for n in 0..each(6, 12) { bill.add_diner("{"W".repeat(5 * n)} {n}!") }
  tab = open_with(bill)
  for width in [340, 900, 1280] {
    tab.resize(width, 760)
    expect not tab.overflows_horizontally(css("html"))
    for diner in bill.diners {
      expect not tab.overflows_horizontally(css("#diner-{Int(diner.id)} .name"))
    }
  }
}

test "on a phone, the platters of a large party don't cover its plates" {
  tab = open_on_phone()
  enter(tab, "New diners", "Ida, Jo, Kai, Lu")
  tab.tap("Pick up Chianti")
  platter = tab.bounding_box("Serve Everyone")
  expect platter.y + platter.height <= tab.bounding_box("Serve Gus").y
}

// Neighbors may touch, and their edges fall on fractions of a pixel.
fn are_apart(one: BoundingBox, other: BoundingBox) -> Bool {
  across = min(one.x + one.width, other.x + other.width) - max(one.x, other.x)
  down = min(one.y + one.height, other.y + other.height) - max(one.y, other.y)
  min(across, down) < 1.0
}

test "no two places to serve a dish overlap, at any table and on any screen" {
  set_time_limit(3m)
  (diners, groups) = each((2, 0), (8, 8), (30, 3))
  var bill = Bill()
  for n in 0..diners { bill.add_diner("Diner {n}") }
  for n in 0..groups { bill.add_group("Group {n}", [bill.diners[0].id]) }
  bill.add_dish("Pie", 900)
  tab = open_with(bill)
  tab.click("Pick up Pie")
  for (width, height) in [(340, 560), (700, 320), (1280, 800)] {
    tab.resize(width, height)
    boxes = tab.bounding_boxes(css(".tabletop .target"))
    expect boxes.size == diners + groups + 1
    for at, one in boxes {
      for other in boxes[..at] { expect are_apart(one, other) }
    }
  }
}

test "on a phone, the − and + hide neither food nor a name, whichever way it's held" {
  set_time_limit(3m)
  (diners, dishes) = each((8, 1), (8, 3), (12, 7))
  var bill = Bill()
  everyone = List.filled_by(diners, n => bill.add_diner("Diner {n}"))
  for n in 0..dishes {
    dish = bill.add_dish("Pie {n}", 9000)
    bill.pass_around(dish, everyone)
  }

  tab = open_with(bill)
  tab.click("Pick up Pie 0")
  for (width, height) in [(340, 560), (390, 760), (700, 320), (930, 430)] {
    tab.resize(width, height)
    wait(1s)
    steppers = tab.bounding_boxes(css(".stepper"))
    expect steppers.size == diners
    for other in tab.bounding_boxes(css(".morsel, .place-card, .runner")) {
      for one in steppers { expect are_apart(one, other) }
    }
  }
}

// Thirty diners share each of 200 dishes equally.
fn largest_dinner(price: Cents) -> Bill {
  var bill = Bill()
  everyone = List.filled_by(30, n => bill.add_diner("Diner {n}"))
  for n in 0..200 {
    dish = bill.add_dish("Dish {n}", price)
    bill.pass_around(dish, everyone)
  }

  bill
}

test "the largest dinner is drawn whole, and can be changed" {
  set_time_limit(3m)
  tab = open_with(largest_dinner(3000))
  enter(tab, "Tip percentage", "10")
  tab.click("Diner 29 paid the rest")
  expect shares(tab) == List.filled(30, Text("$220.00"))
  expect repayments(tab) == List.filled_by(29, n => "Diner {n} > Diner 29 $220.00")
}

test "the largest dinner takes the most discounts, each on every dish" {
  set_time_limit(3m)
  var bill = largest_dinner(999_999_999)
  every_dish = examples.on_lines(bill, List.filled_by(200, line => Int(line)))
  for n in 0..30 {
    bill.add_discount("Deal {n}", :amount(999_999_937), every_dish)
  }

  tab = open_with(bill)
  enter(tab, "Tax percentage", "10")
  expect pages.totals(tab) == ["$1,999,999,998.00", "$170,000,001.69", "$0.00", "$1,870,000,018.59"]
  expect tab.texts(css(".tally")) == ["$1,870,000,018.59 on slips = the $1,870,000,018.59 bill"]
  expect tab.count(css(".slip .is-discount")) == 900
}

test "the largest dinner holds the most ticks, and unticking makes room for another" {
  set_time_limit(3m)
  var bill = largest_dinner(3000)
  everyone = bill.diners.map(diner => diner.id)

  // None of these is on the list, so each has it found anew. They come to $5,005.
  bill.set_paid(everyone[29], 600_000)
  for n in 0..1000 { bill.tick(everyone[n % 29], everyone[29], n + 1) }
  tab = open_with(bill)
  expect tab.count(css(".ticked")) == 1000 and tab.is_visible("$795.00 still to pay")
  last_row = "Diner 0 has paid Diner 29 $27.10"
  tab.press_in(last_row, "space")
  expect tab.is_visible("A bill only holds 1000 ticks.") and not tab.is_checked(last_row)
  tab.press_in("Diner 1 has paid Diner 29 $0.02", "space")
  tab.press_in(last_row, "space")
  expect tab.is_visible("$767.92 still to pay")
}
