import ./repayments { party }

test "the tax and the tip are both figured on the dishes alone" {
  var bill = Bill()
  bill.add_dish("Soup", 1250)
  bill.add_dish("Steak", 3000)
  bill.tax = :percent(8875)
  bill.tip = :percent(20_000)
  expect (bill.subtotal(), bill.tax_amount(), bill.tip_amount()) == (4250, 377, 850)
  bill.tip = :amount(500)
  expect bill.total() == 5127
}

test "two diners can't have the same name, however it's capitalized" {
  var bill = Bill()
  zoe = bill.add_diner("Zoë")
  ben = bill.add_diner("Ben")
  expect bill.add_diner("ZOË") fails :name_is_taken("Zoë")
  expect bill.rename_diner(ben, "zoë") fails :name_is_taken("Zoë")
  bill.rename_diner(zoe, "ZOË")
  expect bill.diners.map(diner => diner.name) == ["ZOË", "Ben"]
}

test "passing a dish around leaves alone the shares that people have" {
  var bill = Bill()
  (ana, ben) = (bill.add_diner("Ana"), bill.add_diner("Ben"))
  pie = bill.add_dish("Pie", 900)
  bill.serve(pie, ana, count: 2)
  for _ in 0..2 { bill.pass_around(pie, [ana, ben]) }
  expect (bill.dishes[0].shares_of(ana), bill.dishes[0].shares_of(ben)) == (2, 1)
}

test "shares are moved whole, or not at all" {
  var bill = Bill()
  (ana, ben) = (bill.add_diner("Ana"), bill.add_diner("Ben"))
  pie = bill.add_dish("Pie", 900)
  bill.serve(pie, ana, count: 60)
  bill.serve(pie, ben, count: 40)
  expect bill.move_shares(pie, ana, ben) fails :too_many_shares
  expect (bill.dishes[0].shares_of(ana), bill.dishes[0].shares_of(ben)) == (60, 40)
  bill.serve(pie, ben, count: -1)
  bill.move_shares(pie, ana, ben)
  expect (bill.dishes[0].shares_of(ana), bill.dishes[0].shares_of(ben)) == (0, 99)
}

test "a diner who leaves takes their shares, and can't be served again" {
  var bill = Bill()
  ana = bill.add_diner("Ana")
  pie = bill.add_dish("Pie", 900)
  bill.serve(pie, ana)
  bill.remove_diner(ana)
  bill.serve(pie, ana)
  expect bill.dishes[0].shares.is_empty()
}

test "the table and the receipt each have a limit" {
  var bill = Bill()
  for n in 0..30 { bill.add_diner("Diner {n}") }
  for n in 0..200 { bill.add_dish("Dish {n}", 100) }
  expect bill.add_diner("One more") fails :table_is_full
  expect bill.add_dish("One more", 100) fails :receipt_is_full
}

test "a saved bill reads back, unless two diners have one id" {
  var bill = Bill()
  bill.add_diner("Ana")
  ben = bill.add_diner("Ben")
  pie = bill.add_dish("Pie", 900)
  bill.serve(pie, ben)
  saved = json.encode(bill)
  expect json.try_decode<Bill>(saved) == bill
  expect json.try_decode<Bill>(saved.replace(`"id":2`, `"id":1`)) is none
}

test "a bill that was saved before names and shares were checked still reads" {
  saved = `{"title":"Lunch","currency":"euro","tax":{"percent":8875},"tip":{"amount":500},`
    + `"diners":[{"id":1,"name":"Ana","paid":1480,"is_guest":false,"excused":[]},`
    + `{"id":2,"name":"Ben","paid":0,"is_guest":true,"excused":[1]}],`
    + `"dishes":[{"id":3,"name":"Pie","price":900,"shares":[[1,2],[2,1]]}],`
    + `"groups":[{"id":4,"name":"Both","members":[1,2]}],"next_id":5}`
  expect json.encode(json.decode<Bill>(saved))
    == saved.replace(`"next_id"`, `"discounts":[],"ticks":[],"next_id"`)
  expect json.try_decode<Bill>(saved.replace("Ben", "ANA")) is none
  expect json.try_decode<Bill>(saved.replace("[2,1]", "[5,1]")) is none
}

table Unseen  | text: Str {
  zero_width  | "\u{200b}"
  joiner      | "\u{200d}"
  soft_hyphen | "\u{ad}"
  direction   | "\u{200e}"
  isolate     | "\u{2068}"
  selector    | "\u{fe0f}"
}

table Space | text: Str {
  plain     | " "
  no_break  | "\u{a0}"
  tab       | "\t"
  newline   | "\n"
}

// These keep a name within its 60 characters.
type Spaces = List<Space> where it.size <= 5
type Marks = List<(u8, Unseen)> where it.size <= 20

fn disguise(name: Str, extra: Spaces, marks: Marks) -> Name {
  gap = extra.map(space => Text(space.text)).join("")
  spelled = "{gap}{name.replace(" ", " {gap}")}{gap}"
  var parts = spelled.char_list().map(char => "{char}")
  for (place, mark) in marks { parts.insert(Int(place) % (parts.size + 1), mark.text) }
  Name(parts.join(""))
}

test "a name that's drawn like another is refused, whichever way it comes in" (
  extra: Spaces,
  marks: Marks,
  is_composed: Bool,
) {
  twin = disguise(if is_composed { "Zoë Jo" } else { "Zoe\u{308} Jo" }, extra, marks)
  var bill = Bill()
  bill.add_diner("Zoë Jo")
  ben = bill.add_diner("Ben")
  expect read_bill(json.encode(bill).replace(`"Ben"`, json.encode(twin))) is none
  expect bill.add_diner(twin) fails :name_is_taken("Zoë Jo")
  expect bill.rename_diner(ben, twin) fails :name_is_taken("Zoë Jo")
}

test "names that differ by an accent, a space or an alphabet can sit together" {
  var bill = Bill()
  for name in ["Zoë Jo", "Zoe Jo", "ZoëJo", "Z\u{43e}e Jo"] { bill.add_diner(name) }
  expect read_bill(json.encode(bill)) == bill
}

test "nobody is given a name that's drawn like that of any party to the repayments" (
  extra: Spaces,
  marks: Marks,
  is_shouted: Bool,
) {
  var bill = Bill()
  ben = bill.add_diner("Ben")
  bill.add_diner("Ana")
  before = copy bill

  // These are all of the parties but Ben.
  label = party(bill, each(1..=bill.diners.size + 1)).label()
  twin = disguise(if is_shouted { label.upper_ascii() } else { label }, extra, marks)
  expect bill.add_diner(twin) fails _
  expect bill.rename_diner(ben, twin) fails _
  expect bill == before
}

// Ben has handed Ana $5 twice, and Cy has handed Ben $7.
fn with_ticks() -> Bill {
  var bill = Bill()
  (ana, ben, cy) = (bill.add_diner("Ana"), bill.add_diner("Ben"), bill.add_diner("Cy"))
  bill.tick(ben, ana, 500)
  bill.tick(cy, ben, 700)
  bill.tick(ben, ana, 500)
  bill
}

fn amounts_ticked(bill: Bill) -> List<Int> { bill.ticks.map(tick => Int(tick.amount)) }

test "unticking takes back one tick, of just that amount and direction" {
  var bill = with_ticks()
  (ana, ben) = (bill.diners[0].id, bill.diners[1].id)
  bill.untick(ana, ben, 500)
  bill.untick(ben, ana, 700)
  expect bill == with_ticks()
  bill.untick(ben, ana, 500)
  expect amounts_ticked(bill) == [500, 700]
}

test "a diner can leave only once no tick names them, and then gets no more" {
  (seat, left) = each((0, 1), (1, 0), (2, 2))
  var bill = with_ticks()
  (gone, name) = (bill.diners[seat].id, copy bill.diners[seat].name)
  for tick in with_ticks().ticks.filter(it => it.from == gone or it.to == gone) {
    before = copy bill
    expect bill.remove_diner(gone) fails :named_by_tick(name)
    expect bill == before
    bill.untick(tick.from, tick.to, tick.amount)
  }

  bill.remove_diner(gone)
  bill.tick(gone, bill.diners[0].id, 100)
  bill.tick(bill.diners[0].id, gone, 100)
  expect bill.ticks.size == left
}

expect with_ticks().dine_again().ticks == [] and with_ticks().start_afresh().ticks == []

test "a tick is refused past the limit on an amount, or on ticks" {
  var bill = with_ticks()
  (ana, ben) = (bill.diners[0].id, bill.diners[1].id)
  expect bill.tick(ana, ben, 1_000_000_000) fails :amount_is_too_large
  for _ in 3..1000 { bill.tick(ana, ben, 999_999_999) }
  expect bill.tick(ana, ben, 1) fails :too_many_ticks
}

test "ticks read back, unless one names a stranger, one diner twice or no money" {
  (saved, tick) = (json.encode(with_ticks()), `"from":3,"to":2,"amount":700`)
  expect read_bill(saved) == with_ticks()
  for edited in [
    `"from":4,"to":2,"amount":700`,
    `"from":3,"to":4,"amount":700`,
    `"from":2,"to":2,"amount":700`,
    `"from":3,"to":2,"amount":0`,
  ] {
    expect read_bill(saved.replace(tick, edited)) is none
  }
}
