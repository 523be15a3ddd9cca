// Works out discounts, tax and tip slowly, from README.md's rules, and compares that with
// `reckon`. It shares no arithmetic with the page, and takes only the dishes' parts at full price
// from it.
import random
import ./bill { Bill, Charge }
import ./discounts { Discount }
import ./examples { DinerSketch, DiscountSketch, DishSketch, Sketch }
import ./reckoning { reckon }

// The odd cents go to those who were rounded down most, then have had least, and then are first.
fn spread(amount: Int, weights: [Int], so_far: [Int]) -> List<Int> {
  whole = max(weights.sum(), 1)
  var parts = weights.map(weight => Int(i128(amount) * weight / whole))
  queue = List.filled_by(weights.size, at => {
    (-Int(i128(amount) * weights[at] % whole), so_far[at], Int(at))
  })

  for (_, _, at) in queue.sorted().first_items(amount - parts.sum()) { parts[at] += 1 }

  parts
}

fn comes_to(charge: Charge, base: Int) -> Int {
  match charge {
    :percent(rate) => base * rate / 100_000 + if base * rate % 100_000 >= 50_000 { 1 } else { 0 }
    :amount(cents) => cents
  }
}

fn lines_of(discount: Discount, bill: Bill) -> List<Int> {
  List.filled_by(bill.dishes.size, line => Int(line)).filter(line => match discount.cover {
    :whole_bill => true
    :chosen(ids) => ids.has(bill.dishes[line].id)
  })
}

// The last seat is for what's unclaimed.
fn compare_with_model(bill: Bill) {
  reckoning = reckon(bill)
  portions = reckoning.portions + [reckoning.unclaimed]
  var left = portions.map(portion => portion.dishes)
  var dish_saved = List.filled(bill.dishes.size, 0), seat_saved = List.filled(portions.size, 0)
  var turn = 0
  for count in 0..=bill.dishes.size {
    for discount in bill.discounts {
      lines = lines_of(discount, bill)
      if lines.size != count { continue }
      rests = lines.map(line => left.sum(row => row[line]))
      taken = min(comes_to(discount.off, rests.sum()), rests.sum())
      for at, saving in spread(taken, rests, lines.map(line => dish_saved[line])) {
        line = lines[at]
        dish_saved[line] += saving
        for seat, part in spread(saving, left.map(row => row[line]), seat_saved) {
          expect portions[seat].savings[turn][line] == part
          left[seat][line] -= part
          seat_saved[seat] += part
        }
      }

      expect bill.discounts_in_order()[turn] == discount
      expect portions.sum(portion => portion.savings[turn].sum()) == taken
      turn += 1
    }
  }

  (full, rest) = (portions.map(portion => portion.dishes.sum()), left.map(row => row.sum()))
  (tax, tip) = (comes_to(bill.tax, rest.sum()), comes_to(bill.tip, full.sum()))
  expect bill.total() == rest.sum() + tax + tip
  expect reckoning.bears.sum(row => row.sum()) + reckoning.unclaimed.total() == bill.total()
  if full.sum() == 0 { return }
  taxes = spread(tax, if rest.sum() > 0 { rest } else { full }, List.filled(portions.size, 0))
  expect portions.map(portion => portion.tax) == taxes
  expect portions.map(portion => portion.tip) == spread(tip, full, taxes)
}

test "any bill's savings, tax and tip are what the slow model gives" (
  sketch: Sketch,
  removed: List<u8>,
) {
  var bill = sketch.bill()
  for n in removed.first_items(2) {
    if bill.dishes.get(n) is some(dish) { bill.remove_dish(dish.id) }
  }

  compare_with_model(bill)
}

// A few cents, shared by a few people, make many ties.
test "so are those of small bills, where the odd cents matter" (seed: u64) {
  var dice = random.new(seed)
  for _ in 0..20 {
    diners = List.filled(dice.below(4), DinerSketch { paid: 0, is_guest: false, excused: [] })
    dishes = List.filled_by(dice.below(5), _ => DishSketch {
      price: 6 * dice.below(4),
      served_to: some_places(edit dice),
    })

    discounts = List.filled_by(dice.below(5), _ => DiscountSketch {
      off: small_charge(edit dice),
      chosen: some_places(edit dice),
    })

    (tax, tip) = (small_charge(edit dice), small_charge(edit dice))
    compare_with_model(Sketch { diners, dishes, discounts, tax, tip }.bill())
  }
}

fn some_places(edit dice: random.Rng) -> List<u8> {
  List.filled_by(dice.below(4), _ => u8(dice.below(12)))
}

fn small_charge(edit dice: random.Rng) -> Charge {
  if dice.below(3) == 0 { :percent(25_000 * dice.below(5)) } else { :amount(dice.below(9)) }
}
