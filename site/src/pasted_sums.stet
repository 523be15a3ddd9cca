// Proves what a pasted receipt does to a bill's total. That rests on each pasted discount taking
// off its whole amount, in whatever order they come off. Nothing here is run.
import ./bill { Bill, Dish }
import ./discounts { Cover, Discount, comes_off, covered }
import ./pasted_names { Entry }
import ./pasted_text {
  Reading, amount_of, is_added, kept_charges, off_in, price_in, tax_in, tip_in,
}
import ./prices { left_after }

// `Reading.add_to` claims what this requires, so this holds of every paste that isn't refused.
pub proof fn a_receipt_adds_its_own_sum(reading: Reading, was: Bill, now: Bill) {
  require is_added(reading.entries, was, now)

  spec has_dish = reading.entries.any(entry => entry is :dish(_, _))
  spec has_tax = reading.entries.any(entry => entry is :tax(_))
  spec has_tip = reading.entries.any(entry => entry is :tip(_))
  spec kept = kept_charges(reading.entries, was)

  // What's added comes to exactly the sum that was checked.
  claim reading.sum()
    == now.subtotal()
      - was.subtotal()
      - (now.discounts.sum(amount_of) - was.discounts.sum(amount_of))
      + (if has_tax { now.tax_amount() - kept.0 } else { 0 })
      + (if has_tip { now.tip_amount() - kept.1 } else { 0 })

  // A receipt that has a dish takes nothing away from a bill that has one, if its discounts are
  // like pasted ones. One on the whole bill would cover the new dishes too.
  claim if has_dish and was.dishes.size > 0 and are_as_pasted(was.discounts, was.dishes) {
    now.total() >= was.total() + reading.sum()
  }

  // Receipts that are pasted one after another into a new bill each add exactly their own sum.
  claim if has_dish and is_as_pasted(was) {
    now.total() == was.total() + reading.sum() and is_as_pasted(now)
  }

  entries = reading.entries
  (food, tax, tip) =
    (entries.sum(price_in) - entries.sum(off_in), entries.sum(tax_in), entries.sum(tip_in))
  prove reading.sum() == food + tax + tip
  if are_as_pasted(was.discounts, was.dishes) {
    a_receipt_keeps_discounts_as_pasted(entries, was, now)

    // So on both bills, the discounts take off just their amounts.
    pasted_discounts_come_off_whole(was)
    pasted_discounts_come_off_whole(now)
    prove now.after_discounts() == was.after_discounts() + food
    if has_dish and was.dishes.size > 0 {
      prove now.tax_amount() >= was.tax_amount() + tax
      prove now.tip_amount() >= was.tip_amount() + tip
    }

    if has_dish and is_as_pasted(was) {
      prove now.dishes.size > 0
      prove now.tax_amount() == was.tax_amount() + tax
      prove now.tip_amount() == was.tip_amount() + tip
    }
  }
}

// So the last of those claims holds from the first paste on, however the bill was started.
pub proof fn a_new_bill_is_as_pasted(last: Bill) {
  claim is_as_pasted(last.start_afresh()) and is_as_pasted(last.dine_again())
}

// Whether the tax, the tip and the discounts are as pastes into a new bill leave them. The tax and
// the tip are then each zero, or else an amount that goes with the bill's dishes.
spec fn is_as_pasted(bill: Bill) -> Bool {
  (bill.tax.is_zero() or (bill.tax is :amount(_) and bill.dishes.size > 0))
    and (bill.tip.is_zero() or (bill.tip is :amount(_) and bill.dishes.size > 0))
    and are_as_pasted(bill.discounts, bill.dishes)
}

// Whether the discounts are as pastes leave them. Each is then an amount on chosen dishes, whose
// prices are enough for it and for all the others that cover any of them.
spec fn are_as_pasted(discounts: [Discount], dishes: [Dish]) -> Bool {
  opaque
  every discount in discounts {
    discount.off is :amount(_)
      and discount.cover is :chosen(_)
      and amount_of(discount) <= price_of(discount.cover, dishes)
      and demand_on(discount.cover, discounts, dishes) <= price_of(discount.cover, dishes)
  }
}

spec fn price_of(cover: Cover, dishes: [Dish]) -> Int {
  dishes.sum(dish => if cover.has(dish.id) { Int(dish.price) } else { 0 })
}

spec fn demand_on(cover: Cover, discounts: [Discount], dishes: [Dish]) -> Int {
  discounts.sum(other => demand_of(other, cover, dishes))
}

spec fn demand_of(other: Discount, cover: Cover, dishes: [Dish]) -> Int {
  if overlap(cover, other.cover, dishes) { amount_of(other) } else { 0 }
}

spec fn overlap(one: Cover, other: Cover, dishes: [Dish]) -> Bool {
  any dish in dishes { one.has(dish.id) and other.has(dish.id) }
}

proof fn pasted_discounts_come_off_whole(bill: Bill) {
  require are_as_pasted(bill.discounts, bill.dishes)
  claim bill.after_discounts() == bill.subtotal() - bill.discounts.sum(amount_of)

  (ordered, marked) = (bill.discounts_in_order(), bill.prices())
  prove every discount in ordered {
    demand_on(discount.cover, ordered, bill.dishes)
      == demand_on(discount.cover, bill.discounts, bill.dishes)
  } by {
    permutation_sum(ordered, bill.discounts, other => demand_of(other, discount.cover, bill.dishes))
  }

  prove are_as_pasted(ordered, bill.dishes)
  prove come_off_in_turn(ordered, bill.dishes, marked.full, marked.savings)
  prove every turn, discount in ordered { marked.savings[turn].sum() == amount_of(discount) } by {
    comes_off_whole(ordered, bill.dishes, marked.full, marked.savings, turn)
  }

  prove marked.savings.sum(row => row.sum()) == ordered.sum(amount_of)
  permutation_sum(ordered, bill.discounts, amount_of)
  prove bill.after_discounts() == bill.subtotal() - marked.savings.sum(row => row.sum())
}

// What `mark_down` claims.
spec fn come_off_in_turn(
  ordered: [Discount],
  dishes: [Dish],
  full: [Int],
  savings: [List<Int>],
) -> Bool {
  full == dishes.map(dish => Int(dish.price))
    and savings.size == ordered.size
    and savings.all(row => row.all(saving => saving >= 0))
    and every turn, discount in ordered {
      comes_off(discount, dishes, left_after(full, savings[..turn]), savings[turn])
    }
}

proof fn comes_off_whole(
  ordered: [Discount],
  dishes: [Dish],
  full: [Int],
  savings: [List<Int>],
  turn: Int,
) {
  require are_as_pasted(ordered, dishes) and come_off_in_turn(ordered, dishes, full, savings)
  require 0 <= turn < ordered.size
  claim savings[turn].sum() == amount_of(ordered[turn])

  cover = ordered[turn].cover
  at_least_left(cover, ordered, dishes, full, savings, turn)
  prove demand_on(cover, ordered[..turn + 1], dishes) <= demand_on(cover, ordered, dishes)
}

// Only the discounts that overlap some dishes can have taken anything off them.
proof fn at_least_left(
  cover: Cover,
  ordered: [Discount],
  dishes: [Dish],
  full: [Int],
  savings: [List<Int>],
  turn: Int,
) {
  require ordered.all(discount => discount.off is :amount(_))
  require come_off_in_turn(ordered, dishes, full, savings) and 0 <= turn <= ordered.size
  claim covered(left_after(full, savings[..turn]), cover, dishes).sum()
    >= price_of(cover, dishes) - demand_on(cover, ordered[..turn], dishes)
  decreases turn

  now = covered(left_after(full, savings[..turn]), cover, dishes)
  if turn > 0 {
    at_least_left(cover, ordered, dishes, full, savings, turn - 1)
    (last, row, before) =
      (ordered[turn - 1], savings[turn - 1], left_after(full, savings[..turn - 1]))
    prove comes_off(last, dishes, before, row)
    (was, taken) = (covered(before, cover, dishes), covered(row, cover, dishes))
    prove every line in 0..dishes.size { now[line] == was[line] - taken[line] }
    prove now.sum() == was.sum() - taken.sum()
    prove taken.sum() <= row.sum() <= amount_of(last)
    prove overlap(cover, last.cover, dishes) or taken.all(saving => saving == 0)
  }
}

proof fn a_receipt_keeps_discounts_as_pasted(entries: [Entry], was: Bill, now: Bill) {
  require are_as_pasted(was.discounts, was.dishes) and is_added(entries, was, now)
  claim are_as_pasted(now.discounts, now.dishes)

  (dishes, added) = (now.dishes[was.dishes.size..], now.discounts[was.discounts.size..])
  joined_are_as_pasted(was.discounts, was.dishes, added, dishes)
}

proof fn joined_are_as_pasted(
  earlier: [Discount],
  earlier_dishes: [Dish],
  added: [Discount],
  dishes: [Dish],
) {
  require are_as_pasted(earlier, earlier_dishes)
  require added.sum(amount_of) <= dishes.sum(dish => Int(dish.price))
  require every discount in earlier { dishes.all(dish => not discount.cover.has(dish.id)) }
  require every discount in added {
    discount.off is :amount(_)
      and discount.cover is :chosen(_)
      and dishes.all(dish => discount.cover.has(dish.id))
      and earlier_dishes.all(dish => not discount.cover.has(dish.id))
  }

  claim are_as_pasted(earlier + added, earlier_dishes + dishes)

  all = earlier_dishes + dishes

  // The earlier discounts and the added ones have no dish in common, so neither uses up the
  // other's.
  prove every one in earlier {
    max(amount_of(one), demand_on(one.cover, earlier + added, all)) <= price_of(one.cover, all)
  } by {
    prove demand_on(one.cover, earlier, all) == demand_on(one.cover, earlier, earlier_dishes)
  }

  prove every one in added {
    max(amount_of(one), demand_on(one.cover, earlier + added, all)) <= price_of(one.cover, all)
  }
}
