// Proofs that the discounts which come with pasted receipts each take off their whole amount, in
// whatever order they come off. Nothing here is run.
import ./bill { Bill, Dish }
import ./discounts { Cover, Discount, comes_off, covered }
import ./prices { left_after }

pub spec fn amount_of(discount: Discount) -> Int {
  if discount.off is :amount(cents) { cents } else { 0 }
}

// Whether each discount is an amount on chosen dishes, whose prices are enough for it and for all
// the others that cover any of them.
pub spec fn are_fixed(discounts: [Discount], dishes: [Dish]) -> Bool {
  opaque
  every discount in discounts {
    discount.off is :amount(_)
      and discount.cover is :chosen(_)
      and amount_of(discount) <= price_of(discount.cover, dishes)
      and demand_on(discount.cover, discounts, dishes) <= price_of(discount.cover, dishes)
  }
}

spec fn price_of(cover: Cover, dishes: [Dish]) -> Int {
  dishes.sum(dish => if cover.has(dish.id) { Int(dish.price) } else { 0 })
}

spec fn demand_on(cover: Cover, discounts: [Discount], dishes: [Dish]) -> Int {
  discounts.sum(other => demand_of(other, cover, dishes))
}

spec fn demand_of(other: Discount, cover: Cover, dishes: [Dish]) -> Int {
  if overlap(cover, other.cover, dishes) { amount_of(other) } else { 0 }
}

spec fn overlap(one: Cover, other: Cover, dishes: [Dish]) -> Bool {
  any dish in dishes { one.has(dish.id) and other.has(dish.id) }
}

proof fn fixed_discounts_come_off_whole(bill: Bill) {
  require are_fixed(bill.discounts, bill.dishes)
  claim bill.after_discounts() == bill.subtotal() - bill.discounts.sum(amount_of)

  (ordered, marked) = (bill.discounts_in_order(), bill.prices())
  prove every discount in ordered {
    demand_on(discount.cover, ordered, bill.dishes)
      == demand_on(discount.cover, bill.discounts, bill.dishes)
  } by {
    permutation_sum(ordered, bill.discounts, other => demand_of(other, discount.cover, bill.dishes))
  }

  prove are_fixed(ordered, bill.dishes)
  prove are_marked_down(ordered, bill.dishes, marked.full, marked.savings)
  prove every turn, discount in ordered { marked.savings[turn].sum() == amount_of(discount) } by {
    comes_off_whole(ordered, bill.dishes, marked.full, marked.savings, turn)
  }

  prove marked.savings.sum(row => row.sum()) == ordered.sum(amount_of)
  permutation_sum(ordered, bill.discounts, amount_of)
  prove bill.after_discounts() == bill.subtotal() - marked.savings.sum(row => row.sum())
}

// What `mark_down` claims.
spec fn are_marked_down(
  ordered: [Discount],
  dishes: [Dish],
  full: [Int],
  savings: [List<Int>],
) -> Bool {
  full == dishes.map(dish => Int(dish.price))
    and savings.size == ordered.size
    and savings.all(row => row.all(saving => saving >= 0))
    and every turn, discount in ordered {
      comes_off(discount, dishes, left_after(full, savings[..turn]), savings[turn])
    }
}

proof fn comes_off_whole(
  ordered: [Discount],
  dishes: [Dish],
  full: [Int],
  savings: [List<Int>],
  turn: Int,
) {
  require are_fixed(ordered, dishes) and are_marked_down(ordered, dishes, full, savings)
  require 0 <= turn < ordered.size
  claim savings[turn].sum() == amount_of(ordered[turn])

  cover = ordered[turn].cover
  at_least_left(cover, ordered, dishes, full, savings, turn)
  prove demand_on(cover, ordered[..turn + 1], dishes) <= demand_on(cover, ordered, dishes)
}

// Only the discounts that overlap some dishes can have taken anything off them.
proof fn at_least_left(
  cover: Cover,
  ordered: [Discount],
  dishes: [Dish],
  full: [Int],
  savings: [List<Int>],
  turn: Int,
) {
  require ordered.all(discount => discount.off is :amount(_))
  require are_marked_down(ordered, dishes, full, savings) and 0 <= turn <= ordered.size
  claim covered(left_after(full, savings[..turn]), cover, dishes).sum()
    >= price_of(cover, dishes) - demand_on(cover, ordered[..turn], dishes)
  decreases turn

  now = covered(left_after(full, savings[..turn]), cover, dishes)
  if turn > 0 {
    at_least_left(cover, ordered, dishes, full, savings, turn - 1)
    (last, row, before) =
      (ordered[turn - 1], savings[turn - 1], left_after(full, savings[..turn - 1]))
    prove comes_off(last, dishes, before, row)
    (was, taken) = (covered(before, cover, dishes), covered(row, cover, dishes))
    prove every line in 0..dishes.size { now[line] == was[line] - taken[line] }
    prove now.sum() == was.sum() - taken.sum()
    prove taken.sum() <= row.sum() <= amount_of(last)
    prove overlap(cover, last.cover, dishes) or taken.all(saving => saving == 0)
  }
}

// Whether the bill's old discounts are as they were, and each new one is an amount on just the new
// dishes.
pub spec fn adds_own_discounts(was: Bill, now: Bill) -> Bool {
  now.discounts.size >= was.discounts.size and every at, discount in now.discounts {
    if at < was.discounts.size {
      identical(discount, was.discounts[at])
    } else {
      discount.off is :amount(_) and is_just(discount.cover, now.dishes, was.dishes.size)
    }
  }
}

// Whether the chosen dishes are those from this line on.
pub spec fn is_just(cover: Cover, dishes: [Dish], from: Int) -> Bool {
  cover is :chosen(_) and every line, dish in dishes { cover.has(dish.id) == (line >= from) }
}

// Whether none of the dishes from this line on has been chosen for any of the discounts.
pub spec fn are_unchosen(dishes: [Dish], from: Int, discounts: [Discount]) -> Bool {
  every line, dish in dishes {
    every discount in discounts {
      line < from or discount.cover is :whole_bill or not discount.cover.has(dish.id)
    }
  }
}

pub proof fn a_receipt_adds_its_own_sum(was: Bill, now: Bill) {
  require adds_own_discounts(was, now) and are_unchosen(now.dishes, was.dishes.size, was.discounts)
  require now.dishes.size >= was.dishes.size
    and every line, dish in was.dishes { identical(now.dishes[line], dish) }
  require now.discounts.sum(amount_of) - was.discounts.sum(amount_of)
    <= now.subtotal() - was.subtotal()
  claim if are_fixed(was.discounts, was.dishes) { are_fixed(now.discounts, now.dishes) }
  claim if are_fixed(was.discounts, was.dishes) {
    now.after_discounts() - was.after_discounts()
      == now.subtotal()
        - was.subtotal()
        - (now.discounts.sum(amount_of) - was.discounts.sum(amount_of))
  }

  if are_fixed(was.discounts, was.dishes) {
    a_receipt_keeps_discounts_fixed(was, now)

    // So on both bills, the discounts take off just their amounts.
    fixed_discounts_come_off_whole(was)
    fixed_discounts_come_off_whole(now)
  }
}

proof fn a_receipt_keeps_discounts_fixed(was: Bill, now: Bill) {
  require are_fixed(was.discounts, was.dishes) and adds_own_discounts(was, now)
  require now.dishes.size >= was.dishes.size
    and every line, dish in was.dishes { identical(now.dishes[line], dish) }
  require are_unchosen(now.dishes, was.dishes.size, was.discounts)
  require now.discounts.sum(amount_of) - was.discounts.sum(amount_of)
    <= now.subtotal() - was.subtotal()
  claim are_fixed(now.discounts, now.dishes)

  (dishes, added) = (now.dishes[was.dishes.size..], now.discounts[was.discounts.size..])
  joined_are_fixed(was.discounts, was.dishes, added, dishes)
}

proof fn joined_are_fixed(
  earlier: [Discount],
  earlier_dishes: [Dish],
  added: [Discount],
  dishes: [Dish],
) {
  require are_fixed(earlier, earlier_dishes)
  require added.sum(amount_of) <= dishes.sum(dish => Int(dish.price))
  require every discount in earlier { dishes.all(dish => not discount.cover.has(dish.id)) }
  require every discount in added {
    discount.off is :amount(_)
      and discount.cover is :chosen(_)
      and dishes.all(dish => discount.cover.has(dish.id))
      and earlier_dishes.all(dish => not discount.cover.has(dish.id))
  }

  claim are_fixed(earlier + added, earlier_dishes + dishes)

  all = earlier_dishes + dishes

  // The earlier discounts and the added ones have no dish in common, so neither uses up the
  // other's.
  prove every one in earlier {
    max(amount_of(one), demand_on(one.cover, earlier + added, all)) <= price_of(one.cover, all)
  } by {
    prove demand_on(one.cover, earlier, all) == demand_on(one.cover, earlier, earlier_dishes)
  }

  prove every one in added {
    max(amount_of(one), demand_on(one.cover, earlier + added, all)) <= price_of(one.cover, all)
  }
}
