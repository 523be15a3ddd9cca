// Adds a receipt that has been read to a bill. The claims here say just what changes, and
// pasted_sums.stet proves from them what becomes of the bill's total.
part of pasted_text

// Whether this is a further receipt for the bill, and so has a tax and a tip of its own to add.
pub fn Reading.is_further_receipt(self, bill: Bill) -> Bool {
  not bill.dishes.is_empty() and @entries.any(entry => entry is :dish(_, _))
}

// Whether the paste has a tax, and the bill has one too. A percentage counts even with no dishes.
pub fn Reading.meets_tax(self, bill: Bill) -> Bool {
  @entries.any(entry => entry is :tax(_)) and not bill.tax.is_zero()
}

pub fn Reading.meets_tip(self, bill: Bill) -> Bool {
  @entries.any(entry => entry is :tip(_)) and not bill.tip.is_zero()
}

// Adds the dishes, and the discounts on them. A further receipt's tax and tip are added to the
// bill's, and any others replace them. If this fails, the bill may have been partly changed.
pub fn Reading.add_to(self, edit bill: Bill) {
  claim if succeeds { is_added(@entries, old bill, bill) }

  // Whether or not it fails, the rest of the bill is left alone.
  claim bill.changes_only([:dishes, :discounts, :tax, :tip], old bill)
  claim keeps_dishes(old bill.dishes, bill.dishes)
  claim @entries.any(entry => entry is :tax(_)) or bill.tax == old bill.tax
  claim @entries.any(entry => entry is :tip(_)) or bill.tip == old bill.tip

  // A percentage is taken of the bill's own dishes, before these join them.
  (earlier_tax, earlier_tip) = if @is_further_receipt(bill) {
    (bill.tax_amount(), bill.tip_amount())
  } else {
    (0, 0)
  }

  first_line = bill.dishes.size
  @add_dishes(edit bill)
  @add_discounts(edit bill, first_line)
  @set_charges(edit bill, earlier_tax, earlier_tip)
}

fn Reading.add_dishes(self, edit bill: Bill) {
  claim bill.changes_only([:dishes], old bill) and keeps_dishes(old bill.dishes, bill.dishes)
  claim if succeeds { adds_dishes(@entries, old bill, bill) }

  for at, entry in @entries {
    invariant bill.changes_only([:dishes], old bill) and keeps_dishes(old bill.dishes, bill.dishes)
    invariant adds_dishes(@entries[..at], old bill, bill)

    if entry is :dish(name, price) { bill.add_dish(name, price) }
  }
}

// The pasted dishes are those from `first_line` on.
fn Reading.add_discounts(self, edit bill: Bill, first_line: Size) {
  proved require first_line <= bill.dishes.size
  claim bill.changes_only([:discounts], old bill)
  claim if succeeds {
    adds_discounts(@entries, old bill.discounts, bill, first_line)
      and @entries.sum(off_in) <= bill.dishes[first_line..].sum(dish => Int(dish.price))
  }

  dishes = bill.dishes[first_line..]
  off_sum = @entries.sum(entry => max(-entry.cents(), 0))
  if off_sum > dishes.sum(dish => Int(dish.price)) { fail Refusal.discounts_exceed_dishes }
  cover = Cover.chosen(Set.of(dishes.map(dish => dish.id)))
  for at, entry in @entries {
    invariant bill.changes_only([:discounts], old bill)
    invariant adds_discounts(@entries[..at], old bill.discounts, bill, first_line)

    if entry is :discount(name, off) { bill.add_discount(name, :amount(off), cover) }
  }
}

fn Reading.set_charges(self, edit bill: Bill, earlier_tax: Int, earlier_tip: Int) {
  claim bill.changes_only([:tax, :tip], old bill)
  claim if succeeds {
    sets_charges(@entries, old bill, bill, (earlier_tax, earlier_tip))
  }

  taxes = @entries.filter_map(entry => if entry is :tax(cents) { Int(cents) } else { none })
  tips = @entries.filter_map(entry => if entry is :tip(cents) { Int(cents) } else { none })
  if not taxes.is_empty() { bill.tax = as_amount(earlier_tax + taxes.sum()) }
  if not tips.is_empty() { bill.tip = as_amount(earlier_tip + tips.sum()) }
}

fn as_amount(cents: Int) -> Charge {
  :amount(Cents.of(cents) else fail Refusal.amount_is_too_large)
}

// Whether the bill has gained just these entries. Their discounts are no more than their dishes.
pub spec fn is_added(entries: [Entry], was: Bill, now: Bill) -> Bool {
  keeps_dishes(was.dishes, now.dishes)
    and adds_dishes(entries, was, now)
    and adds_discounts(entries, was.discounts, now, was.dishes.size)
    and entries.sum(off_in) <= now.subtotal() - was.subtotal()
    and sets_charges(entries, was, now, kept_charges(entries, was))
}

// Whether the old dishes are as they were, and any after them are unclaimed.
spec fn keeps_dishes(was: [Dish], now: [Dish]) -> Bool {
  now.size >= was.size and every line, dish in now {
    if line < was.size { identical(dish, was[line]) } else { dish.shares.is_empty() }
  }
}

// Whether the entries' dishes follow the bill's own, in order, and none of them has been chosen for
// a discount that it had.
spec fn adds_dishes(entries: [Entry], was: Bill, now: Bill) -> Bool {
  now.dishes.map(name_and_price) == was.dishes.map(name_and_price) + entries.flat_map(dishes_in)
    and now.subtotal() == was.subtotal() + entries.sum(price_in)
    and are_unchosen(now.dishes, was.dishes.size, was.discounts)
}

// Whether the old discounts are as they were, and the entries' follow them in order, each as an
// amount on just the dishes from `first_line` on.
spec fn adds_discounts(entries: [Entry], was: [Discount], now: Bill, first_line: Int) -> Bool {
  now.discounts.map(name_and_off) == was.map(name_and_off) + entries.flat_map(discounts_in)
    and now.discounts.sum(amount_of) == was.sum(amount_of) + entries.sum(off_in)
    and now.discounts.size >= was.size
    and every at, discount in now.discounts {
      if at < was.size {
        identical(discount, was[at])
      } else {
        discount.off is :amount(_) and is_just(discount.cover, now.dishes, first_line)
      }
    }
}

// Whether a pasted tax is now an amount, on top of what's kept of the bill's, and a tax that wasn't
// pasted is as it was set. The same goes for the tip.
spec fn sets_charges(entries: [Entry], was: Bill, now: Bill, kept: (Int, Int)) -> Bool {
  is_tax_set = if entries.any(entry => entry is :tax(_)) {
    now.tax is :amount(cents) and cents == kept.0 + entries.sum(tax_in)
  } else {
    now.tax == was.tax
  }

  is_tip_set = if entries.any(entry => entry is :tip(_)) {
    now.tip is :amount(cents) and cents == kept.1 + entries.sum(tip_in)
  } else {
    now.tip == was.tip
  }

  is_tax_set and is_tip_set
}

// What a pasted tax and a pasted tip are added to.
pub spec fn kept_charges(entries: [Entry], was: Bill) -> (Int, Int) {
  both_have_dishes = was.dishes.size > 0 and entries.any(entry => entry is :dish(_, _))
  if both_have_dishes { (was.tax_amount(), was.tip_amount()) } else { (0, 0) }
}

// Whether the chosen dishes are those from this line on.
spec fn is_just(cover: Cover, dishes: [Dish], from: Int) -> Bool {
  cover is :chosen(_) and every line, dish in dishes { cover.has(dish.id) == (line >= from) }
}

// Whether none of the dishes from this line on has been chosen for any of the discounts.
spec fn are_unchosen(dishes: [Dish], from: Int, discounts: [Discount]) -> Bool {
  every line, dish in dishes {
    every discount in discounts {
      line < from or discount.cover is :whole_bill or not discount.cover.has(dish.id)
    }
  }
}

pub spec fn amount_of(discount: Discount) -> Int {
  if discount.off is :amount(cents) { cents } else { 0 }
}

spec fn name_and_price(dish: Dish) -> (Name, Cents) { (dish.name, dish.price) }

spec fn name_and_off(discount: Discount) -> (Name, Charge) { (discount.name, discount.off) }

spec fn dishes_in(entry: Entry) -> [(Name, Cents)] {
  if entry is :dish(name, price) { [(name, price)] } else { [] }
}

spec fn discounts_in(entry: Entry) -> [(Name, Charge)] {
  if entry is :discount(name, off) { [(name, :amount(off))] } else { [] }
}

pub spec fn price_in(entry: Entry) -> Int {
  if entry is :dish(_, cents) { cents } else { 0 }
}

pub spec fn off_in(entry: Entry) -> Int {
  if entry is :discount(_, cents) { cents } else { 0 }
}

pub spec fn tax_in(entry: Entry) -> Int {
  if entry is :tax(cents) { cents } else { 0 }
}

pub spec fn tip_in(entry: Entry) -> Int {
  if entry is :tip(cents) { cents } else { 0 }
}
