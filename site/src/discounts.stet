// A bill's discounts, and what each takes off its dishes.
import ./bill { Charge, Dish, DishId, Name, max_dishes }
import ./prices { Prices }
import ./sharing { Cost, divide }

pub type DiscountId = distinct Int

// A chosen dish may have been removed since. Its id is never used again.
pub type Cover = whole_bill | chosen(Set<DishId>)

pub data Discount { key id: DiscountId, name: Name, off: Charge, cover: Cover }

pub fn Cover.has(self, dish: DishId) -> Bool {
  match self {
    :whole_bill => true
    :chosen(ids) => ids.has(dish)
  }
}

// What's left of an amount once it has taken this much off. A percentage is always used in full.
pub fn Discount.unused(self, taken: Int) -> Int {
  if @off is :amount(cents) { cents - taken } else { 0 }
}

// Discounts that cover fewer dishes come off first, and otherwise they go in the order added.
pub fn in_order(discounts: [Discount], dishes: [Dish]) -> List<Discount> {
  claim is_permutation(result, discounts)

  discounts.sorted_by(discount => dishes.count(dish => discount.cover.has(dish.id)))
}

// Takes each of the discounts off the dishes' prices, in the order given.
pub fn mark_down(discounts: [Discount], dishes: [Dish]) -> Prices {
  proved require dishes.size <= max_dishes
  claim result.full == dishes.map(dish => Int(dish.price))
  claim result.savings.size == discounts.size
  claim never panics
  claim terminates

  var prices = Prices(dishes.map(dish => Int(dish.price)))
  for discount in discounts { prices.take_off(discount.savings_on(dishes, prices)) }

  prices
}

// Spreads the discount over its dishes, in proportion to what's left of each.
fn Discount.savings_on(self, dishes: [Dish], prices: Prices) -> List<Int> {
  proved require prices.left.size == dishes.size

  weights = List.filled_by(dishes.size, line => if @cover.has(dishes[line].id) {
    prices.left[line]
  } else {
    0
  })

  left = weights.sum()
  if left == 0 { return List.filled(dishes.size, 0) }
  saved = List.filled_by(dishes.size, line => prices.full[line] - prices.left[line])
  divide(Cost { amount: min(@off.on(left), left), weights }, saved)
}
