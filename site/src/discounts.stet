// A bill's discounts, and what each takes off its dishes.
import ./bill { Charge, Dish, DishId, Name, max_dishes }
import ./prices { Prices, left_after }
import ./sharing { Cost, divide, is_fair }

pub type DiscountId = distinct Int

// A chosen dish may have been removed since. Its id is never used again.
pub type Cover = whole_bill | chosen(Set<DishId>)

pub data Discount { key id: DiscountId, name: Name, off: Charge, cover: Cover }

pub fn Cover.has(self, dish: DishId) -> Bool {
  match self {
    :whole_bill => true
    :chosen(ids) => ids.has(dish)
  }
}

// What's left of an amount once it has taken this much off. A percentage is always used in full.
pub fn Discount.unused(self, taken: Int) -> Int {
  if @off is :amount(cents) { cents - taken } else { 0 }
}

// Discounts that cover fewer dishes come off first, and otherwise they go in the order added.
pub fn in_order(discounts: [Discount], dishes: [Dish]) -> List<Discount> {
  claim is_permutation(result, discounts)
  claim every turn in 1..result.size {
    result[turn - 1].cover.count(dishes) <= result[turn].cover.count(dishes)
  }

  discounts.sorted_by(discount => discount.cover.count(dishes))
}

fn Cover.count(self, dishes: [Dish]) -> Int { dishes.count(dish => @has(dish.id)) }

// Takes each of the discounts off the dishes' prices, in the order given.
pub fn mark_down(discounts: [Discount], dishes: [Dish]) -> Prices {
  proved require dishes.size <= max_dishes
  claim result.full == dishes.map(dish => Int(dish.price))
  claim result.savings.size == discounts.size
  claim every turn, discount in discounts {
    comes_off(
      discount,
      dishes,
      left_after(result.full, result.savings[..turn]),
      result.savings[turn],
    )
  }

  claim never panics
  claim terminates

  var prices = Prices(dishes.map(dish => Int(dish.price)))
  for turn, discount in discounts {
    invariant prices.full == dishes.map(dish => Int(dish.price)) and prices.savings.size == turn

    prove prices.left == left_after(prices.full, prices.savings)
    prices.take_off(discount.savings_on(dishes, prices))
  }

  prices
}

fn Discount.savings_on(self, dishes: [Dish], prices: Prices) -> List<Int> {
  proved require prices.left.size == dishes.size
  claim comes_off(self, dishes, prices.left, result)
  claim result.size == dishes.size
    and every line, saving in result { 0 <= saving <= prices.left[line] }
  claim never panics
  claim terminates

  weights = List.filled_by(dishes.size, line => {
    if @cover.has(dishes[line].id) { prices.left[line] } else { 0 }
  })

  prove weights == covered(prices.left, @cover, dishes)
  prove weights.sum() <= prices.left.sum()
  left = weights.sum()
  if left == 0 { return List.filled(dishes.size, 0) }
  saved = List.filled_by(dishes.size, line => prices.full[line] - prices.left[line])
  divide(Cost { amount: min(@off.on(left), left), weights }, saved)
}

// The savings add up to what the discount takes off what's left of its dishes. They're in
// proportion to what's left of each, and no other dish has any.
pub spec fn comes_off(discount: Discount, dishes: [Dish], left: [Int], savings: [Int]) -> Bool {
  whole = covered(left, discount.cover, dishes).sum()
  is_right_amount = match discount.off {
    :percent(rate) => -50_000 < savings.sum() * 100_000 - whole * rate <= 50_000
    :amount(cents) => savings.sum() == min(cents, whole)
  }

  is_right_amount
    and savings.size == dishes.size
    and left.size == dishes.size
    and every line, dish in dishes {
      if discount.cover.has(dish.id) and whole > 0 {
        is_fair(savings[line], savings.sum(), left[line], whole)
      } else {
        savings[line] == 0
      }
    }
}

// Has each covered line's amount, and a 0 for the others.
pub spec fn covered(amounts: [Int], cover: Cover, dishes: [Dish]) -> [Int] {
  range_list(0, dishes.size)
    .map(line => if cover.has(dishes[line].id) { amounts.get(line) else 0 } else { 0 })
}
