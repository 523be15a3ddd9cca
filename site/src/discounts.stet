// A bill's discounts, and what each takes off its dishes.
import ./bill { Charge, Dish, DishId, Name }

pub type DiscountId = distinct Int

// A chosen dish may have been removed since. Its id is never used again.
pub type Cover = whole_bill | chosen(Set<DishId>)

pub data Discount { key id: DiscountId, name: Name, off: Charge, cover: Cover }

pub fn Cover.has(self, dish: DishId) -> Bool {
  match self {
    :whole_bill => true
    :chosen(ids) => ids.has(dish)
  }
}
