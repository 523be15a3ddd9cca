// Everything that people enter about a dinner, and the ways to change it. What anyone owes is
// worked out from this, in reckoning.stet, and is never stored.
import json { Json }
import unicode
import ./discounts { Cover, Discount, DiscountId, in_order, mark_down }
import ./money { Cents, Currency, Rate }
import ./prices { Prices }
import ./reckoning { reckon }

part bill_changes

// These keep the table readable, and stop a link from holding a bill that would stall the page.
pub const max_diners = 30
pub const max_dishes = 200
pub const max_groups = 8
pub const max_discounts = 30
pub const max_ticks = 1000
pub const max_shares = 99
pub const max_name_length = 60

pub const max_subtotal = max_dishes * money.max_cents

pub type DinerId = distinct Int
pub type DishId = distinct Int
pub type GroupId = distinct Int
pub type Shares = Int where 0 <= it <= max_shares
pub type Name = Text where not it.is_blank() and it.char_count() <= max_name_length

// What the list of repayments calls the two parties that aren't diners. Nobody is given these
// names, but an older bill may have a diner who has one.
pub const restaurant_name: Name = "Restaurant"
pub const unclaimed_name: Name = "Unclaimed"

pub data Diner {
  key id: DinerId,
  name: Name,
  // What they've handed to the restaurant.
  paid: Cents = 0,
  // A guest is treated by everyone who isn't a guest too, apart from those who are excused.
  is_guest: Bool = false,
  excused: List<DinerId> = [],
}

pub data Dish { key id: DishId, name: Name, price: Cents, shares: Map<DinerId, Shares> = Map() }

// A quick way to serve several diners. A dish records the diners, and not the group.
pub data Group { key id: GroupId, name: Name, members: List<DinerId> }

// A repayment that was ticked off. The money has been handed over, so it stays as it is when the
// rest of the bill changes.
pub data Tick { from: DinerId, to: DinerId, amount: Cents } where from != to and amount > 0

// The tax, the tip or a discount. A percentage is of dishes' prices, so a tip isn't paid on tax.
pub type Charge = percent(Rate) | amount(Cents)

pub type Bill {
  pub title: Name? = none,
  pub currency: Currency = :dollar,
  pub tax: Charge = :percent(0),
  pub tip: Charge = :percent(0),
  pub readonly diners: List<Diner> = [],
  pub readonly dishes: List<Dish> = [],
  pub readonly groups: List<Group> = [],
  // These are in the order that they were added.
  pub readonly discounts: List<Discount> = [],
  // These are in the order that they were ticked.
  pub readonly ticks: List<Tick> = [],
  next_id: Int = 1,
}
  where diners.size <= max_diners
    and dishes.size <= max_dishes
    and groups.size <= max_groups
    and discounts.size <= max_discounts
    and ticks.size <= max_ticks
  // No id is used twice, so a share or a payment can't land on the wrong person.
  claim every at, diner in @diners {
    Int(diner.id) < @next_id and every earlier in 0..at { @diners[earlier].id != diner.id }
  }
  claim every at, dish in @dishes {
    Int(dish.id) < @next_id and every earlier in 0..at { @dishes[earlier].id != dish.id }
  }
  claim every at, group in @groups {
    Int(group.id) < @next_id and every earlier in 0..at { @groups[earlier].id != group.id }
  }
  claim every at, discount in @discounts {
    Int(discount.id) < @next_id and every earlier in 0..at { @discounts[earlier].id != discount.id }
  }
  // A dish that's added later can't have been chosen for a discount.
  claim every discount in @discounts {
    if discount.cover is :chosen(ids) {
      every id in ids { Int(id) < @next_id }
    }
  }
  // A slip says whom to repay by name, so no two diners have the same one.
  claim every diner in @diners {
    every other in @diners {
      other.id == diner.id or not unicode.equals_no_case(other.name, diner.name)
    }
  }
  // Only someone at the table has shares, so a newcomer can't inherit any.
  claim every dish in @dishes {
    every id, _ in dish.shares { @diners.any(diner => diner.id == id) }
  }
  // Nor can they inherit a tick.
  claim every tick in @ticks {
    @diners.any(diner => diner.id == tick.from) and @diners.any(diner => diner.id == tick.to)
  }
  // Money that was handed over stays on the bill until it's unticked.
  claim every method except [untick] {
    @ticks.size >= old @ticks.size and every at, was in old @ticks { @ticks[at] == was }
  }

pub Bill is Json

pub type Refusal =
  | table_is_full
  | receipt_is_full
  | too_many_groups
  | too_many_discounts
  | too_many_ticks
  | no_dish_is_chosen
  | discounts_exceed_dishes
  | out_of_ids
  | name_is_taken(Text)
  | name_is_reserved(Text)
  | named_by_tick(Text)
  | amount_is_too_large
  | too_many_shares

pub fn Bill.new() -> Bill { Bill {} }

// An empty bill in the same currency.
pub fn Bill.start_afresh(self) -> Bill {
  claim result.total() == 0 and result.discounts.is_empty() and result.ticks.is_empty()

  Bill { currency: @currency, discounts: [], ticks: [] }
}

// An empty bill for the same friends, of whom none has paid or is being treated.
pub fn Bill.dine_again(self) -> Bill {
  claim result.dishes.is_empty() and result.total() == 0
  claim result.diners.map(diner => diner.name) == @diners.map(diner => diner.name)
  claim every diner in result.diners { diner.paid == 0 and not diner.is_guest }
  claim result.diners.map(diner => diner.id) == @diners.map(diner => diner.id)
  claim result.groups == @groups and result.currency == @currency and result.discounts.is_empty()
  claim result.ticks.is_empty()

  diners = @diners.map(diner => Diner { id: diner.id, name: diner.name })
  Bill { currency: @currency, diners, groups: @groups, discounts: [], ticks: [], next_id: @next_id }
}

// A page draws a run of spaces as one, so two names mustn't differ by just those.
pub fn read_name(typed: Str) -> Name? { Name.of(unicode.words(typed).join(" ")) }

// Bill's claim makes only the first of these tests, since the prover can't show that `name_key`
// returns.
fn is_same_name(one: Name, other: Name) -> Bool {
  unicode.equals_no_case(one, other) or key_of(one) == key_of(other)
}

// Ignores case, how an accent was typed, extra spaces, and characters that aren't drawn.
fn key_of(name: Name) -> Text {
  drawn = unicode.split_where(name, char => unicode.is_default_ignorable(char)).join("")
  unicode.name_key(unicode.words(drawn).join(" "))
}

// Reads a bill that someone else sent, whose names have to differ as much as typed ones do.
pub fn read_bill(text: Str) -> Bill? {
  claim if result is some(bill) {
    every diner in bill.diners { not bill.is_taken(diner.name, diner.id) }
  }

  // No other name keeps a bill from opening, not even a reserved one.
  claim if json.try_decode<Bill>(text) is some(sent) {
    result == sent or any diner in sent.diners { sent.is_taken(diner.name, diner.id) }
  }

  bill = try json.try_decode<Bill>(text)
  for diner in bill.diners {
    bill.check_name(diner.id, diner.name) catch _ { return none }
  }

  bill
}

spec fn Bill.is_taken(self, name: Name, asker: DinerId) -> Bool {
  any other in @diners { other.id != asker and is_same_name(other.name, name) }
}

spec fn is_reserved(name: Name) -> Bool {
  is_same_name(restaurant_name, name) or is_same_name(unclaimed_name, name)
}

pub fn Charge.on(self, subtotal: Int) -> Int {
  claim match self {
    :percent(rate) => -50_000 < result * 100_000 - subtotal * rate <= 50_000
    :amount(cents) => result == cents
  }

  match self {
    :percent(rate) => money.percent_of(subtotal, rate)
    :amount(cents) => cents
  }
}

pub fn Charge.is_zero(self) -> Bool { self is :percent(0) | :amount(0) }

pub fn Bill.subtotal(self) -> Int {
  claim 0 <= result <= max_subtotal

  @dishes.sum(dish => dish.price)
}

pub fn Bill.discounts_in_order(self) -> List<Discount> { in_order(@discounts, @dishes) }

// The savings are in the order of `discounts_in_order`.
pub fn Bill.prices(self) -> Prices { mark_down(@discounts_in_order(), @dishes) }

pub fn Bill.after_discounts(self) -> Int {
  claim 0 <= result <= @subtotal()
  claim result == @prices().left.sum()
  claim result == @subtotal() - @prices().savings.sum(row => row.sum())
  claim if @discounts.is_empty() { result == @subtotal() }
  claim never panics
  claim terminates

  @prices().left_sum()
}

pub fn Bill.tax_amount(self) -> Int { @tax.on(@after_discounts()) }
pub fn Bill.tip_amount(self) -> Int { @tip.on(@subtotal()) }

pub fn Bill.total(self) -> Int {
  spec food = @dishes.sum(dish => dish.price)
  claim result == @after_discounts() + @tax.on(@after_discounts()) + @tip.on(food)
  claim never panics
  claim terminates

  @after_discounts() + @tax_amount() + @tip_amount()
}

pub fn Bill.paid(self) -> Int { @diners.sum(diner => diner.paid) }

// This is negative if the restaurant has had too much.
pub fn Bill.unpaid(self) -> Int { @total() - @paid() }

pub fn Bill.diner(self, id: DinerId) -> read Diner? { @diners.first_where(diner => diner.id == id) }
pub fn Bill.dish(self, id: DishId) -> read Dish? { @dishes.first_where(dish => dish.id == id) }
pub fn Bill.group(self, id: GroupId) -> read Group? { @groups.first_where(group => group.id == id) }

pub fn Dish.shares_of(self, diner: DinerId) -> Shares { @shares.get(diner) else 0 }

pub fn Bill.sharers_of(self, dish: Dish) -> List<Diner> {
  @diners.filter(diner => dish.shares_of(diner.id) > 0)
}

pub fn Bill.unclaimed_dishes(self) -> List<Dish> {
  @dishes.filter(dish => @sharers_of(dish).is_empty())
}

// How much of a dish is a diner's, as in "2/5". It's none if the dish has only one share.
pub fn Bill.fraction_of(self, dish: Dish, diner: DinerId) -> Text? {
  spec whole = @diners.sum(other => Int(dish.shares_of(other.id)))
  claim if result is some(text) { text == "{dish.shares_of(diner)}/{whole}" } else { whole == 1 }

  all_shares = @diners.sum(other => Int(dish.shares_of(other.id)))
  if all_shares == 1 { none } else { "{dish.shares_of(diner)}/{all_shares}" }
}

pub fn Diner.treats(self, guest: Diner) -> Bool {
  guest.is_guest and not @is_guest and not guest.excused.has(@id)
}

pub fn Bill.hosts_of(self, guest: Diner) -> List<Diner> {
  @diners.filter(diner => diner.treats(guest))
}
