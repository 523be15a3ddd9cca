// Reads a receipt that was pasted as text, in which each line ends with a price.
import ./bill { Bill, Charge, Dish, DishId, Name, Refusal }
import ./discounts { Cover, Discount }
import ./fixed_discounts {
  a_receipt_adds_its_own_sum, adds_own_discounts, amount_of, are_fixed, are_unchosen,
}
import ./money { Cents }
import ./pasted_amounts { cut_around_digits, split_off_price }
import ./pasted_names { Entry, entry_for, entry_for_negative, names_total, says_total }

// There's an entry for each line that isn't blank. The total is the last one that's printed.
// If there's none, the unread total is the last line that has the word "total" all the same.
pub data Reading { entries: List<Entry>, total: Cents?, unread_total: Text? }

// How the entries compare with the total. The excess is negative if they come to less.
pub type Verdict =
  | no_total
  | unread_total(line: Text)
  | matches
  | differs(total: Cents, excess: Int)

pub fn read_receipt(text: Str) -> Reading {
  spec printed = lines_of(text)
  claim result.entries.size == printed.size
  claim (result.total is none) == printed.all(line => read_total(line) is none)

  // The last total is the one to check against, and every line after it is skipped.
  claim every end in 0..printed.size {
    if is_last_total(printed, end) {
      result.total == read_total(printed[end])
        and every at in end..printed.size { result.entries[at] is :skipped(_) }
    }
  }

  // Every line above it is read, and so is every line of a text that has no total.
  claim every at, line in printed {
    if result.total is none
        or any later in at + 1..printed.size { read_total(printed[later]) is not none } {
      result.entries[at] == (read_entry(line) else :skipped(line))
    }
  }

  // With no total to check against, the last line that says "total" is the one to warn of.
  claim (result.unread_total is none) == (result.total is not none or not printed.any(says_total))
  claim if result.unread_total is some(line) { printed.last_where(says_total) == line }

  lines = lines_of(text)
  end = lines.find_last_where(line => read_total(line) is not none) else lines.size
  entries: List<Entry> = List.filled_by(lines.size, at => {
    if at < end and read_entry(lines[at]) is some(entry) { entry } else { :skipped(lines[at]) }
  })

  if end < lines.size {
    Reading { entries, total: read_total(lines[end]), unread_total: none }
  } else {
    Reading { entries, total: none, unread_total: lines.last_where(says_total) }
  }
}

pub fn Reading.sum(self) -> Int { @entries.sum(entry => entry.cents()) }

pub fn Reading.verdict(self) -> Verdict {
  claim match result {
    :no_total => @total is none and @unread_total is none
    :unread_total(line) => @total is none and @unread_total == line
    :matches => @total is some(total) and @sum() == total
    :differs(total, excess) => @total == total and excess != 0 and @sum() == total + excess
  }

  total = @total else {
    return if @unread_total is some(line) { :unread_total(line) } else { :no_total }
  }

  excess = @sum() - total
  if excess == 0 { :matches } else { :differs(total, excess) }
}

spec fn is_last_total(lines: [Text], at: Int) -> Bool {
  0 <= at < lines.size
    and read_total(lines[at]) is not none
    and every later in at + 1..lines.size { read_total(lines[later]) is none }
}

fn lines_of(text: Str) -> List<Text> {
  with_newlines(text).lines().filter(line => not line.is_blank()).map(line => Text(line))
}

// Unicode's line and paragraph separators each end a line, as a newline does.
pub fn with_newlines(text: Str) -> Text { text.replace("\u{2028}", "\n").replace("\u{2029}", "\n") }

// The amount on a line that's named as a total.
pub fn read_total(line: Str) -> Cents? {
  cut = cut_around_digits(line)
  if names_total(cut.before, cut.after) { cut.amount() } else { none }
}

pub fn read_entry(line: Str) -> Entry? {
  claim match split_off_price(line) {
    some((name, :positive(price))) => result == entry_for(name, price)
    some((name, :negative(off))) => result == entry_for_negative(name, off)
    none => result is none
  }

  (name, amount) = try split_off_price(line)
  match amount {
    :positive(price) => entry_for(name, price)
    :negative(off) => entry_for_negative(name, off)
  }
}

// Whether this is a further receipt for the bill, and so has a tax and a tip of its own to add.
pub fn Reading.is_further_receipt(self, bill: Bill) -> Bool {
  not bill.dishes.is_empty() and @entries.any(entry => entry is :dish(_, _))
}

// Whether the paste has a tax, and the bill has one too. A percentage counts even with no dishes.
pub fn Reading.meets_tax(self, bill: Bill) -> Bool {
  @entries.any(entry => entry is :tax(_)) and not bill.tax.is_zero()
}

pub fn Reading.meets_tip(self, bill: Bill) -> Bool {
  @entries.any(entry => entry is :tip(_)) and not bill.tip.is_zero()
}

// Adds the dishes, and the discounts on them. A further receipt's tax and tip are added to the
// bill's, and any others replace them. If this fails, the bill may have been partly changed.
pub fn Reading.add_to(self, edit bill: Bill) {
  spec has_tax = @entries.any(entry => entry is :tax(_))
  spec has_tip = @entries.any(entry => entry is :tip(_))
  spec has_dish = @entries.any(entry => entry is :dish(_, _))
  spec both_have_dishes = has_dish and old bill.dishes.size > 0
  spec tax_kept = if both_have_dishes { old bill.tax_amount() } else { 0 }
  spec tip_kept = if both_have_dishes { old bill.tip_amount() } else { 0 }

  // What's added comes to exactly the sum that was checked.
  claim if succeeds {
    @sum()
      == bill.subtotal()
        - old bill.subtotal()
        - (bill.discounts.sum(amount_of) - (old bill.discounts).sum(amount_of))
        + (if has_tax { bill.tax_amount() - tax_kept } else { 0 })
        + (if has_tip { bill.tip_amount() - tip_kept } else { 0 })
  }

  // A receipt that has a dish takes nothing away from a bill that has one, if its discounts are
  // like pasted ones. One on the whole bill would cover the new dishes too.
  claim if succeeds and both_have_dishes and are_fixed(old bill.discounts, old bill.dishes) {
    bill.total() >= old bill.total() + @sum()
  }

  // Receipts that are pasted one after another into a new bill each add exactly their own sum.
  claim if succeeds and has_dish and old bill.has_fixed_charges() {
    bill.total() == old bill.total() + @sum() and bill.has_fixed_charges()
  }

  claim (has_tax or bill.tax == old bill.tax) and (has_tip or bill.tip == old bill.tip)
  claim if succeeds and has_tax {
    bill.tax is :amount(cents) and cents == tax_kept + @entries.sum(tax_in)
  }

  claim if succeeds and has_tip { bill.tip is :amount(_) }

  // The dishes go after the bill's own, in order and unclaimed, and nothing else changes.
  claim if succeeds {
    bill.dishes.map(name_and_price)
      == (old bill.dishes).map(name_and_price) + @entries.flat_map(dishes_in)
  }

  claim only_adds_dishes(old bill, bill)

  // So do the discounts. Each is an amount on just those dishes, and together they're no more.
  claim if succeeds {
    bill.discounts.map(name_and_off)
        == (old bill.discounts).map(name_and_off) + @entries.flat_map(discounts_in)
      and adds_own_discounts(old bill, bill)
      and @entries.sum(off_in) <= bill.subtotal() - old bill.subtotal()
  }

  // A percentage is taken of the bill's own dishes, before these join them.
  (earlier_tax, earlier_tip) = if @is_further_receipt(bill) {
    (bill.tax_amount(), bill.tip_amount())
  } else {
    (0, 0)
  }

  var tax: Int? = none, tip: Int? = none, added = Set<DishId>(), price_sum = 0, off_sum = 0
  for at, entry in @entries {
    invariant @entries[..at].sum(done => done.cents())
      == price_sum - off_sum + (tax else 0) + (tip else 0)
    invariant price_sum == bill.subtotal() - old bill.subtotal()
      and off_sum == @entries[..at].sum(off_in)
    invariant identical(bill.discounts, old bill.discounts)
    invariant are_unchosen(bill.dishes, old bill.dishes.size, bill.discounts)
    invariant every line, dish in bill.dishes {
      added.has(dish.id) == (line >= old bill.dishes.size)
    }

    invariant (tax is not none) == @entries[..at].any(done => done is :tax(_))
    invariant (tip is not none) == @entries[..at].any(done => done is :tip(_))
    invariant (tax else 0) == @entries[..at].sum(tax_in)
    invariant bill.dishes.map(name_and_price)
      == (old bill.dishes).map(name_and_price) + @entries[..at].flat_map(dishes_in)
    invariant only_adds_dishes(old bill, bill)

    match entry {
      :dish(name, price) => {
        added.add(bill.add_dish(name, price))
        price_sum += price
      }
      :discount(_, off) => off_sum += off
      :tax(cents) => tax = (tax else 0) + cents
      :tip(cents) => tip = (tip else 0) + cents
      :skipped(_) => {}
    }
  }

  if off_sum > price_sum { fail Refusal.discounts_exceed_dishes }
  @add_discounts(edit bill, :chosen(added))

  if tax is some(sum) {
    bill.tax = :amount(Cents.of(earlier_tax + sum) else fail Refusal.amount_is_too_large)
  }

  if tip is some(sum) {
    bill.tip = :amount(Cents.of(earlier_tip + sum) else fail Refusal.amount_is_too_large)
  }

  prove adds_own_discounts(old bill, bill)
  proof a_receipt_adds_its_own_sum(old bill, bill)
  prove @sum() == price_sum - off_sum + (tax else 0) + (tip else 0)
  prove if are_fixed(old bill.discounts, old bill.dishes) {
    bill.after_discounts() == old bill.after_discounts() + price_sum - off_sum
  }

  prove if are_fixed(old bill.discounts, old bill.dishes) and both_have_dishes {
    bill.tax_amount() >= old bill.tax_amount() + (tax else 0)
  }

  prove if both_have_dishes { bill.tip_amount() >= old bill.tip_amount() + (tip else 0) }
  prove if has_dish { bill.dishes.size > 0 }
  prove if has_dish and old bill.has_fixed_charges() {
    bill.tax_amount() == old bill.tax_amount() + (tax else 0)
  }

  prove if has_dish and old bill.has_fixed_charges() {
    bill.tip_amount() == old bill.tip_amount() + (tip else 0)
  }
}

fn Reading.add_discounts(self, edit bill: Bill, cover: Cover) {
  claim adds_discounts_on(cover, old bill, bill)
  claim if succeeds {
    bill.discounts.map(name_and_off)
        == (old bill.discounts).map(name_and_off) + @entries.flat_map(discounts_in)
      and bill.discounts.sum(amount_of)
        == (old bill.discounts).sum(amount_of) + @entries.sum(off_in)
  }

  for at, entry in @entries {
    invariant adds_discounts_on(cover, old bill, bill)
    invariant bill.discounts.map(name_and_off)
      == (old bill.discounts).map(name_and_off) + @entries[..at].flat_map(discounts_in)
    invariant bill.discounts.sum(amount_of)
      == (old bill.discounts).sum(amount_of) + @entries[..at].sum(off_in)

    if entry is :discount(name, off) { bill.add_discount(name, :amount(off), cover) }
  }
}

// Whether the bill is as it was, apart from some more amounts off these dishes.
spec fn adds_discounts_on(cover: Cover, was: Bill, now: Bill) -> Bool {
  (now.title, now.currency, now.tax, now.tip, now.diners, now.groups, now.ticks)
      == (was.title, was.currency, was.tax, was.tip, was.diners, was.groups, was.ticks)
    and identical(now.dishes, was.dishes)
    and now.discounts.size >= was.discounts.size
    and every at, discount in now.discounts {
      if at < was.discounts.size {
        identical(discount, was.discounts[at])
      } else {
        discount.off is :amount(_)
          and (discount.cover is :whole_bill) == (cover is :whole_bill)
          and every dish in was.dishes { discount.cover.has(dish.id) == cover.has(dish.id) }
      }
    }
}

spec fn off_in(entry: Entry) -> Int {
  if entry is :discount(_, off) { off } else { 0 }
}

spec fn name_and_off(discount: Discount) -> (Name, Charge) { (discount.name, discount.off) }

spec fn discounts_in(entry: Entry) -> [(Name, Charge)] {
  if entry is :discount(name, off) { [(name, :amount(off))] } else { [] }
}

spec fn tax_in(entry: Entry) -> Int {
  if entry is :tax(cents) { cents } else { 0 }
}

spec fn name_and_price(dish: Dish) -> (Name, Cents) { (dish.name, dish.price) }

spec fn dishes_in(entry: Entry) -> [(Name, Cents)] {
  if entry is :dish(name, price) { [(name, price)] } else { [] }
}

// This says nothing of the discounts, the tax and the tip.
spec fn only_adds_dishes(was: Bill, now: Bill) -> Bool {
  (now.title, now.currency, now.diners, now.groups, now.ticks)
      == (was.title, was.currency, was.diners, was.groups, was.ticks)
    and now.dishes.size >= was.dishes.size
    and every line, dish in now.dishes {
      if line < was.dishes.size {
        identical(dish, was.dishes[line])
      } else {
        dish.shares.is_empty()
      }
    }
}
