// The changes that can be made to a bill. Another tab may have removed the diner or the dish that a
// change names, and then the change does nothing.
part of bill

pub fn Bill.add_diner(edit self, name: Name) -> ignorable DinerId {
  claim fails
    == (old @diners.size == max_diners
      or old @is_out_of_ids()
      or is_reserved(name)
      or old @is_taken(name, DinerId(@next_id)))
  claim if fails { identical(self, old self) }
  claim if succeeds {
    @diners.last() == Diner { id: result, name }
      and keeps_diners(@diners[..@diners.size - 1], old @diners, result)
      and keeps_groups(@groups, old @groups, result)
  }

  claim @changes_only([:diners, :groups], old self)
  claim never panics

  // A newcomer has no share of anything, is in no group, and is excused from no treat.
  claim if succeeds {
    every dish in @dishes { dish.shares_of(result) == 0 }
  }

  claim if succeeds { @groups.all(group => not group.members.has(result)) }
  claim if succeeds { @diners.all(diner => not diner.excused.has(result)) }

  if @diners.size >= max_diners { fail Refusal.table_is_full }
  if @is_out_of_ids() { fail Refusal.out_of_ids }
  id = DinerId(@next_id)
  check_not_reserved(name)
  @check_name(id, name)
  @next_id += 1

  // An edited link may have named this id already.
  @unlist(id)
  prove keeps_diners(@diners, old @diners, id)
  @diners.push(Diner { id, name })
  id
}

pub fn Bill.rename_diner(edit self, id: DinerId, name: Name) {
  claim fails == (old @is_taken(name, id) or (is_reserved(name) and not old @has_name(id, name)))
  claim if fails { identical(self, old self) }
  claim if succeeds {
    @changes_only_diner(id, old self, was => Diner { ..was, name })
  }

  // Only a diner who had a reserved name ends up with it, and at most its spaces are tidied.
  claim every seat, was in old @diners {
    now = @diners[seat].name
    if is_reserved(now) { now == was.name or read_name(was.name) == now }
  }

  if not @has_name(id, name) { check_not_reserved(name) }
  @check_name(id, name)
  @diners[@seat_of(id) else return].name = name
}

// Their shares go with them, so a dish that only they had is unclaimed again.
pub fn Bill.remove_diner(edit self, id: DinerId) {
  claim fails == any tick in old @ticks { tick.from == id or tick.to == id }
  claim if succeeds { not @is_seated(id) }
  claim if fails or not old @is_seated(id) { identical(self, old self) }
  claim @changes_only([:diners, :dishes, :groups], old self)

  // The others keep their order, their payments, their treats, their shares and their groups.
  spec others = (old @diners).filter(diner => diner.id != id)
  claim if succeeds { keeps_diners(@diners, others, id) }
  claim keeps_groups(@groups, old @groups, id)
  claim @dishes.size == old @dishes.size and every line, was in old @dishes {
    dish = @dishes[line]
    (dish.id, dish.name, dish.price) == (was.id, was.name, was.price)
      and every other: DinerId { other == id or dish.shares_of(other) == was.shares_of(other) }
  }

  seat = @seat_of(id) else return
  if @ticks.any(tick => tick.from == id or tick.to == id) {
    fail Refusal.named_by_tick(@diners[seat].name)
  }

  prove others == @diners.without(seat)
  for edit dish in @dishes { dish.shares.swap_remove(id) }
  @diners.remove(seat)
  @unlist(id)
}

fn Bill.unlist(edit self, id: DinerId) {
  claim every diner in @diners { not diner.excused.has(id) }

  for edit group in @groups { group.members.retain(other => other != id) }
  for edit diner in @diners { diner.excused.retain(other => other != id) }
}

// Whether the diners are as they were, apart from whether they excuse this one.
spec fn keeps_diners(diners: [Diner], before: [Diner], id: DinerId) -> Bool {
  diners.size == before.size and every at, was in before {
    diner = diners[at]
    diner == Diner { ..was, excused: diner.excused }
      and has_same_others(diner.excused, was.excused, id)
  }
}

// Whether the groups are as they were, apart from whether this diner is in them.
spec fn keeps_groups(groups: [Group], before: [Group], id: DinerId) -> Bool {
  groups.size == before.size and every at, was in before {
    group = groups[at]
    group == Group { ..was, members: group.members }
      and has_same_others(group.members, was.members, id)
  }
}

spec fn has_same_others(now: [DinerId], was: [DinerId], id: DinerId) -> Bool {
  every other: DinerId { other == id or now.has(other) == was.has(other) }
}

pub fn Bill.set_paid(edit self, id: DinerId, paid: Cents) {
  claim @changes_only_diner(id, old self, was => Diner { ..was, paid })

  @diners[@seat_of(id) else return].paid = paid
}

pub fn Bill.pay_rest(edit self, id: DinerId) {
  spec rest = max(old @total() - old @paid(), 0)
  claim fails == any was in old @diners { was.id == id and was.paid + rest > money.max_cents }
  claim if fails { identical(self, old self) }
  claim @changes_only([:diners], old self) and @diners.size == old @diners.size
  claim if succeeds {
    every seat, was in old @diners {
      now = @diners[seat]
      now == Diner { ..was, paid: now.paid }
        and now.paid == was.paid + if was.id == id { rest } else { 0 }
    }
  }

  so_far = @diner(id)?.paid else return
  @set_paid(id, Cents.of(so_far + max(@unpaid(), 0)) else fail Refusal.amount_is_too_large)
}

pub fn Bill.leave_change_as_tip(edit self) {
  claim fails == (old @tip_amount() + max(old @paid() - old @total(), 0) > money.max_cents)
  claim if fails { identical(self, old self) } else { @total() == max(old @total(), @paid()) }
  claim @changes_only([:tip], old self)

  tip = @tip_amount() + max(-@unpaid(), 0)
  @tip = :amount(Cents.of(tip) else fail Refusal.amount_is_too_large)
}

pub fn Bill.set_treat(edit self, id: DinerId, is_guest: Bool, excused: [DinerId] = []) {
  claim @changes_only_diner(id, old self, was => Diner {
    ..was,
    is_guest,
    excused: if is_guest { excused } else { [] },
  })

  edit diner = @diners[@seat_of(id) else return]
  diner.is_guest = is_guest
  diner.excused = if is_guest { excused.list() } else { [] }
}

pub fn Bill.add_dish(edit self, name: Name, price: Cents) -> ignorable DishId {
  claim fails == (old @dishes.size == max_dishes or old @is_out_of_ids())
  claim if fails { identical(self, old self) }
  claim if succeeds {
    identical(@dishes, old @dishes + [Dish { id: result, name, price }])
  }

  // Only a discount on the whole bill covers it.
  claim if succeeds {
    every discount in @discounts {
      discount.cover.has(result) == (discount.cover is :whole_bill)
    }
  }

  claim @changes_only([:dishes], old self)
  claim never panics

  if @dishes.size >= max_dishes { fail Refusal.receipt_is_full }
  if @is_out_of_ids() { fail Refusal.out_of_ids }
  id = DishId(@next_id)
  @next_id += 1
  @dishes.push(Dish { id, name, price })
  id
}

pub fn Bill.correct_dish(edit self, id: DishId, name: Name, price: Cents) {
  claim @dishes
    == (old @dishes).map(was => if was.id == id { Dish { ..was, name, price } } else { was })
  claim @changes_only([:dishes], old self)

  edit dish = @dishes[@line_of(id) else return]
  dish.name = name
  dish.price = price
}

pub fn Bill.remove_dish(edit self, id: DishId) {
  claim @dishes == (old @dishes).filter(dish => dish.id != id)
  claim @changes_only([:dishes], old self)

  @dishes.remove(@line_of(id) else return)
}

// Gives a diner more shares of a dish, or takes some back if `count` is negative.
pub fn Bill.serve(edit self, id: DishId, diner: DinerId, count: Int = 1) {
  claim @changes_only_shares(id, old self)
  claim every line, was in old @dishes {
    every other in @diners {
      had = was.shares_of(other.id)
      is_served = was.id == id and other.id == diner
      @dishes[line].shares_of(other.id)
        == if is_served { (had + count).clamp(0, max_shares) } else { had }
    }
  }

  if @seat_of(diner) is none { return }
  edit dish = @dishes[@line_of(id) else return]
  shares = (dish.shares_of(diner) + count).clamp(0, max_shares)
  if shares == 0 { dish.shares.swap_remove(diner) } else { dish.shares[diner] = shares }
}

// Gives a share to each of these diners who has none yet, so doing it twice changes nothing.
pub fn Bill.pass_around(edit self, id: DishId, diners: [DinerId]) {
  claim @changes_only_shares(id, old self)
  claim every line, was in old @dishes {
    every other in @diners {
      had = was.shares_of(other.id)
      is_served = was.id == id and diners.has(other.id)
      @dishes[line].shares_of(other.id) == if is_served { max(had, 1) } else { had }
    }
  }

  for at, diner in diners {
    invariant every line, was in old @dishes {
      every other in @diners {
        had = was.shares_of(other.id)
        is_served = was.id == id and diners[..at].has(other.id)
        @dishes[line].shares_of(other.id) == if is_served { max(had, 1) } else { had }
      }
    }

    if @dish(id)?.shares_of(diner) == 0 { @serve(id, diner) }
  }
}

// If only some of the shares arrived, the dish would cost more for everyone else who had it.
pub fn Bill.move_shares(edit self, id: DishId, from: DinerId, to: DinerId) {
  spec can_move = from != to and old @is_seated(to)
  claim fails == any was in old @dishes {
    can_move and was.id == id and was.shares_of(from) + was.shares_of(to) > max_shares
  }

  claim if fails or not can_move { identical(self, old self) }
  claim @changes_only_shares(id, old self)
  claim every line, was in old @dishes {
    dish = @dishes[line]
    if succeeds and can_move and was.id == id {
      dish.shares_of(from) == 0
        and dish.shares_of(to) == was.shares_of(from) + was.shares_of(to)
        and every other in @diners {
          other.id == from or other.id == to or dish.shares_of(other.id) == was.shares_of(other.id)
        }
    }
  }

  if @seat_of(to) is none or from == to { return }
  dish = @dish(id) else return
  count = dish.shares_of(from)
  if dish.shares_of(to) + count > max_shares { fail Refusal.too_many_shares }
  @serve(id, from, count: -count)
  @serve(id, to, count: count)
}

pub fn Bill.unclaim(edit self, id: DishId) {
  claim @changes_only_shares(id, old self)
  claim every dish in @dishes { dish.id != id or dish.shares.is_empty() }

  @dishes[@line_of(id) else return].shares.clear()
}

pub fn Bill.add_group(edit self, name: Name, members: [DinerId]) {
  claim fails == (old @groups.size == max_groups or old @is_out_of_ids())
  claim if fails { identical(self, old self) }
  claim if succeeds {
    @groups == old @groups + [Group { id: GroupId(old @next_id), name, members }]
  }

  claim @changes_only([:groups], old self)
  claim never panics

  if @groups.size >= max_groups { fail Refusal.too_many_groups }
  if @is_out_of_ids() { fail Refusal.out_of_ids }
  id = GroupId(@next_id)
  @next_id += 1
  @groups.push(Group { id, name, members })
}

pub fn Bill.change_group(edit self, id: GroupId, name: Name, members: [DinerId]) {
  claim @groups
    == (old @groups).map(was => if was.id == id { Group { id, name, members } } else { was })
  claim @changes_only([:groups], old self)

  @groups[@place_of_group(id) else return] = Group { id, name, members }
}

pub fn Bill.remove_group(edit self, id: GroupId) {
  claim @groups == (old @groups).filter(group => group.id != id)
  claim @changes_only([:groups], old self)

  @groups.remove(@place_of_group(id) else return)
}

pub fn Bill.add_discount(edit self, name: Name, off: Charge, cover: Cover) {
  claim fails
    == (old @discounts.size == max_discounts or old @is_out_of_ids() or old @chooses_none(cover))
  claim if fails { identical(self, old self) }
  claim if succeeds {
    identical(
      @discounts,
      old @discounts
        + [Discount { id: DiscountId(old @next_id), name, off, cover: old @on_receipt(cover) }],
    )
  }

  claim @changes_only([:discounts], old self)
  claim never panics

  if @discounts.size >= max_discounts { fail Refusal.too_many_discounts }
  if @is_out_of_ids() { fail Refusal.out_of_ids }
  if @chooses_none(cover) { fail Refusal.no_dish_is_chosen }
  discount = Discount { id: DiscountId(@next_id), name, off, cover: @on_receipt(cover) }
  @next_id += 1
  @discounts.push(discount)
}

// The discount keeps its place in the order that they were added.
pub fn Bill.change_discount(edit self, id: DiscountId, name: Name, off: Charge, cover: Cover) {
  spec changed = Discount { id, name, off, cover: old @on_receipt(cover) }
  claim fails == old @chooses_none(cover)
  claim if fails { identical(self, old self) }
  claim if succeeds {
    @discounts == (old @discounts).map(was => if was.id == id { changed } else { was })
  }

  claim @changes_only([:discounts], old self)

  if @chooses_none(cover) { fail Refusal.no_dish_is_chosen }
  discount = Discount { id, name, off, cover: @on_receipt(cover) }
  @discounts[@place_of_discount(id) else return] = discount
}

pub fn Bill.remove_discount(edit self, id: DiscountId) {
  claim @discounts == (old @discounts).filter(discount => discount.id != id)
  claim @changes_only([:discounts], old self)

  @discounts.remove(@place_of_discount(id) else return)
}

pub fn Bill.tick(edit self, from: DinerId, to: DinerId, amount: Int) {
  require from != to and amount > 0
  spec are_seated = old @is_seated(from) and old @is_seated(to)
  claim fails == (are_seated and (old @ticks.size == max_ticks or amount > money.max_cents))
  claim if fails or not are_seated { identical(self, old self) }
  claim if succeeds and are_seated { @ticks == old @ticks + [Tick { from, to, amount }] }
  claim @changes_only([:ticks], old self) and reckon(self) == reckon(old self)
  claim never panics

  if @seat_of(from) is none or @seat_of(to) is none { return }
  if @ticks.size >= max_ticks { fail Refusal.too_many_ticks }
  @ticks.push(Tick { from, to, amount: Cents.of(amount) else fail Refusal.amount_is_too_large })
}

// If the same amount was handed over twice, this takes back just the later one.
pub fn Bill.untick(edit self, from: DinerId, to: DinerId, amount: Int) {
  claim if every was in old @ticks { (was.from, was.to, Int(was.amount)) != (from, to, amount) } {
    identical(self, old self)
  } else {
    any at, was in old @ticks {
      (was.from, was.to, Int(was.amount)) == (from, to, amount)
        and @ticks == (old @ticks).without(at)
    }
  }

  claim @changes_only([:ticks], old self) and reckon(self) == reckon(old self)

  at = @ticks.find_last_where(it => it.from == from and it.to == to and it.amount == amount)
  @ticks.remove(at else return)
}

fn Bill.chooses_none(self, cover: Cover) -> Bool {
  cover is :chosen(_) and not @dishes.any(dish => cover.has(dish.id))
}

// Leaves out any chosen dish that isn't on the receipt.
fn Bill.on_receipt(self, cover: Cover) -> Cover {
  claim (result is :whole_bill) == (cover is :whole_bill)
  claim every dish in @dishes { result.has(dish.id) == cover.has(dish.id) }

  :chosen(ids) = cover else return :whole_bill
  :chosen(ids.filter(id => @dishes.any(dish => dish.id == id)))
}

fn Bill.place_of_discount(self, id: DiscountId) -> Int? { @discounts.find_where(it => it.id == id) }
fn Bill.place_of_group(self, id: GroupId) -> Int? { @groups.find_where(group => group.id == id) }
pub fn Bill.seat_of(self, id: DinerId) -> Int? { @diners.find_where(diner => diner.id == id) }
fn Bill.line_of(self, id: DishId) -> Int? { @dishes.find_where(dish => dish.id == id) }

// Only a link that was edited gets this far.
fn Bill.is_out_of_ids(self) -> Bool { @next_id == Int.max_value() }

fn Bill.check_name(self, id: DinerId, name: Name) {
  for other in @diners {
    if other.id != id and is_same_name(other.name, name) { fail Refusal.name_is_taken(other.name) }
  }
}

fn check_not_reserved(name: Name) {
  if is_same_name(restaurant_name, name) { fail Refusal.name_is_reserved(restaurant_name) }
  if is_same_name(unclaimed_name, name) { fail Refusal.name_is_reserved(unclaimed_name) }
}

// Whether this is the diner's name already, as it would be read from a field that showed it.
fn Bill.has_name(self, id: DinerId, name: Name) -> Bool {
  @diners.any(diner => diner.id == id and read_name(diner.name) == name)
}

spec fn Bill.is_seated(self, id: DinerId) -> Bool { @diners.any(diner => diner.id == id) }

pub type Part = tax | tip | diners | dishes | groups | discounts | ticks

// Whether the rest of the bill is as it was.
pub spec fn Bill.changes_only(self, parts: [Part], was: Bill) -> Bool {
  (@title, @currency) == (was.title, was.currency)
    and (parts.has(:tax) or @tax == was.tax)
    and (parts.has(:tip) or @tip == was.tip)
    and (parts.has(:diners) or @diners == was.diners)
    and (parts.has(:dishes) or identical(@dishes, was.dishes))
    and (parts.has(:groups) or @groups == was.groups)
    and (parts.has(:discounts) or identical(@discounts, was.discounts))
    and (parts.has(:ticks) or @ticks == was.ticks)
}

// Whether the bill is as it was, apart from this change to one diner.
spec fn Bill.changes_only_diner(self, id: DinerId, was: Bill, change: fn(Diner) -> Diner) -> Bool {
  @changes_only([:diners], was)
    and @diners.size == was.diners.size
    and every seat, diner in was.diners {
      @diners[seat] == if diner.id == id { change(diner) } else { diner }
    }
}

// Whether the bill is as it was, apart from the shares of one dish.
spec fn Bill.changes_only_shares(self, id: DishId, was: Bill) -> Bool {
  @changes_only([:dishes], was)
    and @dishes.size == was.dishes.size
    and every line, dish in was.dishes {
      now = @dishes[line]
      identical(now, if dish.id == id { Dish { ..dish, shares: now.shares } } else { dish })
    }
}
