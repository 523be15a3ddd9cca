// What each diner's slip says.
import ./bill { Bill, DinerId }
import ./discounts { Discount }
import ./reckoning { Portion, Reckoning, exact_total }
import ./repayments { Outcome, Row, party, work_out }
import ./settling { Transfer, net_paid }

pub type Kind = dish | discount | charge | treat
pub data Line { kind: Kind, label: Text, fraction: Text? = none, amount: Int }

// One thing to do or that's been done, such as "Pay Ana" or "Paid Ana", and for how much.
pub data Errand { is_payment: Bool, label: Text, amount: Int }

pub fn itemize(bill: Bill, reckoning: Reckoning, seat: Size) -> List<Line> {
  require seat < reckoning.bears.size and seat < reckoning.bears[seat].size
  require reckoning.portions.size == bill.diners.size == reckoning.bears[seat].size
  require reckoning.portions[seat].dishes.size == bill.dishes.size
  require reckoning.portions[seat].savings.size == bill.discounts.size
  claim result.sum(line => line.amount) == reckoning.bears[seat].sum()

  // A slip has the diner's own dishes, savings, tax, tip and treats, and nothing else.
  spec own = reckoning.portions[seat]
  claim result
    == dish_lines(bill, own.dishes, bill.diners[seat].id)
      + saving_lines(bill.discounts_in_order(), own.savings)
      + charge_lines(own)
      + treat_lines(bill, reckoning.bears[seat], own, seat)

  portion = reckoning.portions[seat]
  var lines = portion_lines(bill, portion, bill.diners[seat].id)
  for eater, amount in reckoning.bears[seat] {
    invariant lines.sum(line => line.amount)
      == reckoning.bears[seat][..eater].sum() + if eater <= seat { exact_total(portion) } else { 0 }
    invariant lines
      == dish_lines(bill, own.dishes, bill.diners[seat].id)
        + saving_lines(bill.discounts_in_order(), own.savings)
        + charge_lines(own)
        + treat_lines(bill, reckoning.bears[seat][..eater], own, seat)

    if eater != seat and amount != 0 {
      lines.push(Line { kind: :treat, label: "Treating {bill.diners[eater].name}", amount })
    } else if eater == seat and amount != portion.total() {
      lines.push(Line {
        kind: :treat,
        label: "Treated by friends",
        amount: amount - portion.total(),
      })
    }
  }

  lines
}

// Lists a diner's portion, or the unclaimed one if `diner` is none. A dish that they shared is
// listed even if it cost them nothing.
pub fn portion_lines(bill: Bill, portion: Portion, diner: DinerId?) -> List<Line> {
  require portion.dishes.size == bill.dishes.size and portion.savings.size == bill.discounts.size
  claim result.sum(line => line.amount) == exact_total(portion)
  claim result
    == dish_lines(bill, portion.dishes, diner)
      + saving_lines(bill.discounts_in_order(), portion.savings)
      + charge_lines(portion)

  var lines = List<Line>()
  for at, amount in portion.dishes {
    invariant lines.sum(line => line.amount) == portion.dishes[..at].sum()
    invariant lines == dish_lines(bill, portion.dishes[..at], diner)

    dish = bill.dishes[at]
    if diner is some(id) and dish.shares_of(id) > 0 {
      lines.push(Line {
        kind: :dish,
        label: dish.name,
        fraction: bill.fraction_of(dish, id),
        amount,
      })
    } else if amount != 0 {
      lines.push(Line { kind: :dish, label: dish.name, amount })
    }
  }

  ordered = bill.discounts_in_order()
  for turn, savings in portion.savings {
    invariant lines.sum(line => line.amount)
      == portion.dishes.sum() - portion.savings[..turn].sum(row => row.sum())
    invariant lines
      == dish_lines(bill, portion.dishes, diner) + saving_lines(ordered, portion.savings[..turn])

    amount = -savings.sum()
    if amount != 0 {
      lines.push(Line { kind: :discount, label: ordered[turn].name, amount })
    }
  }

  if portion.tax != 0 {
    lines.push(Line { kind: :charge, label: "Tax", amount: portion.tax })
  }

  if portion.tip != 0 {
    lines.push(Line { kind: :charge, label: "Tip", amount: portion.tip })
  }

  lines
}

// Each dish that was shared or costs something, in the receipt's order, beside its own part.
pub spec fn dish_lines(bill: Bill, parts: [Int], diner: DinerId?) -> [Line] {
  require parts.size <= bill.dishes.size

  amount = parts.last() else return []
  (earlier, dish) = (dish_lines(bill, parts[..parts.size - 1], diner), bill.dishes[parts.size - 1])
  if diner is some(id) and dish.shares_of(id) > 0 {
    return earlier
      + [Line { kind: :dish, label: dish.name, fraction: bill.fraction_of(dish, id), amount }]
  }

  earlier + line_unless_zero(:dish, dish.name, amount)
}

// Each discount that saved something, by name, beside that saving as a negative amount.
pub spec fn saving_lines(ordered: [Discount], savings: [List<Int>]) -> [Line] {
  require savings.size <= ordered.size

  row = savings.last() else return []
  turn = savings.size - 1
  saving_lines(ordered, savings[..turn])
    + line_unless_zero(:discount, ordered[turn].name, -row.sum())
}

pub spec fn charge_lines(portion: Portion) -> [Line] {
  line_unless_zero(:charge, "Tax", portion.tax) + line_unless_zero(:charge, "Tip", portion.tip)
}

pub spec fn treat_lines(bill: Bill, borne: [Int], own: Portion, seat: Int) -> [Line] {
  require borne.size <= bill.diners.size

  amount = borne.last() else return []
  eater = borne.size - 1
  treat_lines(bill, borne[..eater], own, seat)
    + if eater == seat {
      line_unless_zero(:treat, "Treated by friends", amount - exact_total(own))
    } else {
      line_unless_zero(:treat, "Treating {bill.diners[eater].name}", amount)
    }
}

spec fn line_unless_zero(kind: Kind, label: Text, amount: Int) -> [Line] {
  // A proof's numbers have no limit, but a Line's do.
  fits = Int.min_value() <= amount <= Int.max_value()
  if amount != 0 and fits { [Line { kind, label, amount }] } else { [] }
}

pub fn errands(bill: Bill, outcome: Outcome, seat: Size) -> List<Errand> {
  // There's an errand for each of the diner's repayments, with its direction, name and amount, and
  // it's told as done just if it's ticked.
  claim result.size
    == outcome.ticked.count(it => it.from == seat or it.to == seat)
      + outcome.unticked.count(it => it.from == seat or it.to == seat)
  claim every repayment in outcome.ticked {
    if repayment.from == seat or repayment.to == seat {
      any errand in result { tells_of(errand, repayment, true, bill, seat) }
    }
  }

  claim every repayment in outcome.unticked {
    if repayment.from == seat or repayment.to == seat {
      any errand in result { tells_of(errand, repayment, false, bill, seat) }
    }
  }

  claim every errand in result {
    (any repayment in outcome.ticked { tells_of(errand, repayment, true, bill, seat) })
      or (any repayment in outcome.unticked { tells_of(errand, repayment, false, bill, seat) })
  }

  claim if outcome.ticked.all(it => it.from != it.to)
      and outcome.unticked.all(it => it.from != it.to) {
    result.sum(outlay) == net_paid(outcome.ticked, seat) + net_paid(outcome.unticked, seat)
  }

  errands_in(bill, outcome.rows(), seat)
}

fn errands_in(bill: Bill, rows: [Row], seat: Size) -> List<Errand> {
  spec listed = rows.map(row => row.repayment)
  claim result.size == listed.count(it => it.from == seat or it.to == seat)
  claim every row in rows {
    if row.repayment.from == seat or row.repayment.to == seat {
      any errand in result { tells_of(errand, row.repayment, row.is_ticked, bill, seat) }
    }
  }

  claim every errand in result {
    any row in rows { tells_of(errand, row.repayment, row.is_ticked, bill, seat) }
  }

  claim if listed.all(it => it.from != it.to) { result.sum(outlay) == net_paid(listed, seat) }

  rows
    .filter(row => row.repayment.from == seat or row.repayment.to == seat)
    .map(row => errand_for(bill, row, seat))
}

fn errand_for(bill: Bill, row: Row, seat: Size) -> Errand {
  is_payment = row.repayment.from == seat
  other = if is_payment { row.repayment.to } else { row.repayment.from }
  label = "{verb(is_payment, row.is_ticked)} {in_words(bill, other)}"
  Errand { is_payment, label, amount: row.repayment.amount }
}

table verb(is_payment: Bool, is_ticked: Bool) -> Str {
  true  | false => "Pay"
  true  | true  => "Paid"
  false | false => "Get from"
  false | true  => "Got from"
}

fn in_words(bill: Bill, number: Size) -> Text {
  match party(bill, number) {
    :diner(diner) => diner.name
    :unclaimed => "whoever claims the rest"
    :restaurant => "the restaurant"
  }
}

pub spec fn outlay(errand: Errand) -> Int {
  if errand.is_payment { errand.amount } else { -errand.amount }
}

pub spec fn tells_of(
  errand: Errand,
  repayment: Transfer,
  is_ticked: Bool,
  bill: Bill,
  seat: Int,
) -> Bool {
  (payer, receiver) = (name_on_slip(bill, repayment.from), name_on_slip(bill, repayment.to))
  errand.amount == repayment.amount
    and if errand.is_payment {
      repayment.from == seat
        and errand.label == if is_ticked { "Paid {receiver}" } else { "Pay {receiver}" }
    } else {
      repayment.to == seat
        and errand.label == if is_ticked { "Got from {payer}" } else { "Get from {payer}" }
    }
}

// The parties are numbered as in the claims of `work_out`.
spec fn name_on_slip(bill: Bill, number: Size) -> Str {
  if number < bill.diners.size { return bill.diners[number].name }
  if number == bill.diners.size { "whoever claims the rest" } else { "the restaurant" }
}

// A diner who does what their slip says ends up having paid exactly what its lines add up to.
pub proof fn following_a_slip_pays_for_it(bill: Bill, seat: Size) {
  require seat < bill.diners.size
  claim if work_out(bill) returns outcome
      and itemize(bill, outcome.reckoning, seat) returns lines
      and errands(bill, outcome, seat) returns to_do {
    bill.diners[seat].paid + to_do.sum(outlay) == lines.sum(line => line.amount)
  }
}
