// What each diner's slip says.
import ./bill { Bill, DinerId }
import ./reckoning { Portion, Reckoning, exact_total }
import ./repayments { Outcome, party }

pub type Kind = dish | charge | treat
pub data Line { kind: Kind, label: Text, fraction: Text? = none, amount: Int }

// One thing to do, such as "Pay Ana", and for how much.
pub data Errand { is_payment: Bool, label: Text, amount: Int }

pub fn itemize(bill: Bill, reckoning: Reckoning, seat: Size) -> List<Line> {
  require seat < reckoning.bears.size and seat < reckoning.bears[seat].size
  claim result.sum(line => line.amount) == reckoning.bears[seat].sum()

  portion = reckoning.portions[seat]
  var lines = portion_lines(bill, portion, bill.diners[seat].id)
  for eater, amount in reckoning.bears[seat] {
    invariant lines.sum(line => line.amount)
      == reckoning.bears[seat][..eater].sum() + if eater <= seat { exact_total(portion) } else { 0 }

    if eater != seat and amount != 0 {
      lines.push(Line { kind: :treat, label: "Treating {bill.diners[eater].name}", amount })
    } else if eater == seat and amount != portion.total() {
      lines.push(Line {
        kind: :treat,
        label: "Treated by friends",
        amount: amount - portion.total(),
      })
    }
  }

  lines
}

// Lists a diner's portion, or the unclaimed one if `diner` is none. A dish that they shared is
// listed even if it cost them nothing.
pub fn portion_lines(bill: Bill, portion: Portion, diner: DinerId?) -> List<Line> {
  claim result.sum(line => line.amount) == exact_total(portion)

  var lines = List<Line>()
  for at, amount in portion.dishes {
    invariant lines.sum(line => line.amount) == portion.dishes[..at].sum()

    dish = bill.dishes[at]
    if diner is some(id) and dish.shares_of(id) > 0 {
      lines.push(Line {
        kind: :dish,
        label: dish.name,
        fraction: bill.fraction_of(dish, id),
        amount,
      })
    } else if amount != 0 {
      lines.push(Line { kind: :dish, label: dish.name, amount })
    }
  }

  if portion.tax != 0 {
    lines.push(Line { kind: :charge, label: "Tax", amount: portion.tax })
  }

  if portion.tip != 0 {
    lines.push(Line { kind: :charge, label: "Tip", amount: portion.tip })
  }

  lines
}

pub fn errands(bill: Bill, outcome: Outcome, seat: Size) -> List<Errand> {
  outcome.repayments_by_payer().filter(it => it.from == seat or it.to == seat).map(repayment => {
    is_payment = repayment.from == seat
    label = if is_payment {
      "Pay {in_words(bill, repayment.to)}"
    } else {
      "Get from {in_words(bill, repayment.from)}"
    }

    Errand { is_payment, label, amount: repayment.amount }
  })
}

fn in_words(bill: Bill, number: Size) -> Text {
  match party(bill, number) {
    :diner(diner) => diner.name
    :unclaimed => "whoever claims the rest"
    :restaurant => "the restaurant"
  }
}
