// The repayments and the slips as plain text, to paste into a chat.
import ./bill { Bill }
import ./repayments { Outcome, Row, party }
import ./slips

pub fn for_everyone(bill: Bill, outcome: Outcome) -> Text {
  var lines: List<Text> = ["{bill.title else "Dinner"}: {bill.currency.show(bill.total())}"]
  rows = outcome.rows()
  for Row { repayment, is_ticked } in rows {
    (from, to) = (party(bill, repayment.from), party(bill, repayment.to))
    note = if is_ticked { " (paid)" } else { "" }
    lines.push("{from.label()} → {to.label()}: {bill.currency.show(repayment.amount)}{note}")
  }

  if rows.is_empty() { lines.push("Nobody owes anything.") }
  lines.join("\n")
}

pub fn for_diner(bill: Bill, outcome: Outcome, seat: Size) -> Text {
  (diner, currency) = (bill.diners[seat], bill.currency)
  var lines: List<Text> = ["{bill.title else "Dinner"}: {diner.name}'s slip"]
  for line in slips.itemize(bill, outcome.reckoning, seat) {
    note = line.fraction.map(fraction => " ({fraction})") else ""
    lines.push("{line.label}{note}: {currency.show(line.amount)}")
  }

  lines.push("Your share: {currency.show(outcome.reckoning.share(seat))}")
  if diner.paid > 0 { lines.push("Already paid: {currency.show(diner.paid)}") }
  for errand in slips.errands(bill, outcome, seat) {
    lines.push("{errand.label}: {currency.show(errand.amount)}")
  }

  lines.join("\n")
}
