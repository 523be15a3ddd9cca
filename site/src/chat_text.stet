// The repayments and the slips as plain text, to paste into a chat.
import ./bill { Bill }
import ./repayments { Outcome, Row, party }
import ./slips
import ./text_direction { has_right_to_left, isolated, left_to_right }

pub fn for_everyone(bill: Bill, outcome: Outcome) -> Text {
  plain = list_lines(bill, outcome, name => name).join("\n")
  if not has_right_to_left(plain) { return plain }
  list_lines(bill, outcome, isolated).map(line => left_to_right(line)).join("\n")
}

fn list_lines(bill: Bill, outcome: Outcome, write_name: fn(Str) -> Text) -> List<Text> {
  title = write_name(bill.title else "Dinner")
  var lines: List<Text> = ["{title}: {bill.currency.show(bill.total())}"]
  rows = outcome.rows()
  for Row { repayment, is_ticked } in rows {
    from = write_name(party(bill, repayment.from).label())
    to = write_name(party(bill, repayment.to).label())
    note = if is_ticked { " (paid)" } else { "" }
    lines.push("{from} → {to}: {bill.currency.show(repayment.amount)}{note}")
  }

  if rows.is_empty() { lines.push("Nobody owes anything.") }
  lines
}

pub fn for_diner(bill: Bill, outcome: Outcome, seat: Size) -> Text {
  (diner, currency) = (bill.diners[seat], bill.currency)
  var lines: List<Text> = ["{bill.title else "Dinner"}: {diner.name}'s slip"]
  for line in slips.itemize(bill, outcome.reckoning, seat) {
    note = line.fraction.map(fraction => " ({fraction})") else ""
    lines.push("{line.label}{note}: {currency.show(line.amount)}")
  }

  lines.push("Your share: {currency.show(outcome.reckoning.share(seat))}")
  if diner.paid > 0 { lines.push("Already paid: {currency.show(diner.paid)}") }
  for errand in slips.errands(bill, outcome, seat) {
    lines.push("{errand.label}: {currency.show(errand.amount)}")
  }

  lines.join("\n")
}
