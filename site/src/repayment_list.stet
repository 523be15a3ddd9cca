// The short list of who pays back whom.
import icons { Icon }
import ./diner_badge { DinerBadge }
import ./dinner { show }
import ./repayments { Row, party }

pub view RepaymentList() {
  live rows = dinner.outcome.rows()
  live unclaimed = dinner.outcome.reckoning.unclaimed.total()

  <section class="panel" aria-labelledby="repayments-title">
    <h3 id="repayments-title">"Who pays back whom"</h3>
    if @rows.is_empty() { <p class="muted">"Nobody owes anything."</p> }
    <ul class="repayments">
      // A row that changes is drawn anew, so a click that began on it can't tick other money.
      for at, row in @rows key (at, row.repayment.from, row.repayment.to, row.repayment.amount) {
        repayment = row.repayment
        <li class.ticked={row.is_ticked}>
          <span><Checkbox row={row}/></span>
          <PartyName number={repayment.from}/>
          <span class="arrow" role="img" aria-label="pays"><Icon name={icons.move_right}/></span>
          <PartyName number={repayment.to}/>
          <b class="figure">{show(repayment.amount)}</b>
        </li>
      }
    </ul>
    <div role="status">
      if not dinner.outcome.ticked.is_empty() { <StillToPay/> }
    </div>
    if @unclaimed > 0 {
      <p class="status warning">
        "{show(@unclaimed)} is unclaimed, with its tax and tip. Hand it out before you settle."
      </p>
    }
  </section>
}

// Only a repayment between two diners has one.
view Checkbox(row: Row) {
  :diner(from) = party(dinner.bill, row.repayment.from) else return
  :diner(to) = party(dinner.bill, row.repayment.to) else return
  amount = row.repayment.amount

  // If another tab has just ticked this row, ticking it again would count the money twice.
  <label class="box">
    <input
      type="checkbox"
      aria-label="{from.name} has paid {to.name} {show(amount)}"
      checked={row.is_ticked}
      on.change={_ = dinner.change_as_shown(bill => if checked {
        bill.tick(from.id, to.id, amount)
      } else {
        bill.untick(from.id, to.id, amount)
      })}
    />
  </label>
}

view StillToPay() {
  live unticked = dinner.outcome.unticked

  if @unticked.is_empty() {
    <p class="status success">"Everyone is square"</p>
  } else {
    <p class="status">"{show(@unticked.sum(repayment => repayment.amount))} still to pay"</p>
  }
}

view PartyName(number: Size) {
  live who = party(dinner.bill, number)

  <span class="party">
    match @who {
      :diner(diner) => <DinerBadge diner={diner}/>
      :unclaimed => <span class="avatar outsider"><Icon name={icons.utensils}/></span>
      :restaurant => <span class="avatar outsider"><Icon name={icons.store}/></span>
    }
    <span class="name">{@who.label()}</span>
  </span>
}
