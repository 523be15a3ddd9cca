// The short list of who pays back whom.
import icons { Icon }
import ./diner_badge { DinerBadge }
import ./dinner { show }
import ./repayments { party }

pub view RepaymentList() {
  live repayments = dinner.outcome.rows().map(row => row.repayment)
  live unclaimed = dinner.outcome.reckoning.unclaimed.total()

  <section class="panel" aria-labelledby="repayments-title">
    <h3 id="repayments-title">"Who pays back whom"</h3>
    if @repayments.is_empty() { <p class="muted">"Nobody owes anything."</p> }
    <ul class="repayments">
      for repayment in @repayments key (repayment.from, repayment.to) {
        <li>
          <PartyName number={repayment.from}/>
          <span class="arrow" role="img" aria-label="pays"><Icon name={icons.move_right}/></span>
          <PartyName number={repayment.to}/>
          <b class="figure">{show(repayment.amount)}</b>
        </li>
      }
    </ul>
    if @unclaimed > 0 {
      <p class="status warning">
        "{show(@unclaimed)} is unclaimed, with its tax and tip. Hand it out before you settle."
      </p>
    }
  </section>
}

view PartyName(number: Size) {
  live who = party(dinner.bill, number)

  <span class="party">
    match @who {
      :diner(diner) => <DinerBadge diner={diner}/>
      :unclaimed => <span class="avatar outsider"><Icon name={icons.utensils}/></span>
      :restaurant => <span class="avatar outsider"><Icon name={icons.store}/></span>
    }
    <span class="name">{@who.label()}</span>
  </span>
}
