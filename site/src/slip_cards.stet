// Everyone's itemized slip, and one more for what's unclaimed.
import icons { Icon }
import ./bill { Diner }
import ./chat_text
import ./diner_badge { DinerBadge, hue_of }
import ./dinner { show }
import ./send_menu
import ./slips { Line }

pub view Slips() {
  live unclaimed = dinner.outcome.reckoning.unclaimed
  live unclaimed_lines = slips.portion_lines(dinner.bill, @unclaimed, none)
  live claimed = dinner.outcome.reckoning.bears.sum(row => row.sum())

  <section class="chapter" aria-labelledby="slips-title">
    <header>
      <h2 id="slips-title">"Everyone's slips"</h2>
      <p class="tally">
        "{show(@claimed)} on slips"
        if @unclaimed.total() > 0 { " + {show(@unclaimed.total())} unclaimed" }
        " = the {show(dinner.total)} bill"
      </p>
    </header>
    <div class="slips">
      for seat, diner in dinner.bill.diners { <Slip seat={seat} diner={diner}/> }
      if not @unclaimed_lines.is_empty() {
        <article class="slip paper unclaimed" aria-label="Unclaimed">
          <header><h3>"Unclaimed"</h3></header>
          <Lines lines={@unclaimed_lines}/>
          <Entry class="sum" label="Nobody's yet" amount={@unclaimed.total()}/>
        </article>
      }
    </div>
  </section>
}

view Slip(seat: Size, diner: Diner) {
  live errands = slips.errands(dinner.bill, dinner.outcome, seat)

  fn copy_slip() {
    send_menu.copy_text(
      "{diner.name}'s slip",
      chat_text.for_diner(dinner.bill, dinner.outcome, seat),
    )
  }

  <article class="slip paper colored" style.--hue={hue_of(diner)} aria-label={diner.name}>
    <header>
      <DinerBadge diner={diner}/>
      <h3>{diner.name}</h3>
      <button
        class="ghost icon small"
        aria-label="Copy {diner.name}'s slip"
        data-tip="Copy as text"
        on.click={copy_slip()}
      >
        <Icon name={icons.clipboard_copy}/>
      </button>
    </header>
    <Lines lines={slips.itemize(dinner.bill, dinner.outcome.reckoning, seat)}/>
    <Entry class="sum" label="Your share" amount={dinner.outcome.reckoning.share(seat)}/>
    if diner.paid > 0 {
      <Entry class="muted" label="Already paid" amount={diner.paid}/>
    }
    <footer>
      for at, errand in @errands key at {
        <Entry
          class={if errand.is_payment { "pay" } else { "get" }}
          label={errand.label}
          amount={errand.amount}
        />
      }
      if @errands.is_empty() { <p class="pay"><span>"Nothing to pay"</span></p> }
    </footer>
  </article>
}

view Lines(lines: List<Line>) {
  for at, line in lines key at {
    <Entry
      class="is-{line.kind.name}"
      label={line.label}
      note={line.fraction}
      amount={line.amount}
    />
  }
}

view Entry(label: Str, note: Str? = none, amount: Int, ...p) {
  <p ...>
    <span>
      {label} if note is some(text) { <small>" {text}"</small> }
    </span>
    <span class="figure">{show(amount)}</span>
  </p>
}
