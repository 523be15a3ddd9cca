// The foot of the receipt, where the discounts, the tax and the tip are entered.
import ./bill { Charge }
import ./dinner { show }
import ./discount_dialog { DiscountDialog }
import ./discount_line { DiscountLine }
import ./money { Currency }
import ./number_fields { AmountField, RateField }

pub view Totals() {
  live savings = dinner.bill.prices().savings

  <dl class="totals" tabindex="-1">
    <div>
      <dt>"Subtotal"</dt><dd><AddDiscount/></dd><dd class="sum">{show(dinner.bill.subtotal())}</dd>
    </div>
    for turn, discount in dinner.bill.discounts_in_order() {
      <DiscountLine discount={discount} taken={@savings[turn].sum()}/>
    }
    <ChargeLine
      label="Tax"
      charge={dinner.bill.tax}
      base={dinner.bill.after_discounts()}
      on.enter={dinner.change(bill => bill.tax = value)}
    />
    <ChargeLine
      label="Tip"
      charge={dinner.bill.tip}
      base={dinner.bill.subtotal()}
      on.enter={dinner.change(bill => bill.tip = value)}
    />
    <div class="total">
      <dt>"Total"</dt><dd><CurrencyChoice/></dd><dd class="sum">{show(dinner.total)}</dd>
    </div>
  </dl>
}

view AddDiscount() {
  var is_adding = false

  <button class="link add-discount" on.click={@is_adding = true}>"Add a discount"</button>
  if @is_adding {
    <DiscountDialog key="new" discount={none} on.close={@is_adding = false}/>
  }
}

// Switching between a percentage and an amount keeps the charge as near as it can to what it was.
view ChargeLine(label: Str, charge: Charge, base: Int, on.enter: Charge) {
  live amount = charge.on(base)

  <div>
    <dt>{label}</dt>
    <dd class="entry">
      match charge {
        :percent(rate) => <RateField
          aria-label="{label} percentage"
          rate={rate}
          on.enter={on.enter(:percent(value))}
        />
        :amount(cents) => <AmountField
          aria-label="{label} amount"
          cents={cents}
          on.enter={on.enter(:amount(value))}
        />
      }
      <span class="segmented">
        <button
          aria-label="{label} as a percentage"
          aria-pressed={charge is :percent(_)}
          on.click={if charge is :amount(cents) { on.enter(:percent(money.rate_of(cents, base))) }}
        >
          "%"
        </button>
        <button
          aria-label="{label} as an amount"
          aria-pressed={charge is :amount(_)}
          on.click={on.enter(:amount(min(@amount, money.max_cents)))}
        >
          {dinner.bill.currency.symbol}
        </button>
      </span>
    </dd>
    <dd class="sum">{show(@amount)}</dd>
  </div>
}

view CurrencyChoice() {
  <select
    aria-label="Currency"
    value={dinner.bill.currency}
    on.change={dinner.change(bill => bill.currency = value)}
  >
    for currency in Currency.all { <option value={currency.name}>{currency.symbol}</option> }
  </select>
}
