// The foot of the receipt, where the discounts, the tax and the tip are entered.
import ./bill { Charge }
import ./dinner { show }
import ./discount_dialog { DiscountDialog }
import ./discount_line { DiscountLine }
import ./money { Currency }
import ./number_fields { ChargeField, UnitButtons, unit_of }

pub view Totals() {
  live savings = dinner.bill.prices().savings

  <dl class="totals" tabindex="-1">
    <div>
      <dt>"Subtotal"</dt><dd><AddDiscount/></dd><dd class="sum">{show(dinner.bill.subtotal())}</dd>
    </div>
    for turn, discount in dinner.bill.discounts_in_order() {
      <DiscountLine discount={discount} taken={@savings[turn].sum()}/>
    }
    <ChargeLine
      label="Tax"
      charge={dinner.bill.tax}
      base={dinner.bill.after_discounts()}
      on.enter={dinner.change(bill => bill.tax = value)}
    />
    <ChargeLine
      label="Tip"
      charge={dinner.bill.tip}
      base={dinner.bill.subtotal()}
      on.enter={dinner.change(bill => bill.tip = value)}
    />
    <div class="total">
      <dt>"Total"</dt><dd><CurrencyChoice/></dd><dd class="sum">{show(dinner.total)}</dd>
    </div>
  </dl>
}

view AddDiscount() {
  var is_adding = false

  <button class="link add-discount" on.click={@is_adding = true}>"Add a discount"</button>
  if @is_adding {
    <DiscountDialog key="new" discount={none} on.close={@is_adding = false}/>
  }
}

// Switching between a percentage and an amount keeps a figure that has just been typed, if the
// other unit allows it. Otherwise it keeps the charge as near as it can to what it was.
view ChargeLine(label: Str, charge: Charge, base: Int, on.enter: Charge) {
  // How many changes the bill had had when the figure was typed.
  var typed_after: Int? = none
  live unit = unit_of(charge)
  live amount = charge.on(base)

  fn note_typing() { @typed_after = dinner.count_changes() }
  fn is_just_typed() -> Bool { @typed_after == dinner.count_changes() }

  fn enter(typed: Charge) {
    on.enter(typed)
    note_typing()
  }

  fn switch_to_percentage() {
    :amount(cents) = charge else return
    kept = if is_just_typed() { money.rate_like(cents) } else { none }
    on.enter(:percent(kept else money.rate_of(cents, base)))
  }

  fn switch_to_amount() {
    :percent(rate) = charge else return
    kept = if is_just_typed() { money.cents_like(rate) } else { none }
    on.enter(:amount(kept else min(@amount, money.max_cents)))
  }

  <div>
    <dt>{label}</dt>
    // A field sends nothing if the figure that it had is typed again, so this listens for typing.
    <dd class="entry" on.input={note_typing()}>
      <ChargeField
        key={@unit}
        aria-label="{label} {@unit.noun}"
        charge={charge}
        on.enter={enter(value)}
        on.refuse={@typed_after = none}
      />
      <UnitButtons
        label={label}
        unit={@unit}
        on.choose={if value == :percent { switch_to_percentage() } else { switch_to_amount() }}
      />
    </dd>
    <dd class="sum">{show(@amount)}</dd>
  </div>
}

view CurrencyChoice() {
  <select
    aria-label="Currency"
    value={dinner.bill.currency}
    on.change={dinner.change(bill => bill.currency = value)}
  >
    for currency in Currency.all { <option value={currency.name}>{currency.symbol}</option> }
  </select>
}
