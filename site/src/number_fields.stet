// Fields for a percentage or an amount, and the buttons that choose between those units.
import widgets/toasts
import ./bill { Charge }
import ./dinner
import ./money { Cents }

pub table Unit | noun: Str    | placeholder: Str | expected: Str {
  percent      | "percentage" | "0"              | "a percentage from 0 to 100, such as 8.875."
  amount       | "amount"     | "0.00"           | "an amount. Write it like 12.50."
}

pub fn unit_of(charge: Charge) -> Unit {
  if charge is :percent(_) { :percent } else { :amount }
}

pub fn Unit.read(self, typed: Str) -> Charge? {
  match self {
    :percent => :percent(try money.read_rate(typed))
    :amount => :amount(try money.read_cents(typed))
  }
}

pub fn write_figure(charge: Charge) -> Text {
  match charge {
    :percent(rate) => money.write_rate(rate)
    :amount(cents) => money.write_cents(cents)
  }
}

// Sends a figure in the charge's unit when the person leaves the field or presses Enter, and takes
// a blank as zero. After an entry that can't be read, it says so and goes back to the one it had.
pub view ChargeField(charge: Charge, on.enter: Charge, on.refuse, ...input) {
  live unit = unit_of(charge)

  fn enter(typed: Str) {
    figure = if typed.is_blank() { "0" } else { typed }
    if @unit.read(figure) is some(entered) { return on.enter(entered) }
    toasts.show("“{typed}” isn't {@unit.expected}", kind: :error)
    on.refuse()
  }

  <input
    class="number"
    inputmode="decimal"
    autocomplete="off"
    placeholder={@unit.placeholder}
    value={if charge.is_zero() { "" } else { write_figure(charge) }}
    on.change={enter(value)}
    ...
  />
}

pub view AmountField(cents: Cents, on.enter: Cents, ...ChargeField) {
  <ChargeField charge={:amount(cents)} on.enter={if value is :amount(read) { on.enter(read) }} .../>
}

// The % and $ buttons. Whether a press keeps the figure or converts it is up to the caller.
pub view UnitButtons(label: Str, unit: Unit, on.choose: Unit) {
  <span class="segmented">
    <button
      type="button"
      aria-label="{label} as a percentage"
      aria-pressed={unit == :percent}
      on.click={on.choose(:percent)}
    >
      "%"
    </button>
    <button
      type="button"
      aria-label="{label} as an amount"
      aria-pressed={unit == :amount}
      on.click={on.choose(:amount)}
    >
      {dinner.bill.currency.symbol}
    </button>
  </span>
}
