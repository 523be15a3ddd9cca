// Fields for numbers. Each sends its value when the person leaves it or presses Enter, and takes a
// blank as zero. After an entry that can't be read, it says so and goes back to the value it had.
import widgets/toasts
import ./money { Cents, Rate }

pub view AmountField(cents: Cents, on.enter: Cents, on.refuse, ...input) {
  fn enter(typed: Str) {
    if typed.is_blank() { return on.enter(0) }
    if money.read_cents(typed) is some(amount) { return on.enter(amount) }
    toasts.show("“{typed}” isn't an amount. Write it like 12.50.", kind: :error)
    on.refuse()
  }

  <input
    class="number"
    inputmode="decimal"
    autocomplete="off"
    placeholder="0.00"
    value={if cents == 0 { "" } else { money.write_cents(cents) }}
    on.change={enter(value)}
    ...
  />
}

pub view RateField(rate: Rate, on.enter: Rate, on.refuse, ...input) {
  fn enter(typed: Str) {
    if typed.is_blank() { return on.enter(0) }
    if money.read_rate(typed) is some(percent) { return on.enter(percent) }
    toasts.show("“{typed}” isn't a percentage from 0 to 100, such as 8.875.", kind: :error)
    on.refuse()
  }

  <input
    class="number"
    inputmode="decimal"
    autocomplete="off"
    placeholder="0"
    value={if rate == 0 { "" } else { money.write_rate(rate) }}
    on.change={enter(value)}
    ...
  />
}
