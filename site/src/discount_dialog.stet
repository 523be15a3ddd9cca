// Adds a discount if `discount` is none, and otherwise changes or removes that one.
import widgets/dialog
import ./bill { Charge, DishId, max_name_length, read_name }
import ./dinner
import ./discounts { Cover, Discount }
import ./dish_picker { DishPicker }
import ./money

pub view DiscountDialog(discount: Discount?, on.close) {
  var typed_name: Text = "{discount?.name else ""}"
  var typed_figure = discount.map(existing => write(existing.off)) else ""
  var is_percent = discount?.off is some(:percent(_))
  var is_on_chosen = discount?.cover is some(:chosen(_))
  var chosen: Set<DishId> = if discount?.cover is some(:chosen(ids)) { ids } else { Set() }
  var problem = ""
  live heading = if discount is none { "Add a discount" } else { "Edit the discount" }

  fn complain(message: Str) { @problem = message }

  fn save() {
    name = read_name(@typed_name) else return complain("Give the discount a name.")
    off: Charge = if @is_percent {
      :percent(
        money.read_rate(@typed_figure) else return complain("Give it a percentage from 0 to 100.")
      )
    } else {
      :amount(
        money.read_cents(@typed_figure) else return complain("Give it an amount, such as 5.00.")
      )
    }

    cover: Cover = if @is_on_chosen { :chosen(@chosen) } else { :whole_bill }
    is_saved = dinner.change_as_shown(bill => match discount {
      some(existing) => bill.change_discount(existing.id, name, off, cover)
      none => bill.add_discount(name, off, cover)
    })

    if is_saved { on.close() }
  }

  fn switch_unit(to_percent: Bool) { (@is_percent, @problem) = (to_percent, "") }

  fn remove(existing: Discount) {
    dinner.change_and_tell("Removed {existing.name}.", bill => bill.remove_discount(existing.id))
  }

  <dialog.Dialog aria-label={@heading} on.close={on.close()}>
    <form autocomplete="off" on.submit={save()} on.input={@problem = ""}>
      <h2>{@heading}</h2>
      <label>
        "Name" <input placeholder="Coupon" maxlength={max_name_length} value={edit @typed_name}/>
      </label>
      <div class="off">
        <label>
          if @is_percent { "Percentage off" } else { "Amount off" }
          <input class="number" inputmode="decimal" value={edit @typed_figure}/>
        </label>
        <span class="segmented">
          <button
            type="button"
            aria-label="Discount as a percentage"
            aria-pressed={@is_percent}
            on.click={switch_unit(true)}
          >
            "%"
          </button>
          <button
            type="button"
            aria-label="Discount as an amount"
            aria-pressed={not @is_percent}
            on.click={switch_unit(false)}
          >
            {dinner.bill.currency.symbol}
          </button>
        </span>
      </div>
      <span class="segmented cover" role="group" aria-label="What it covers">
        <button type="button" aria-pressed={not @is_on_chosen} on.click={@is_on_chosen = false}>
          "The whole bill"
        </button>
        <button type="button" aria-pressed={@is_on_chosen} on.click={@is_on_chosen = true}>
          "Chosen dishes"
        </button>
      </span>
      if @is_on_chosen {
        <DishPicker chosen={@chosen} on.change={@chosen = value}/>
      } else {
        <small class="muted">"That includes any dishes that you add later."</small>
      }
      if not @problem.is_empty() { <p class="danger" role="alert">{@problem}</p> }
      <footer>
        if discount is some(existing) {
          <button type="button" class="ghost danger remove" on.click={remove(existing)}>
            "Remove"
          </button>
        }
        <button type="button" on.click={on.close()}>"Cancel"</button>
        <button class="primary">"Save"</button>
      </footer>
    </form>
  </dialog.Dialog>
}

fn write(off: Charge) -> Text {
  match off {
    :percent(rate) => money.write_rate(rate)
    :amount(cents) => money.write_cents(cents)
  }
}
