// One discount on the receipt, with what it covers and what it takes off.
import icons { Icon }
import ./discount_dialog { DiscountDialog }
import ./discounts { Discount }
import ./dinner { show }
import ./money

const most_named = 3

pub view DiscountLine(discount: Discount, taken: Int) {
  var is_editing = false
  live chosen = if discount.cover is :chosen(ids) { some(ids.keys()) } else { none }
  live unused = discount.unused(taken)

  <div class="discount">
    <dt>
      <span class="name">{discount.name}</span>
      <small class="terms">{terms_of(discount)}</small>
      if @unused > 0 {
        <small class="unused warning">"{show(@unused)} unused"</small>
      }
    </dt>
    <dd>
      <button
        class="ghost icon small"
        aria-label="Edit {discount.name}"
        on.click={@is_editing = true}
      >
        <Icon name={icons.pencil}/>
      </button>
      if @is_editing {
        <DiscountDialog
          key={(discount.name, discount.off, copy @chosen)}
          discount={copy discount}
          on.close={@is_editing = false}
        />
      }
    </dd>
    <dd class="taken figure">{show(-taken)}</dd>
  </div>
}

// As in "50% off Wine, Beer" or "$9.00 off Steak, Wine, Pasta and 2 more".
fn terms_of(discount: Discount) -> Text {
  off = match discount.off {
    :percent(rate) => "{money.write_rate(rate)}%"
    :amount(cents) => show(cents)
  }

  if discount.cover is :whole_bill { return "{off} off the whole bill" }
  names = dinner.bill.dishes.filter(dish => discount.cover.has(dish.id)).map(dish => dish.name)
  if names.is_empty() { return "{off} off dishes that were removed" }
  rest = if names.size > most_named { " and {names.size - most_named} more" } else { "" }
  "{off} off {names.first_items(most_named).join(", ")}{rest}"
}
