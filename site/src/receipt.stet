// The paper receipt: its dishes, a line to add one, and the totals.
import ./bill { max_name_length, read_name }
import ./dinner
import ./dish_forms { AddDish }
import ./dish_line { DishLine }
import ./serving { Target }
import ./totals { Totals }

pub view Receipt() {
  <section id={Target.receipt.element_id()} class="receipt paper target" aria-label="Receipt">
    <input
      class="title"
      aria-label="Restaurant"
      placeholder="Where did you eat?"
      maxlength={max_name_length}
      value={"{dinner.bill.title else ""}"}
      on.change={dinner.change(bill => bill.title = read_name(value))}
    />
    if not dinner.bill.dishes.is_empty() {
      <p class="directions for-mouse">"Tap a dish, or drag its picture, to hand it out."</p>
      <p class="directions for-touch">"Tap a dish, or rest a finger on it and then drag."</p>
    }
    <ul class="dishes" tabindex="-1">
      for dish in dinner.bill.dishes { <DishLine dish={dish}/> }
    </ul>
    if dinner.bill.dishes.is_empty() { <p class="hint">"Type in each dish from the receipt."</p> }
    <AddDish/>
    <Totals/>
  </section>
}
