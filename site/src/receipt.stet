// The paper receipt: its dishes, a line to add one, and the totals.
import icons { Icon }
import ./bill { Dish, max_name_length, read_name }
import ./dinner { show }
import ./dish_forms { AddDish, DishDialog }
import ./totals { Totals }

pub view Receipt() {
  <section class="receipt paper" aria-label="Receipt">
    <input
      class="title"
      aria-label="Restaurant"
      placeholder="Where did you eat?"
      maxlength={max_name_length}
      value={"{dinner.bill.title else ""}"}
      on.change={dinner.change(bill => bill.title = read_name(value))}
    />
    <ul class="dishes" tabindex="-1">
      for dish in dinner.bill.dishes { <DishLine dish={dish}/> }
    </ul>
    if dinner.bill.dishes.is_empty() { <p class="hint">"Type in each dish from the receipt."</p> }
    <AddDish/>
    <Totals/>
  </section>
}

view DishLine(dish: Dish) {
  var is_editing = false

  <li class="dish">
    <span class="name">{dish.name}</span>
    <span class="price">{show(dish.price)}</span>
    <button class="ghost icon small" aria-label="Edit {dish.name}" on.click={@is_editing = true}>
      <Icon name={icons.pencil}/>
    </button>
    if @is_editing { <DishDialog dish={dish} on.close={@is_editing = false}/> }
  </li>
}
