// One dish on the receipt, with who shared it.
import icons { Icon }
import ./bill { Dish }
import ./carrying { Load }
import ./diner_badge { DinerBadge }
import ./dinner { show }
import ./dish_forms { DishDialog }
import ./food_pictures { picture_of }
import ./serving

const max_badges = 4

pub view DishLine(dish: Dish) {
  var is_editing = false
  live is_picked = serving.picked?.id == dish.id

  <li class="dish" class.unclaimed={dinner.bill.sharers_of(dish).is_empty()}>
    <button
      id="dish-{Int(dish.id)}"
      class="plain pick"
      aria-label="Pick up {dish.name}"
      aria-describedby="price-{Int(dish.id)} sharers-{Int(dish.id)}"
      aria-pressed={@is_picked}
      on.click={if @is_picked { serving.put_down() } else { serving.pick(dish.id) }}
      on.pointerdown={carrying.begin(Load { dish: dish.id }, event)}
    >
      <span class="picture">{picture_of(dish.name)}</span>
      <span class="name">{dish.name}</span>
      <Sharers dish={dish} id="sharers-{Int(dish.id)}"/>
      <span class="price" id="price-{Int(dish.id)}">{show(dish.price)}</span>
    </button>
    <button class="ghost icon small" aria-label="Edit {dish.name}" on.click={@is_editing = true}>
      <Icon name={icons.pencil}/>
    </button>
    if @is_editing {
      <DishDialog key={(dish.name, dish.price)} dish={dish} on.close={@is_editing = false}/>
    }
  </li>
}

view Sharers(dish: Dish, ...span) {
  live sharers = dinner.bill.sharers_of(dish)
  live names = @sharers.map(diner => diner.name).join(", ")

  <span class="sharers" title={@names} ...>
    if @sharers.is_empty() {
      <small class="warning">"Unclaimed"</small>
    } else if @sharers.size <= max_badges {
      <span class="badges" role="img" aria-label={@names}>
        for diner in @sharers { <DinerBadge diner={diner}/> }
      </span>
    } else if @sharers.size == dinner.bill.diners.size {
      <small>"Everyone"</small>
    } else {
      <small>"{@sharers.size} diners"</small>
    }
  </span>
}
