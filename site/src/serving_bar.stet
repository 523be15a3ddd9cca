// The line above the table, which says what's in hand, or else how much is left to hand out.
import ./bill { Dish }
import ./dinner { show }
import ./food_pictures { picture_of }
import ./serving

pub view ServingBar() {
  <div class="serving-bar" class.has-dish={serving.picked is not none}>
    if serving.picked is some(dish) { <InHand dish={dish}/> } else { <Progress/> }
  </div>
}

view InHand(dish: Dish) {
  live is_unclaimed = dinner.bill.sharers_of(dish).is_empty()

  fn finish() {
    Window.focus("dish-{Int(dish.id)}")
    serving.put_down()
  }

  <span class="picture" aria-hidden="true">{picture_of(dish.name)}</span>
  <p>
    <strong>"{dish.name} · {show(dish.price)}"</strong>
    <small>"Each tap on a plate gives one share."</small>
  </p>
  <button
    class="ghost"
    disabled={@is_unclaimed}
    on.click={dinner.change(bill => bill.unclaim(dish.id))}
  >
    "Take back"
  </button>
  <button class="primary" on.click={finish()}>"Done"</button>
}

view Progress() {
  live dishes = dinner.bill.dishes.size
  live left = dinner.bill.unclaimed_dishes().size

  <p>
    if @dishes == 0 {
      <strong>"Start with the receipt"</strong>
      <small>"Add its dishes, and seat everyone who ate."</small>
    } else if @left > 0 {
      <strong>"{@left.with_noun("dish", "dishes")} left to hand out"</strong>
      <small class="for-mouse">
        "Drag a dish onto a plate or a group. Or tap it, and then tap who had it."
      </small>
      <small class="for-touch">
        "Rest a finger on a dish, then drag it. Or tap it, and then who had it."
      </small>
    } else {
      <strong>"Every dish is claimed"</strong>
      <small>"Tap a dish to give a bigger share to whoever had more."</small>
    }
  </p>
  if @left > 0 {
    <progress aria-label="Dishes claimed" value={@dishes - @left} max={@dishes}></progress>
  } else if @dishes > 0 {
    <button class="primary" on.click={Window.scroll_to("settle-up")}>"Settle up"</button>
  }
}
