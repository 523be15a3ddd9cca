// One diner's place at the table: a plate with what they had, and a card with what they owe.
import ./bill { Diner }
import ./diner_badge { hue_of }
import ./dinner { show }
import ./food_pictures { picture_of }

const max_morsels = 6

pub view Seat(seat: Size, diner: Diner) {
  <li class="seat colored" style.--hue={hue_of(diner)}>
    <div class="plate"><Morsels diner={diner}/></div>
    <div class="place-card">
      <strong class="name">{diner.name}</strong>
      <span class="owes">{show(dinner.outcome.reckoning.share(seat))}</span>
    </div>
  </li>
}

// The dishes go round the plate in a ring, and any that don't fit are counted in its middle.
view Morsels(diner: Diner) {
  live dishes = dinner.bill.dishes.filter(dish => dish.shares_of(diner.id) > 0)
  live count = min(@dishes.size, max_morsels)

  for place, dish in @dishes.first_items(@count) {
    <span class="morsel" title={dish.name} style.--place={place} style.--count={@count}>
      {picture_of(dish.name)}
    </span>
  }
  if @dishes.size > @count { <span class="more">"+{@dishes.size - @count}"</span> }
}
