// One diner's place at the table: a plate with what they had, and a card with what they owe.
import icons { Icon }
import ./bill { Diner, max_shares }
import ./carrying { Load }
import ./diner_badge { hue_of }
import ./diner_dialog { DinerDialog }
import ./dinner { show }
import ./food_pictures { picture_of }
import ./serving { Target }

const max_morsels = 6

pub view Seat(seat: Size, diner: Diner) {
  var is_editing = false
  live target = Target.diner(diner.id)

  <li
    id={@target.element_id()}
    class="seat target colored"
    class.aimed={carrying.aim == @target}
    style.--hue={hue_of(diner)}
  >
    <div class="setting">
      <button class="plain plate" aria-label="Serve {diner.name}" on.click={serving.serve(@target)}>
        <Morsels diner={diner}/>
      </button>
      if diner.is_guest {
        <span class="ribbon">
          if dinner.bill.hosts_of(diner).is_empty() { "Who's treating?" } else { "🎂 Our treat" }
        </span>
      }
      if serving.picked_line is some(line) { <Stepper seat={seat} diner={diner} line={line}/> }
    </div>
    <button
      class="plain place-card"
      aria-label="Edit {diner.name}"
      aria-describedby="owes-{Int(diner.id)}"
      on.click={@is_editing = true}
    >
      <strong class="name">{diner.name}</strong>
      <span class="owes" id="owes-{Int(diner.id)}">
        {show(dinner.outcome.reckoning.share(seat))}
      </span>
      <Icon name={icons.pencil}/>
    </button>
    if @is_editing {
      <DinerDialog
        key={(diner.name, diner.is_guest, copy diner.excused)}
        diner={diner}
        on.close={@is_editing = false}
      />
    }
  </li>
}

// The dishes go round the plate in a ring, and any that don't fit are counted in its middle.
view Morsels(diner: Diner) {
  live dishes = dinner.bill.dishes.filter(dish => dish.shares_of(diner.id) > 0)
  live count = min(@dishes.size, max_morsels)

  for place, dish in @dishes.first_items(@count) {
    <span
      class="morsel"
      title={dish.name}
      style.--place={place}
      style.--count={@count}
      on.pointerdown={carrying.begin(Load { dish: dish.id, from: diner.id }, event)}
    >
      {picture_of(dish.name)}
    </span>
  }
  if @dishes.size > @count { <span class="more">"+{@dishes.size - @count}"</span> }
}

// Shows and changes a diner's part of the dish that's in hand.
view Stepper(seat: Size, diner: Diner, line: Size) {
  dish = dinner.bill.dishes[line]

  if dish.shares_of(diner.id) == 0 { return }

  <div class="stepper">
    <button
      class="plain"
      aria-label="Less for {diner.name}"
      on.click={serving.take_back_share(diner.id)}
    >
      <Icon name={icons.minus}/>
    </button>
    <span>
      <b>{dinner.bill.fraction_of(dish, diner.id) else "all"}</b>
      <small>{show(dinner.outcome.reckoning.portions[seat].dishes[line])}</small>
    </span>
    <button
      class="plain"
      aria-label="More for {diner.name}"
      disabled={dish.shares_of(diner.id) == max_shares}
      on.click={serving.serve(:diner(diner.id))}
    >
      <Icon name={icons.plus}/>
    </button>
  </div>
}
