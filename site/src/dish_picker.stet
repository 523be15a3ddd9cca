// A field for choosing several dishes.
import text_search
import widgets/combobox { MultiSelect, Option }
import ./bill { Dish, DishId }
import ./dinner { show }

pub view DishPicker(chosen: Set<DishId>, on.change: Set<DishId>) {
  var search = ""
  live dishes = dinner.bill.dishes

  fn choose(options: [Option]) {
    values = options.map(option => option.value)
    on.change(Set.of(@dishes.map(dish => dish.id).filter(id => values.has("{Int(id)}"))))
  }

  <div class="picker">
    <div class="heading">
      <label for="dish-picker">"Which dishes?"</label>
      <button type="button" class="link" on.click={on.change(Set())}>"Clear the dishes"</button>
    </div>
    <MultiSelect
      id="dish-picker"
      aria-label="Which dishes?"
      placeholder="Add a dish"
      chosen={@dishes.filter(dish => chosen.has(dish.id)).map(dish => option_for(dish))}
      options={@dishes
        .filter(dish => text_search.contains(dish.name, @search))
        .map(dish => option_for(dish))}
      on.search={@search = value}
      on.change={choose(value)}
    />
  </div>
}

// Two dishes may have one name, and are then told apart by their prices and who had them.
fn option_for(dish: Dish) -> Option {
  value = "{Int(dish.id)}"
  if dinner.bill.dishes.count(other => other.name == dish.name) == 1 {
    return Option { value, label: dish.name }
  }

  sharers = dinner.bill.sharers_of(dish).map(diner => diner.name)
  who = if sharers.is_empty() { "unclaimed" } else { sharers.join(", ") }
  Option { value, label: "{dish.name} ({show(dish.price)}, {who})" }
}
