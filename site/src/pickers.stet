// Fields for choosing several diners, or several dishes.
import text_search
import widgets/combobox { MultiSelect, Option }
import ./bill { Diner, DinerId, Dish, DishId }
import ./dinner { show }

pub view DinerPicker(
  label: Str,
  among: List<Diner>,
  chosen: List<DinerId>,
  on.change: List<DinerId>,
) {
  <Picker
    id="diner-picker"
    label={label}
    placeholder="Add someone"
    choices={among.map(diner => Choice { id: Int(diner.id), name: diner.name, label: diner.name })}
    chosen={chosen.map(id => Int(id))}
    on.change={on.change(value.map(id => DinerId(id)))}
  />
}

pub view DishPicker(chosen: Set<DishId>, on.change: Set<DishId>) {
  live choices = dinner.bill.dishes.map(dish => Choice {
    id: Int(dish.id),
    name: dish.name,
    label: label_of(dish),
  })

  <Picker
    id="dish-picker"
    label="Which dishes?"
    placeholder="Add a dish"
    clear_label="Clear the dishes"
    choices={@choices}
    chosen={chosen.keys().map(id => Int(id))}
    on.change={on.change(Set.of(value.map(id => DishId(id))))}
  />
}

// Two dishes may have one name, and are then told apart by their prices and who had them.
fn label_of(dish: Dish) -> Text {
  if dinner.bill.dishes.count(other => other.name == dish.name) == 1 { return dish.name }
  sharers = dinner.bill.sharers_of(dish).map(diner => diner.name)
  who = if sharers.is_empty() { "unclaimed" } else { sharers.join(", ") }
  "{dish.name} ({show(dish.price)}, {who})"
}

// A search goes by the name, and the label is what's shown.
data Choice { id: Int, name: Text, label: Text }

fn option_for(choice: Choice) -> Option { Option { value: "{choice.id}", label: choice.label } }

// The chosen ids are shown and sent in the order of the choices. With a `clear_label`, there's a
// button that unchooses them all.
view Picker(
  id: HtmlName,
  label: Str,
  placeholder: Str,
  clear_label: Str? = none,
  choices: List<Choice>,
  chosen: List<Int>,
  on.change: List<Int>,
) {
  var search = ""

  fn choose(options: [Option]) {
    values = options.map(option => option.value)
    on.change(choices.map(choice => choice.id).filter(number => values.has("{number}")))
  }

  <div class="picker">
    if clear_label is some(clear) {
      <div class="heading">
        <label for={id}>{label}</label>
        <button type="button" class="link" on.click={on.change([])}>{clear}</button>
      </div>
    } else {
      <label for={id}>{label}</label>
    }
    <MultiSelect
      id={id}
      aria-label={label}
      placeholder={placeholder}
      chosen={choices.filter(choice => chosen.has(choice.id)).map(option_for)}
      options={choices.filter(choice => text_search.contains(choice.name, @search)).map(option_for)}
      on.search={@search = value}
      on.change={choose(value)}
    />
  </div>
}
