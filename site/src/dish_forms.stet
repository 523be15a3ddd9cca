// The forms that add a dish to the receipt, and correct one that's there.
import icons { Icon }
import widgets/dialog
import ./bill { Dish, max_name_length, read_name }
import ./dinner
import ./money
import ./paste_dialog { PasteDialog }
import ./pasted_text { with_newlines }

const needs_name = "Give the dish a name."
const needs_price = "Give it a price, such as 12.50."

pub view AddDish() {
  var typed_name = ""
  var typed_price = ""
  var problem = ""
  var pasted: Text? = none

  fn complain(message: Str, field: Str) {
    @problem = message
    Window.focus(field)
  }

  fn add() {
    name = read_name(@typed_name) else return complain(needs_name, "new-dish")
    price = money.read_cents(@typed_price) else return complain(needs_price, "new-price")
    if not dinner.change(bill => bill.add_dish(name, price)) { return }
    (@typed_name, @typed_price, @problem) = ("", "", "")
    Window.focus("new-dish")
  }

  fn paste(clipping: TextEvent) {
    text = with_newlines(clipping.text)
    if text.trim().lines().size < 2 { return }
    clipping.prevent_default()
    @pasted = text
  }

  <form class="add-dish" autocomplete="off" on.submit={add()} on.input={@problem = ""}>
    <input
      id="new-dish"
      aria-label="New dish"
      placeholder="Add a dish"
      on.paste={paste(event)}
      maxlength={max_name_length}
      value={edit @typed_name}
    />
    <input
      id="new-price"
      class="number"
      aria-label="Its price"
      placeholder="0.00"
      inputmode="decimal"
      value={edit @typed_price}
    />
    <button class="icon" aria-label="Add dish"><Icon name={icons.plus}/></button>
    if not @problem.is_empty() { <small class="danger" role="alert">{@problem}</small> }
  </form>
  <button class="link paste" on.click={@pasted = ""}>"Paste a whole receipt"</button>
  if @pasted is some(text) {
    <PasteDialog text={edit text} on.close={@pasted = none}/>
  }
}

pub view DishDialog(dish: Dish, on.close) {
  var typed_name: Text = dish.name
  var typed_price = money.write_cents(dish.price)
  var problem = ""

  fn save() {
    name = read_name(@typed_name) else {
      @problem = needs_name
      return
    }

    price = money.read_cents(@typed_price) else {
      @problem = needs_price
      return
    }

    if dinner.change_as_shown(bill => bill.correct_dish(dish.id, name, price)) { on.close() }
  }

  fn remove() {
    dinner.change_and_tell("Removed {dish.name}.", bill => bill.remove_dish(dish.id))
  }

  <dialog.Dialog aria-label="Edit the dish" on.close={on.close()}>
    <form autocomplete="off" on.submit={save()} on.input={@problem = ""}>
      <h2>"Edit the dish"</h2>
      <label>"Dish" <input maxlength={max_name_length} value={edit @typed_name}/></label>
      <label>"Price" <input inputmode="decimal" value={edit @typed_price}/></label>
      if not @problem.is_empty() { <p class="danger" role="alert">{@problem}</p> }
      <footer>
        <button type="button" class="ghost danger remove" on.click={remove()}>"Remove"</button>
        <button type="button" on.click={on.close()}>"Cancel"</button>
        <button class="primary">"Save"</button>
      </footer>
    </form>
  </dialog.Dialog>
}
