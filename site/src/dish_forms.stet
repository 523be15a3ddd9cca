// The forms that add a dish to the receipt, and correct one that's there.
import icons { Icon }
import ./bill { Dish, max_name_length, read_name }
import ./dinner
import ./edit_dialog { EditDialog, remove_and_tell }
import ./money
import ./paste_dialog { PasteDialog }
import ./pasted_text { with_newlines }

const needs_name = "Give the dish a name."
const needs_price = "Give it a price, such as 12.50."

pub view AddDish() {
  var typed_name = ""
  var typed_price = ""
  var problem = ""
  var pasted: Text? = none

  fn complain(message: Str, field: Str) {
    @problem = message
    Window.focus(field)
  }

  fn add() {
    name = read_name(@typed_name) else return complain(needs_name, "new-dish")
    price = money.read_cents(@typed_price) else return complain(needs_price, "new-price")
    if not dinner.change(bill => bill.add_dish(name, price)) { return }
    (@typed_name, @typed_price, @problem) = ("", "", "")
    Window.focus("new-dish")
  }

  fn paste(clipping: TextEvent) {
    text = with_newlines(clipping.text)
    if text.trim().lines().size < 2 { return }
    clipping.prevent_default()
    @pasted = text
  }

  <form class="add-dish" autocomplete="off" on.submit={add()} on.input={@problem = ""}>
    <input
      id="new-dish"
      aria-label="New dish"
      placeholder="Add a dish"
      on.paste={paste(event)}
      maxlength={max_name_length}
      value={edit @typed_name}
    />
    <input
      id="new-price"
      class="number"
      aria-label="Its price"
      placeholder="0.00"
      inputmode="decimal"
      value={edit @typed_price}
    />
    <button class="icon" aria-label="Add dish"><Icon name={icons.plus}/></button>
    if not @problem.is_empty() { <small class="danger" role="alert">{@problem}</small> }
  </form>
  <button class="link paste" on.click={@pasted = ""}>"Paste a whole receipt"</button>
  if @pasted is some(text) {
    <PasteDialog text={edit text} on.close={@pasted = none}/>
  }
}

pub view DishDialog(dish: Dish, on.close) {
  var typed_name: Text = dish.name
  var typed_price = money.write_cents(dish.price)
  var problem = ""

  fn complain(message: Str) { @problem = message }

  fn save() {
    name = read_name(@typed_name) else return complain(needs_name)
    price = money.read_cents(@typed_price) else return complain(needs_price)
    if dinner.change_as_shown(bill => bill.correct_dish(dish.id, name, price)) { on.close() }
  }

  fn remove() {
    remove_and_tell(dish.name, bill => bill.remove_dish(dish.id))
  }

  <EditDialog
    label="Edit the dish"
    problem={edit @problem}
    on.save={save()}
    on.remove={remove()}
    on.close={on.close()}
  >
    <label>"Dish" <input maxlength={max_name_length} value={edit @typed_name}/></label>
    <label>"Price" <input inputmode="decimal" value={edit @typed_price}/></label>
  </EditDialog>
}
