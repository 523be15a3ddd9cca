// Adds a discount if `discount` is none, and otherwise changes or removes that one.
import ./bill { DishId, max_name_length, read_name }
import ./dinner
import ./discounts { Cover, Discount }
import ./edit_dialog { EditDialog, remove_and_tell }
import ./number_fields { Unit, UnitButtons, unit_of, write_figure }
import ./pickers { DishPicker }

pub view DiscountDialog(discount: Discount?, on.close) {
  var typed_name: Text = "{discount?.name else ""}"
  var typed_figure = discount.map(existing => write_figure(existing.off)) else ""
  var unit = discount.map(existing => unit_of(existing.off)) else Unit.amount
  var is_on_chosen = discount?.cover is some(:chosen(_))
  var chosen: Set<DishId> = if discount?.cover is some(:chosen(ids)) { ids } else { Set() }
  var problem = ""
  live label = if discount is none { "Add a discount" } else { "Edit the discount" }

  fn complain(message: Str) { @problem = message }

  fn save() {
    name = read_name(@typed_name) else return complain("Give the discount a name.")
    off = @unit.read(@typed_figure) else return complain(needs_figure(@unit))
    cover: Cover = if @is_on_chosen { :chosen(@chosen) } else { :whole_bill }
    is_saved = dinner.change_as_shown(bill => match discount {
      some(existing) => bill.change_discount(existing.id, name, off, cover)
      none => bill.add_discount(name, off, cover)
    })

    if is_saved { on.close() }
  }

  // Unlike the tax and the tip, a discount always keeps its figure.
  fn switch_unit(unit: Unit) { (@unit, @problem) = (unit, "") }

  fn remove() {
    existing = discount else return
    remove_and_tell(existing.name, bill => bill.remove_discount(existing.id))
  }

  <EditDialog
    label={@label}
    problem={edit @problem}
    can_remove={discount is not none}
    on.save={save()}
    on.remove={remove()}
    on.close={on.close()}
  >
    <label>
      "Name" <input placeholder="Coupon" maxlength={max_name_length} value={edit @typed_name}/>
    </label>
    <div class="off">
      <label>
        if @unit == :percent { "Percentage off" } else { "Amount off" }
        <input class="number" inputmode="decimal" value={edit @typed_figure}/>
      </label>
      <UnitButtons label="Discount" unit={@unit} on.choose={switch_unit(value)}/>
    </div>
    <span class="segmented cover" role="group" aria-label="What it covers">
      <button type="button" aria-pressed={not @is_on_chosen} on.click={@is_on_chosen = false}>
        "The whole bill"
      </button>
      <button type="button" aria-pressed={@is_on_chosen} on.click={@is_on_chosen = true}>
        "Chosen dishes"
      </button>
    </span>
    if @is_on_chosen {
      <DishPicker chosen={@chosen} on.change={@chosen = value}/>
    } else {
      <small class="muted">"That includes any dishes that you add later."</small>
    }
  </EditDialog>
}

table needs_figure(unit: Unit) -> Str {
  :percent => "Give it a percentage from 0 to 100."
  :amount  => "Give it an amount, such as 5.00."
}
