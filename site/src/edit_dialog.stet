// The frame of the dialogs that edit a diner, a dish, a discount or a group.
import widgets/dialog
import ./bill { Bill, Refusal }
import ./dinner

// The children are the form's fields. A problem is shown below them until something is typed.
pub view EditDialog(
  label: Str,
  heading: Str? = none,
  edit problem: Text = "",
  can_save: Bool = true,
  can_remove: Bool = true,
  on.save,
  on.remove,
  on.close,
  children: view(),
) {
  <dialog.Dialog aria-label={label} on.close={on.close()}>
    <form autocomplete="off" on.submit={on.save()} on.input={@problem = ""}>
      <h2>{heading else label}</h2>
      children()
      if not @problem.is_empty() { <p class="danger" role="alert">{@problem}</p> }
      <footer>
        if can_remove {
          <button type="button" class="ghost danger remove" on.click={on.remove()}>"Remove"</button>
        }
        <button type="button" on.click={on.close()}>"Cancel"</button>
        <button class="primary" disabled={not can_save}>"Save"</button>
      </footer>
    </form>
  </dialog.Dialog>
}

// This needn't close the dialog, which goes with the thing that it was editing.
pub fn remove_and_tell(name: Str, remove: fn(edit Bill) fails Refusal) {
  dinner.change_and_tell("Removed {name}.", remove)
}
