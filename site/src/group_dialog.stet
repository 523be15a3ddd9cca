// Makes a new group if `group` is none, and otherwise changes or removes that one.
import widgets/dialog
import ./bill { DinerId, Group, max_name_length, read_name }
import ./diner_picker { DinerPicker }
import ./dinner

pub view GroupDialog(group: Group?, on.close) {
  var typed_name: Text = "{group?.name else ""}"
  var members: List<DinerId> = group?.members else []
  live heading = if group is none { "Make a group" } else { "Edit the group" }

  fn save() {
    name = read_name(@typed_name) else return
    is_saved = dinner.change_as_shown(bill => match group {
      some(existing) => bill.change_group(existing.id, name, @members)
      none => bill.add_group(name, @members)
    })

    if is_saved { on.close() }
  }

  fn remove(existing: Group) {
    dinner.change_and_tell("Removed {existing.name}.", bill => bill.remove_group(existing.id))
  }

  <dialog.Dialog aria-label={@heading} on.close={on.close()}>
    <form autocomplete="off" on.submit={save()}>
      <h2>{@heading}</h2>
      <label>
        "Name"
        <input placeholder="Wine drinkers" maxlength={max_name_length} value={edit @typed_name}/>
      </label>
      <DinerPicker
        label="Who's in it?"
        among={dinner.bill.diners}
        chosen={@members}
        on.change={@members = value}
      />
      <small class="muted">
        "A dish that you drop on the group is shared by them all. "
        "Changing the group later leaves those dishes as they are."
      </small>
      <footer>
        if group is some(existing) {
          <button type="button" class="ghost danger remove" on.click={remove(existing)}>
            "Remove"
          </button>
        }
        <button type="button" on.click={on.close()}>"Cancel"</button>
        <button class="primary" disabled={read_name(@typed_name) is none or @members.is_empty()}>
          "Save"
        </button>
      </footer>
    </form>
  </dialog.Dialog>
}
