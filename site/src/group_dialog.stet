// Makes a new group if `group` is none, and otherwise changes or removes that one.
import ./bill { DinerId, Group, max_name_length, read_name }
import ./dinner
import ./edit_dialog { EditDialog, remove_and_tell }
import ./pickers { DinerPicker }

pub view GroupDialog(group: Group?, on.close) {
  var typed_name: Text = "{group?.name else ""}"
  var members: List<DinerId> = group?.members else []
  live label = if group is none { "Make a group" } else { "Edit the group" }

  fn save() {
    name = read_name(@typed_name) else return
    is_saved = dinner.change_as_shown(bill => match group {
      some(existing) => bill.change_group(existing.id, name, @members)
      none => bill.add_group(name, @members)
    })

    if is_saved { on.close() }
  }

  fn remove() {
    existing = group else return
    remove_and_tell(existing.name, bill => bill.remove_group(existing.id))
  }

  <EditDialog
    label={@label}
    can_save={read_name(@typed_name) is not none and not @members.is_empty()}
    can_remove={group is not none}
    on.save={save()}
    on.remove={remove()}
    on.close={on.close()}
  >
    <label>
      "Name"
      <input placeholder="Wine drinkers" maxlength={max_name_length} value={edit @typed_name}/>
    </label>
    <DinerPicker
      label="Who's in it?"
      among={dinner.bill.diners}
      chosen={@members}
      on.change={@members = value}
    />
    <small class="muted">
      "A dish that you drop on the group is shared by them all. "
      "Changing the group later leaves those dishes as they are."
    </small>
  </EditDialog>
}
