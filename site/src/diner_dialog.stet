// Renames or removes a diner, or makes them the guest of the others.
import ./bill { Diner, DinerId, max_name_length, read_name }
import ./dinner
import ./edit_dialog { EditDialog, remove_and_tell }
import ./pickers { DinerPicker }

pub view DinerDialog(diner: Diner, on.close) {
  var typed_name: Text = diner.name
  var is_guest = diner.is_guest
  var excused = diner.excused

  fn save() {
    name = read_name(@typed_name) else return
    is_saved = dinner.change_as_shown(bill => {
      bill.rename_diner(diner.id, name)
      bill.set_treat(diner.id, @is_guest, excused: @excused)
    })

    if is_saved { on.close() }
  }

  fn remove() {
    remove_and_tell(diner.name, bill => bill.remove_diner(diner.id))
  }

  <EditDialog
    label="Edit the diner"
    heading={diner.name}
    can_save={read_name(@typed_name) is not none}
    on.save={save()}
    on.remove={remove()}
    on.close={on.close()}
  >
    <label>"Name" <input maxlength={max_name_length} value={edit @typed_name}/></label>
    <label><input type="checkbox" role="switch" checked={edit @is_guest}/>"It's our treat"</label>
    if @is_guest {
      <Hosts guest={diner} excused={edit @excused}/>
    } else {
      <small class="muted">
        "For a birthday guest. Their dishes, tax and tip go to the others."
      </small>
    }
  </EditDialog>
}

view Hosts(guest: Diner, edit excused: List<DinerId>) {
  live others = dinner.bill.diners.filter(other => other.id != guest.id and not other.is_guest)
  live hosts = @others.map(other => other.id).filter(id => not @excused.has(id))

  <DinerPicker
    label="Who's chipping in?"
    among={@others}
    chosen={@hosts}
    on.change={@excused = (@excused + @hosts).filter(id => not value.has(id))}
  />
  if @hosts.is_empty() {
    <small class="warning">"With nobody chipping in, {guest.name} pays as usual."</small>
  } else {
    <small class="muted">"They split {guest.name}'s dishes, tax and tip evenly."</small>
  }
}
