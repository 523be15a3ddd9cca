// The middle of the table, which has a platter for everyone and one for each group.
import icons { Icon }
import ./bill { Diner, Group, max_groups }
import ./carrying
import ./diner_badge { hue_of }
import ./dinner
import ./group_dialog { GroupDialog }
import ./serving { Target }

pub view Platters() {
  var is_adding = false

  <Platter target={:everyone} name="Everyone" members={dinner.bill.diners}/>
  for group in dinner.bill.groups { <GroupPlatter group={group}/> }
  if dinner.bill.groups.size < max_groups {
    <button class="new-group" on.click={@is_adding = true}>
      <Icon name={icons.plus}/>"New group"
    </button>
  }
  if @is_adding {
    <GroupDialog key="new" group={none} on.close={@is_adding = false}/>
  }
}

view GroupPlatter(group: Group) {
  var is_editing = false
  live members = dinner.bill.diners.filter(diner => group.members.has(diner.id))

  <Platter target={:group(group.id)} name={group.name} members={@members}>
    <button class="ghost icon small" aria-label="Edit {group.name}" on.click={@is_editing = true}>
      <Icon name={icons.pencil}/>
    </button>
  </Platter>
  if @is_editing {
    <GroupDialog
      key={(group.name, copy group.members)}
      group={copy group}
      on.close={@is_editing = false}
    />
  }
}

view Platter(target: Target, name: Str, members: List<Diner>, children: view()) {
  <div id={target.element_id()} class="platter target" class.aimed={carrying.aim == target}>
    <button
      class="plain serve"
      aria-label="Serve {name}"
      title={members.map(diner => diner.name).join(", ")}
      on.click={serving.serve(target)}
    >
      <strong>{name}</strong>
      <span class="members">
        for diner in members { <i class="colored" style.--hue={hue_of(diner)}></i> }
      </span>
    </button>
    children()
  </div>
}
