// A field for choosing several diners.
import text_search
import widgets/combobox { MultiSelect, Option }
import ./bill { Diner, DinerId }

pub view DinerPicker(
  label: Str,
  among: List<Diner>,
  chosen: List<DinerId>,
  on.change: List<DinerId>,
) {
  var search = ""

  fn choose(options: [Option]) {
    on.change(among.filter(diner => options.has(option_for(diner))).map(diner => diner.id))
  }

  <div class="picker">
    <label for="diner-picker">{label}</label>
    <MultiSelect
      id="diner-picker"
      aria-label={label}
      placeholder="Add someone"
      chosen={among.filter(diner => chosen.has(diner.id)).map(option_for)}
      options={among.filter(diner => text_search.contains(diner.name, @search)).map(option_for)}
      on.search={@search = value}
      on.change={choose(value)}
    />
  </div>
}

fn option_for(diner: Diner) -> Option { Option { value: "{Int(diner.id)}", label: diner.name } }
