// Takes a whole receipt as text, and shows how each line will be read before anything is added.
import widgets/dialog
import ./dinner { show }
import ./food_pictures { picture_of }
import ./pasted_text { Entry }

pub view PasteDialog(edit text: Text, on.close) {
  live entries = pasted_text.read_entries(@text)

  fn add() {
    if dinner.change(bill => pasted_text.add_entries(edit bill, @entries)) { on.close() }
  }

  <dialog.AlertDialog aria-label="Paste a receipt" on.close={on.close()}>
    <form on.submit={add()}>
      <h2>"Paste a receipt"</h2>
      <label>
        "One dish to a line, with its price last"
        <textarea
          placeholder="Pad thai 14.50\nGreen curry 16\nTax 2.70"
          value={edit @text}
        ></textarea>
      </label>
      if not @entries.is_empty() {
        <ul class="preview" aria-label="How it reads">
          for at, entry in @entries key at { <Preview entry={entry}/> }
        </ul>
      }
      <footer>
        <button type="button" on.click={on.close()}>"Cancel"</button>
        <button class="primary" disabled={@entries.all(entry => entry is :skipped(_))}>
          "Add to the receipt"
        </button>
      </footer>
    </form>
  </dialog.AlertDialog>
}

view Preview(entry: Entry) {
  (label, figure) = match entry {
    :dish(name, price) => ("{picture_of(name)} {name}", show(price))
    :tax(cents) => ("Tax", show(cents))
    :tip(cents) => ("Tip", show(cents))
    :skipped(line) => (line, "skipped")
  }

  <li class.muted={entry is :skipped(_)}>
    <span>{label}</span><span class="figure">{figure}</span>
  </li>
}
