// Takes a whole receipt as text, and shows how each line will be read before anything is added.
import unicode
import widgets/dialog
import ./bill { Bill }
import ./dinner { show }
import ./food_pictures { picture_of }
import ./pasted_names { Entry }
import ./pasted_text { Reading }

pub view PasteDialog(edit text: Text, on.close) {
  live reading = pasted_text.read_receipt(@text)
  live notice = notice_of_charges(@reading, dinner.bill)

  fn add() {
    // Another tab's tax or tip mustn't be changed before the dialog has said that it will be.
    shown = copy @notice
    if notice_of_charges(@reading, dinner.newest()) != shown { return dinner.ask_to_check_again() }
    if dinner.change(bill => @reading.add_to(edit bill)) { on.close() }
  }

  <dialog.AlertDialog aria-label="Paste a receipt" on.close={on.close()}>
    <form on.submit={add()}>
      <h2>"Paste a receipt"</h2>
      <label>
        "One dish to a line, with its price last"
        <textarea
          placeholder="Pad thai 14.50\nGreen curry 16\nTax 2.70"
          value={edit @text}
        ></textarea>
      </label>
      if not @reading.entries.is_empty() {
        <ul class="preview" aria-label="How it reads">
          for at, entry in @reading.entries key at { <Preview entry={entry}/> }
        </ul>
      }
      if @notice is some(notice) { <p class="notice" role="status">{notice}</p> }
      // This is just above the buttons, so that nobody can scroll to them without seeing it.
      <Verdict reading={@reading}/>
      <footer>
        <button type="button" on.click={on.close()}>"Cancel"</button>
        <button class="primary" disabled={@reading.entries.all(entry => entry is :skipped(_))}>
          "Add to the receipt"
        </button>
      </footer>
    </form>
  </dialog.AlertDialog>
}

// Says what will become of the bill's own tax and tip, if the paste changes either.
fn notice_of_charges(reading: Reading, bill: Bill) -> Text? {
  charges = match (reading.meets_tax(bill), reading.meets_tip(bill)) {
    (true, true) => "tax and tip"
    (true, false) => "tax"
    (false, true) => "tip"
    (false, false) => return none
  }

  effect = if reading.is_further_receipt(bill) { "be added to" } else { "replace" }
  "This receipt's {charges} will {effect} the bill's."
}

view Verdict(reading: Reading) {
  live verdict = reading.verdict()
  live sum = show(reading.sum())

  <p
    class="alert verdict"
    class.success={@verdict is :matches}
    class.warning={@verdict is :differs(_, _) | :unread_total(_)}
    role="status"
  >
    match @verdict {
      :no_total => "The lines come to {@sum}."
      :unread_total(line) => <span>
        "The lines come to {@sum}. This line wasn't read as the total, so nothing was checked, "
        "and any lines below it were read too: "
        <span class="quoted">"“{unicode.trim(line)}”"</span>
      </span>
      :matches => "The lines come to {@sum}, and match the receipt's total."
      :differs(total, excess) => {
        difference = "{show(excess.abs())} {if excess > 0 { "more" } else { "less" }}"
        "The lines come to {@sum}, which is {difference} than the receipt's {show(total)}."
      }
    }
  </p>
}

view Preview(entry: Entry) {
  (label, figure) = match entry {
    :dish(name, price) => ("{picture_of(name)} {name}", show(price))
    :discount(name, cents) => ("🏷️ {name}", show(-cents))
    :tax(cents) => ("Tax", show(cents))
    :tip(cents) => ("Tip", show(cents))
    :skipped(line) => (line, "skipped")
  }

  <li class.muted={entry is :skipped(_)}>
    <span>{label}</span><span class="figure">{figure}</span>
  </li>
}
