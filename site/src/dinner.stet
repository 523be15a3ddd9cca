// The bill that's on the page, which is saved in the browser. Every change goes through `change`.
import storage
import extra/undo
import widgets/toasts
import ./bill {
  Bill, Refusal, max_diners, max_discounts, max_dishes, max_groups, max_shares, max_ticks,
}
import ./money
import ./repayments
import ./sample

live saved = storage.slot("bill", sample.dinner(), on.outside_change: note_outside_change())
var history = undo.History<Bill>.new(max_steps: 200)
var changes = 0

pub live bill = @saved.value
pub live outcome = repayments.work_out(@bill)
pub live total = @bill.total()
pub live unpaid = @bill.unpaid()
pub live is_unreadable = @saved.is_unreadable
pub live can_undo = @history.can_undo()
pub live can_redo = @history.can_redo()

// If the change is refused, this tells the person why, and returns false.
pub fn change(make_change: fn(edit Bill) fails Refusal) -> ignorable Bool {
  var changed = newest()
  make_change(edit changed) catch refusal {
    toasts.show(explain(refusal), kind: :error)
    return false
  }

  if changed != @bill {
    @history.record(@bill)
    save(changed)
  }

  true
}

// For a form that writes back all that it shows, and so would undo a change that it hadn't shown.
// Give such a form a `key` of the fields that it edits, so that it starts over when they change.
pub fn change_as_shown(make_change: fn(edit Bill) fails Refusal) -> Bool {
  shown = copy @bill
  if newest() == shown { return change(make_change) }
  ask_to_check_again()
  false
}

pub fn ask_to_check_again() {
  toasts.show("Another tab has just changed the bill. Check this, and save it again.", kind: :error)
}

// For a change that throws something away. The toast has a button to undo it.
pub fn change_and_tell(message: Str, make_change: fn(edit Bill) fails Refusal) {
  before = copy @bill
  if change(make_change) and @bill != before { offer_undo(message) }
}

action offer_undo(message: Text) {
  restart if running

  if await toasts.show_with_button(message, "Undo") { undo_change() }
}

pub fn undo_change() {
  var earlier = newest()
  if @history.undo(edit earlier) { save(earlier) }
}

pub fn redo_change() {
  var later = newest()
  if @history.redo(edit later) { save(later) }
}

// Another tab may have saved a change that this one hasn't heard of yet.
pub fn newest() -> Bill {
  @saved.read_again()
  @bill
}

// This goes up whenever the bill changes, even by an undo or in another tab.
pub fn count_changes() -> Int {
  @saved.read_again()
  @changes
}

fn save(next: Bill) {
  @saved.set(next)
  @changes += 1

  // The toast's button would now undo some other change than the one that it names.
  offer_undo.stop()
}

fn note_outside_change() {
  @changes += 1

  // Going back from another tab's change would erase that tab's work.
  @history.clear()
  offer_undo.stop()
}

fn explain(refusal: Refusal) -> Text {
  match refusal {
    :table_is_full => "The table only seats {max_diners}."
    :receipt_is_full => "The receipt only holds {max_dishes} dishes."
    :too_many_groups => "There's only room for {max_groups} groups."
    :too_many_discounts => "The receipt only holds {max_discounts} discounts."
    :too_many_ticks => "A bill only holds {max_ticks} ticks."
    :no_dish_is_chosen => "A discount has to cover at least one dish."
    :discounts_exceed_dishes => "These discounts come to more than the dishes pasted with them."
    :out_of_ids => "Nothing more can be added to this bill. Start a new one from scratch."
    :name_is_taken(name) => "{name} is at the table already. Add an initial to tell them apart."
    :name_is_reserved(name) => "The list of repayments uses “{name}” already. Choose another name."
    :named_by_tick(name) =>
      "Untick the repayments that name {name} first. Removing {name} would forget that money."
    :amount_is_too_large => "An amount can be at most {show(money.max_cents)}."
    :too_many_shares => "A diner can have at most {max_shares} shares of a dish."
  }
}

// Writes an amount in the bill's currency.
pub fn show(cents: Int) -> Text { @bill.currency.show(cents) }
