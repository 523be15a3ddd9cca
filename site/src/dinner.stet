// The bill that's on the page, which is saved in the browser. Every change goes through `change`.
import storage
import widgets/toasts
import ./bill { Bill, Refusal, max_diners, max_dishes, max_groups }
import ./money
import ./repayments
import ./sample

live saved = storage.slot("bill", sample.dinner())

pub live bill = @saved.value
pub live outcome = repayments.work_out(@bill)

// If the change is refused, this tells the person why, and returns false.
pub fn change(make_change: fn(edit Bill) fails Refusal) -> ignorable Bool {
  // Another tab may have saved a change that this one hasn't heard of yet.
  @saved.read_again()
  var changed = copy @bill
  make_change(edit changed) catch refusal {
    toasts.show(explain(refusal), kind: :error)
    return false
  }

  @saved.set(changed)
  true
}

fn explain(refusal: Refusal) -> Text {
  match refusal {
    :table_is_full => "The table only seats {max_diners}."
    :receipt_is_full => "The receipt only holds {max_dishes} dishes."
    :too_many_groups => "There's only room for {max_groups} groups."
    :name_is_taken(name) => "{name} is at the table already. Add an initial to tell them apart."
    :amount_is_too_large => "An amount can be at most {show(money.max_cents)}."
  }
}

// Writes an amount in the bill's currency.
pub fn show(cents: Int) -> Text { @bill.currency.show(cents) }
