// Bills that were saved before there were discounts.
import random
import ./bill { read_bill }
import ./chat_text
import ./repayments { work_out }

// Small amounts make for many odd cents.
fn saved_text(edit dice: random.Rng) -> Text {
  seats = 1 + dice.below(6)
  diners = List.filled_by(seats, id => {
    treat = `"is_guest":` + "{dice.below(4) == 0}" + `,"excused":[` + "{dice.below(seats)}]"
    "\{\"id\":{id},\"name\":\"Diner {id}\",\"paid\":{dice.below(900)},{treat}}"
  })

  dishes = List.filled_by(dice.below(8), line => {
    shares = List.filled_by(seats, id => "[{id},{dice.below(3) * dice.below(2)}]").join(",")
    "\{\"id\":{10 + line},\"name\":\"Dish {line}\",\"price\":{10 * dice.below(30)},\"shares\":[{shares}]}"
  })

  charges = List.filled_by(2, _ => {
    if dice.below(2) == 0 {
      "\{\"percent\":{dice.below(30_000)}}"
    } else {
      "\{\"amount\":{dice.below(99)}}"
    }
  })

  "\{\"currency\":\"dollar\",\"tax\":{charges[0]},\"tip\":{charges[1]},"
    + "\"diners\":[{diners.join(",")}],\"dishes\":[{dishes.join(",")}],\"groups\":[],\"next_id\":20}"
}

test "older bills open with the slips and the repayments that they had" {
  var dice = random.new(1), checksum = 0
  for _ in 0..500 {
    opened = read_bill(saved_text(edit dice)) else panic("an older bill doesn't open")
    expect opened.ticks.is_empty()
    outcome = work_out(opened)
    slips = List.filled_by(opened.diners.size, seat => chat_text.for_diner(opened, outcome, seat))
    text = chat_text.for_everyone(opened, outcome) + slips.join("\n")
    for byte in text.bytes { checksum = (checksum * 257 + byte) % 1_000_000_007 }
  }

  // The last version that had no discounts gave this.
  expect checksum == 262_047_097
}
