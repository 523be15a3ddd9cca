// Reads a receipt that was pasted as text, in which each line ends with a price. It takes each
// line's amount from pasted_amounts.stet, and what the line is from pasted_names.stet.
import ./bill { Bill, Charge, Dish, Name, Refusal }
import ./discounts { Cover, Discount }
import ./money { Cents }
import ./pasted_amounts { cut_around_digits, split_off_price }
import ./pasted_names { Entry, entry_for, entry_for_negative, names_total, says_total }

part pasted_changes

// There's an entry for each line that isn't blank. The total is the last one that's printed.
// If there's none, the unread total is the last line that has the word "total" all the same.
pub data Reading { entries: List<Entry>, total: Cents?, unread_total: Text? }

// How the entries compare with the total. The excess is negative if they come to less.
pub type Verdict =
  | no_total
  | unread_total(line: Text)
  | matches
  | differs(total: Cents, excess: Int)

pub fn read_receipt(text: Str) -> Reading {
  spec printed = lines_of(text)
  claim result.entries.size == printed.size
  claim (result.total is none) == printed.all(line => read_total(line) is none)

  // The last total is the one to check against, and every line after it is skipped.
  claim every end in 0..printed.size {
    if is_last_total(printed, end) {
      result.total == read_total(printed[end])
        and every at in end..printed.size { result.entries[at] is :skipped(_) }
    }
  }

  // Every line above it is read, and so is every line of a text that has no total.
  claim every at, line in printed {
    if result.total is none
        or any later in at + 1..printed.size { read_total(printed[later]) is not none } {
      result.entries[at] == (read_entry(line) else :skipped(line))
    }
  }

  // With no total to check against, the last line that says "total" is the one to warn of.
  claim (result.unread_total is none) == (result.total is not none or not printed.any(says_total))
  claim if result.unread_total is some(line) { printed.last_where(says_total) == line }

  lines = lines_of(text)
  end = lines.find_last_where(line => read_total(line) is not none) else lines.size
  entries: List<Entry> = List.filled_by(lines.size, at => {
    if at < end and read_entry(lines[at]) is some(entry) { entry } else { :skipped(lines[at]) }
  })

  if end < lines.size {
    Reading { entries, total: read_total(lines[end]), unread_total: none }
  } else {
    Reading { entries, total: none, unread_total: lines.last_where(says_total) }
  }
}

pub fn Reading.sum(self) -> Int { @entries.sum(entry => entry.cents()) }

pub fn Reading.verdict(self) -> Verdict {
  claim match result {
    :no_total => @total is none and @unread_total is none
    :unread_total(line) => @total is none and @unread_total == line
    :matches => @total is some(total) and @sum() == total
    :differs(total, excess) => @total == total and excess != 0 and @sum() == total + excess
  }

  total = @total else {
    return if @unread_total is some(line) { :unread_total(line) } else { :no_total }
  }

  excess = @sum() - total
  if excess == 0 { :matches } else { :differs(total, excess) }
}

spec fn is_last_total(lines: [Text], at: Int) -> Bool {
  0 <= at < lines.size
    and read_total(lines[at]) is not none
    and every later in at + 1..lines.size { read_total(lines[later]) is none }
}

fn lines_of(text: Str) -> List<Text> {
  with_newlines(text).lines().filter(line => not line.is_blank()).map(line => Text(line))
}

// Unicode's line and paragraph separators each end a line, as a newline does.
pub fn with_newlines(text: Str) -> Text { text.replace("\u{2028}", "\n").replace("\u{2029}", "\n") }

// The amount on a line that's named as a total.
pub fn read_total(line: Str) -> Cents? {
  cut = cut_around_digits(line)
  if names_total(cut.before, cut.after) { cut.amount() } else { none }
}

pub fn read_entry(line: Str) -> Entry? {
  claim match split_off_price(line) {
    some((name, :positive(price))) => result == entry_for(name, price)
    some((name, :negative(off))) => result == entry_for_negative(name, off)
    none => result is none
  }

  (name, amount) = try split_off_price(line)
  match amount {
    :positive(price) => entry_for(name, price)
    :negative(off) => entry_for_negative(name, off)
  }
}
