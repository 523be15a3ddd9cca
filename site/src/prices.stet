// An amount for each line of the receipt, and what the discounts have taken off it. These are the
// whole bill's prices, or else one diner's parts of them.
import ./bill { max_subtotal }
import ./sharing { column_sum }

pub type Prices {
  pub readonly full: List<Int>,
  // There's a row for each discount that has come off, with its saving on each line.
  pub readonly savings: List<List<Int>>,
  pub readonly left: List<Int>,
}
  claim @full.sum() <= max_subtotal and @left.size == @full.size
  claim every row in @savings { row.size == @full.size and row.all(saving => saving >= 0) }
  // No line is ever taken below zero.
  claim every line, rest in @left {
    0 <= rest <= @full[line] and rest == @full[line] - column_sum(@savings, line)
  }
  claim @left.sum() == @full.sum() - @savings.sum(row => row.sum())

pub fn Prices.new(full: [Int]) -> Prices {
  proved require full.all(price => price >= 0) and full.sum() <= max_subtotal

  Prices { full, savings: [], left: full }
}

pub fn Prices.full_sum(self) -> Int {
  claim 0 <= result == @full.sum()
  claim never panics

  @full.sum()
}

pub fn Prices.left_sum(self) -> Int {
  claim result == @left.sum() and 0 <= result <= @full.sum()
  claim never panics

  @left.sum()
}

pub fn Prices.saved(self) -> Int {
  claim 0 <= result <= max_subtotal and result == @savings.sum(row => row.sum())
  claim never panics

  @full_sum() - @left_sum()
}

pub fn Prices.take_off(edit self, savings: [Int]) {
  proved require savings.size == @left.size
  proved require every line, saving in savings { 0 <= saving <= @left[line] }
  claim @full == old @full and @savings == old @savings + [savings.list()]
  claim every line, saving in savings { @left[line] == (old @left)[line] - saving }
  claim @left.sum() == old @left.sum() - savings.sum()
  claim never panics

  @left = List.filled_by(savings.size, line => @left[line] - savings[line])
  @savings.push(savings)
}

// What's left of each line once these rows of savings have come off.
pub spec fn left_after(full: [Int], savings: [List<Int>]) -> [Int] {
  range_list(0, full.size).map(line => full[line] - column_sum(savings, line))
}
