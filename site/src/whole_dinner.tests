// Works through a generated dinner in two tabs, and checks the spec's rules against what the page
// shows. The model is a plain record of what was done, and shares no arithmetic with the page.
import test_tabs { BrowserTab, css, open_tab, role }
import ./bill { Bill }
import ./pages { enter, open_with, press_each }

with test_tabs

table Who | label: Str {
  ana     | "Ana"
  ben     | "Ben"
  cy      | "Cy"
  di      | "Di"
}

// These don't divide evenly. With $5.03 of tax and a 15% tip of $9.01, the bill is $74.13.
table Food | label: Str | price: Int {
  pizza    | "Pizza"    | 3001
  wine     | "Wine"     | 1801
  cake     | "Cake"     | 1207
}

// The happy hour is half off the wine, and the coupon is off the whole bill.
table Deal   | label: Str   | taken: Int {
  happy_hour | "Happy hour" | 901
  coupon     | "Coupon"     | 701
}

const subtotal = 6009
const tax = 503
const tip = 901
const total = 7413
const pals: List<Who> = [:ben, :di]

type Step =
  | serve(Food, Who)
  | serve_less(Food, Who)
  | serve_pals(Food)
  | serve_everyone(Food)
  | take_back(Food)
  | switch_treat(Who)
  | switch_deal(Deal)
  | pay(Who, dollars: u8)
  | switch_tick(Who)
  | remove_ben

// Each step is taken in the first tab or the second.
type Steps = List<(Step, Bool)> where it.size <= 12

data Model {
  seated: List<Who> = Who.all,
  shares: Map<(Food, Who), Int> = Map(),
  guests: Set<Who> = Set(),
  deals: Set<Deal> = Set(),
  paid: Map<Who, Int> = Map(),
  // Each ticked row as it read when it was ticked.
  ticked: List<Text> = [],
}

fn Model.shares_of(self, food: Food, who: Who) -> Int { @shares.get((food, who)) else 0 }

fn Model.taken_by(self, deal: Deal) -> Int {
  if @deals.has(deal) { deal.taken } else { 0 }
}

fn Model.saved(self) -> Int { Deal.all.sum(deal => @taken_by(deal)) }

// Takes the step on the page and in the model, unless the page has no control for it.
fn Model.follow(edit self, step: Step, tab: BrowserTab) {
  match step {
    :serve(food, who) if @seated.has(who) => {
      press_holding(tab, food, "Serve {who.label}")
      @shares.get_or_insert((food, who), 0) += 1
    }
    :serve_less(food, who) if @seated.has(who) and @shares_of(food, who) > 0 => {
      press_holding(tab, food, "Less for {who.label}")
      @shares[(food, who)] -= 1
    }
    :serve_pals(food) => {
      press_holding(tab, food, "Serve Pals")
      for who in pals { @shares[(food, who)] = max(@shares_of(food, who), 1) }
    }
    :serve_everyone(food) => {
      press_holding(tab, food, "Serve Everyone")
      for who in Who.all { @shares[(food, who)] = max(@shares_of(food, who), 1) }
    }
    :take_back(food) if @seated.any(who => @shares_of(food, who) > 0) => {
      press_holding(tab, food, "Take back")
      for who in Who.all { @shares[(food, who)] = 0 }
    }
    :switch_treat(who) if @seated.has(who) => {
      press_each(tab, ["Edit {who.label}", "It's our treat", "Save"])
      if not @guests.add(who) { @guests.swap_remove(who) }
    }
    :switch_deal(deal) if @deals.has(deal) => {
      press_each(tab, ["Edit {deal.label}", "Remove"])
      @deals.swap_remove(deal)
    }
    :switch_deal(deal) => {
      add_deal(tab, deal)
      @deals.add(deal)
    }
    :pay(who, dollars) if @seated.has(who) => {
      enter(tab, "{who.label} paid", "{dollars}")
      @paid[who] = Int(dollars) * 100
    }
    :switch_tick(who) => @switch_tick(who, tab)
    :remove_ben if @seated.has(:ben) => {
      press_each(tab, ["Edit Ben", "Remove"])
      if @ticked.any(row => row.contains("Ben")) {
        press_each(tab, ["Cancel"])
      } else {
        @seated.retain(who => who != :ben)
      }
    }
    else => {}
  }
}

// Switches the first row between two diners that this one is in.
fn Model.switch_tick(edit self, who: Who, tab: BrowserTab) {
  listed = pages.repayments(tab)
  at = listed.find_where(row => {
    row.contains(who.label) and not row.contains("Restaurant") and not row.contains("Unclaimed")
  }) else return

  box = css(".repayments li:nth-child({at + 1}) input")
  if tab.is_checked(box) {
    @ticked.remove(@ticked.find(listed[at]) else panic("a row was never ticked"))
  } else {
    @ticked.push(listed[at])
  }

  tab.press_in(box, "space")
}

fn add_deal(tab: BrowserTab, deal: Deal) {
  press_each(tab, ["Add a discount"])
  tab.type("Name", deal.label)
  if deal == :coupon { return enter(tab, "Amount off", "7.01") }
  press_each(tab, ["Discount as a percentage", "Chosen dishes"])
  tab.type("Which dishes?", "Wine")
  tab.click(role(:option, "Wine"))
  enter(tab, "Percentage off", "50")
}

fn press_holding(tab: BrowserTab, food: Food, control: Str) {
  press_each(tab, ["Pick up {food.label}", control, "Done"])
}

fn cents_in(figure: Str) -> Int {
  digits = figure.replace("−", "-").replace("$", "").replace(",", "").replace(".", "")
  digits.to_int() else panic("a figure isn't an amount")
}

// The labels and amounts of those rows of a slip that the selector matches.
fn rows(tab: BrowserTab, name: Str, selector: Str) -> List<(Text, Int)> {
  cells = tab.texts(css(".slip[aria-label='{name}'] {selector} > span"))
  cells.chunks(2).list().filter(row => row.size == 2).map(row => (row[0], cents_in(row[1])))
}

fn sum_of(rows: [(Text, Int)], prefix: Str = "") -> Int {
  rows.sum(((label, cents)) => if label.starts_with(prefix) { cents } else { 0 })
}

fn is_within_a_cent(part: Int, amount: Int, weight: Int, whole: Int) -> Bool {
  (part * whole - amount * weight).abs() < whole
}

fn Model.check_order(self, tab: BrowserTab, who: Who) {
  dishes = rows(tab, who.label, ".is-dish")
  had = Food.all.filter(food => @shares_of(food, who) > 0)
  expect dishes.size == had.size
  for at, food in had {
    (mine, whole) = (@shares_of(food, who), @seated.sum(other => @shares_of(food, other)))
    expect dishes[at].0 == if whole == 1 { "{food.label}" } else { "{food.label} {mine}/{whole}" }
    expect is_within_a_cent(dishes[at].1, food.price, mine, whole)
  }

  charged = rows(tab, who.label, ".is-charge")
  savings = rows(tab, who.label, ".is-discount")
  left = sum_of(dishes) + sum_of(savings)
  expect left >= 0 and savings.all(((_, cents)) => cents < 0)
  expect is_within_a_cent(
    -sum_of(savings, prefix: "Happy hour"),
    @taken_by(:happy_hour),
    sum_of(dishes, prefix: "Wine"),
    Food.wine.price,
  )
  expect is_within_a_cent(sum_of(charged, prefix: "Tax"), tax, left, subtotal - @saved())
  expect is_within_a_cent(sum_of(charged, prefix: "Tip"), tip, sum_of(dishes), subtotal)
}

fn Model.check_treats(self, tab: BrowserTab, who: Who) {
  treats = rows(tab, who.label, ".is-treat")
  hosts = @seated.count(other => not @guests.has(other))
  if hosts == 0 {
    expect treats.is_empty()
  } else if @guests.has(who) {
    expect sum_of(rows(tab, who.label, ".sum")) == 0
  } else {
    for other in @seated {
      portion = if @guests.has(other) {
        [".is-dish", ".is-discount", ".is-charge"].sum(kind => sum_of(rows(tab, other.label, kind)))
      } else {
        0
      }

      expect is_within_a_cent(sum_of(treats, prefix: "Treating {other.label}"), portion, 1, hosts)
    }
  }
}

fn Model.check_settling(self, tab: BrowserTab, who: Who) {
  share = sum_of(rows(tab, who.label, ".sum"))
  expect share == sum_of(rows(tab, who.label, "[class^='is-']"))

  errands = rows(tab, who.label, "footer p")
  repaid = sum_of(errands, prefix: "Pay ") - sum_of(errands, prefix: "Get from ")
  ticked = @ticked.map(row => (row, cents_in(row.cut('$').1 else "")))
  handed_over = sum_of(ticked, prefix: "{who.label} > ")
    - @seated.sum(other => sum_of(ticked, prefix: "{other.label} > {who.label}"))
  expect (@paid.get(who) else 0) + handed_over + repaid == share

  // The payer's slip, the receiver's slip and the list all tell of the same repayment.
  listed = pages.repayments(tab).map(row => (row, cents_in(row.cut('$').1 else "")))
  for other in @seated {
    owed = sum_of(listed, prefix: "{who.label} > {other.label}")
    given = sum_of(ticked, prefix: "{who.label} > {other.label}")
    expect sum_of(errands, prefix: "Paid {other.label}") == given
    expect sum_of(errands, prefix: "Pay {other.label}") == owed - given
    due = sum_of(listed, prefix: "{other.label} > {who.label}")
    got = sum_of(ticked, prefix: "{other.label} > {who.label}")
    expect sum_of(errands, prefix: "Got from {other.label}") == got
    expect sum_of(errands, prefix: "Get from {other.label}") == due - got
  }
}

fn unserved_dinner() -> Bill {
  var bill = Bill()
  ids = [bill.add_diner("Ana"), bill.add_diner("Ben"), bill.add_diner("Cy"), bill.add_diner("Di")]
  for food in Food.all { bill.add_dish(food.label, food.price) }
  bill.add_group("Pals", pals.map(who => ids[Int(who)]))
  (bill.tax, bill.tip) = (:amount(503), :percent(15_000))
  bill
}

// This is slow, and worth it. No claim covers what the page draws, and no other test reads the
// spec's three rules off the page after shares, treats, discounts, payments and ticks in any order.
// A run takes under two seconds. About nine tenths of that is opening the two tabs and taking the
// steps, so it could only be much cheaper with one tab or fewer steps, and would then check less.
test "whatever is done in two tabs, the slips on the page keep the three rules" (steps: Steps) {
  set_time_limit(3m)
  _ = check_dinner(steps)
}

test "the three rules are kept while two tabs tick repayments and go on changing the bill" {
  (first, second, seated) =
    each((Step.remove_ben, Step.switch_tick(:ben), 4), (Step.switch_tick(:ben), Step.remove_ben, 3))
  model = check_dinner([
    (:serve_everyone(:pizza), true),
    (:pay(:ana, dollars: 75), false),
    (:switch_tick(:ben), true),
    (:switch_tick(:cy), false),
    (:serve_pals(:wine), true),
    (:switch_deal(:coupon), false),
    (:switch_tick(:di), true),
    (:switch_treat(:cy), false),
    (first, true),
    (second, false),
  ])

  expect model.ticked.size == 2 and model.seated.size == seated
}

fn check_dinner(steps: [(Step, Bool)]) -> Model {
  (first, second) = (open_with(unserved_dinner()), open_tab("/"))
  var model = Model {}
  for (step, is_in_first) in steps {
    model.follow(step, if is_in_first { first } else { second })
  }

  for who in model.seated {
    model.check_order(first, who)
    model.check_treats(first, who)
    model.check_settling(first, who)
  }

  left = Food.all.filter(food => model.seated.all(who => model.shares_of(food, who) == 0))
  expect rows(first, "Unclaimed", ".is-dish") == left.map(food => (Text(food.label), food.price))

  for deal in Deal.all {
    names = model.seated.map(who => who.label) + ["Unclaimed"]
    saved = names.sum(name => -sum_of(rows(first, name, ".is-discount"), prefix: deal.label))
    expect saved == model.taken_by(deal)
  }

  sums = first.texts(css(".slip .sum .figure"))
  expect sums.sum(figure => cents_in(figure)) == total - model.saved()
  expect pages.shares(second) == sums[..model.seated.size]
  expect second.texts(css(".payments .share")) == sums[..model.seated.size]
  model
}
