import json
import test_tabs { BrowserTab, open_tab }
import ./bill { Bill, Name }
import ./examples { lunch, plain_dinner, steak_dinner }
import ./pages { enter, open_with, save_elsewhere, totals }

with test_tabs

test "the tax and the tip are percentages or amounts" {
  tab = open_with(lunch())
  tab.click("Tip as an amount")
  expect tab.value("Tip amount") == "12.00"
  enter(tab, "Tip amount", "9")
  enter(tab, "Tax percentage", "8.875")
  expect totals(tab) == ["$60.00", "$5.33", "$9.00", "$74.33"]
  tab.click("Tip as a percentage")
  expect tab.value("Tip percentage") == "15"
  enter(tab, "Tip percentage", "")
  expect totals(tab) == ["$60.00", "$5.33", "$0.00", "$65.33"]
}

test "a percentage that can't be read is turned down" {
  tab = open_with(lunch())
  enter(tab, "Tip percentage", "180")
  expect tab.is_visible("“180” isn't a percentage from 0 to 100, such as 8.875.")
  expect tab.value("Tip percentage") == "20"
}

test "the tax switches between an amount and a percentage after discounts, and the tip before" {
  var bill = steak_dinner()
  bill.add_discount("Coupon", :amount(2000), :whole_bill)
  tab = open_with(bill)
  for label in ["Tax", "Tip"] { tab.click("{label} as an amount") }
  expect tab.value("Tax amount") == "8.00" and tab.value("Tip amount") == "20.00"
  for label in ["Tax", "Tip"] { tab.click("{label} as a percentage") }
  expect tab.value("Tax percentage") == "10" and tab.value("Tip percentage") == "20"
}

test "a figure that was just typed is kept when the other unit is pressed" {
  tab = open_with(plain_dinner())
  tab.type("Tax percentage", "9.60")
  if each(true, false) { tab.press("enter") }
  tab.click("Tax as an amount")
  expect totals(tab) == ["$120.00", "$9.60", "$0.00", "$129.60"]
  tab.click("Tax as a percentage")
  expect tab.value("Tax percentage") == "8" and totals(tab)[3] == "$129.60"
  tab.click("Tip as an amount")
  tab.type("Tip amount", "20")
  tab.click("Tip as a percentage")
  expect tab.value("Tip percentage") == "20" and totals(tab)[2] == "$24.00"
}

test "a tap on the other unit keeps the figure too, while it's still being typed" {
  (typed, kept) = each(("20", "20.00"), ("35.5", "35.50"))
  tab = pages.open_on_touch_screen(390, 800)
  tab.type("Tip percentage", typed)
  tab.tap("Tip as an amount")
  expect tab.value("Tip amount") == kept
}

test "a typed figure that the other unit doesn't allow is converted" {
  tab = open_with(plain_dinner())
  tab.type("Tax percentage", "8.875")
  tab.click("Tax as an amount")
  expect tab.value("Tax amount") == "10.65"
}

test "a figure is converted if the bill has changed since it was typed" {
  tab = open_with(plain_dinner())
  enter(tab, "Tip percentage", "20")
  tab.click("Edit Wine")
  enter(tab, "Dish", "Rioja")
  tab.click("Tip as an amount")
  expect tab.value("Tip amount") == "24.00"
}

test "a figure is converted if the page has been reloaded since it was typed" {
  tab = open_with(plain_dinner())
  enter(tab, "Tax percentage", "10")
  tab.reload()
  tab.click("Tax as an amount")
  expect tab.value("Tax amount") == "12.00" and totals(tab)[1] == "$12.00"
}

test "the sample's tip is converted, unless its figure is typed again" {
  is_typed = each(false, true)
  tab = open_tab("/")
  if is_typed { tab.type("Tip percentage", "20") }
  tab.click("Tip as an amount")
  expect tab.value("Tip amount") == if is_typed { "20.00" } else { "58.00" }
}

test "a figure that the field refuses is refused, though the other unit would allow it" {
  tab = open_with(plain_dinner())
  enter(tab, "Tip percentage", "20")
  tab.type("Tip percentage", "150")
  tab.click("Tip as an amount")
  expect tab.is_visible("“150” isn't a percentage from 0 to 100, such as 8.875.")
  expect tab.value("Tip amount") == "24.00"
}

table Line | label: Str {
  tax      | "Tax"
  tip      | "Tip"
}

table Unit | field: Str   | button: Str {
  percent  | "percentage" | "as a percentage"
  amount   | "amount"     | "as an amount"
}

// The figures are in thousandths, and lie on both sides of what each unit allows.
table Figure | text: Str | thousandths: Int {
  blank      | ""        | 0
  small      | "0.01"    | 10
  tax        | "9.60"    | 9600
  fine       | "8.875"   | 8875
  tip        | "20"      | 20_000
  whole      | "100"     | 100_000
  over       | "100.01"  | 100_010
}

fn Unit.allows(self, thousandths: Int) -> Bool {
  if self == :percent { thousandths <= 100_000 } else { thousandths % 10 == 0 }
}

type Step =
  | enter(Line, Figure)
  | type_and_press(Line, Figure, Unit)
  | press(Line, Unit)
  | change_and_undo
  | change_elsewhere(is_heard: Bool)

type Steps = List<Step> where it.size <= 8

// What a line on the $120 dinner should say.
data Entry { unit: Unit = :percent, thousandths: Int = 0, is_just_typed: Bool = false }

fn Entry.cents(self) -> Int {
  if @unit == :amount { @thousandths / 10 } else { (@thousandths * 12 + 50) / 100 }
}

fn Entry.in_other_unit(self, unit: Unit) -> Entry {
  if @is_just_typed and unit.allows(@thousandths) {
    return Entry { unit, thousandths: @thousandths }
  }

  if unit == :amount { return Entry { unit, thousandths: @cents() * 10 } }
  Entry { unit, thousandths: min((@cents() * 100 + 6) / 12, 100_000) }
}

data Model { entries: List<Entry> = [Entry {}, Entry {}] }

fn Model.note_change(edit self) {
  for edit entry in @entries { entry.is_just_typed = false }
}

fn Model.type_in(edit self, tab: BrowserTab, line: Line, figure: Figure) {
  was = copy @entries[Int(line)]
  field = "{line.label} {was.unit.field}"

  // A blank needs something to rub out.
  if figure == :blank { tab.type(field, "1") }
  tab.type(field, figure.text)
  is_allowed = was.unit.allows(figure.thousandths)
  if is_allowed and figure.thousandths != was.thousandths {
    @note_change()
    @entries[Int(line)].thousandths = figure.thousandths
  }

  @entries[Int(line)].is_just_typed = is_allowed
}

fn Model.press(edit self, tab: BrowserTab, line: Line, unit: Unit) {
  tab.press_in("{line.label} {unit.button}", "space")
  if unit == @entries[Int(line)].unit { return }
  @entries[Int(line)] = @entries[Int(line)].in_other_unit(unit)
  @note_change()
}

test "whatever is typed and pressed, the tax and the tip are the figures that were meant" (
  steps: Steps,
) {
  set_time_limit(2m)
  tab = open_with(plain_dinner())
  var model = Model {}
  for at, step in steps {
    match step {
      :enter(line, figure) => {
        model.type_in(tab, line, figure)
        tab.press("enter")
      }
      :type_and_press(line, figure, unit) => {
        model.type_in(tab, line, figure)
        model.press(tab, line, unit)
      }
      :press(line, unit) => model.press(tab, line, unit)
      :change_and_undo => {
        enter(tab, "Restaurant", "Undone")
        tab.press_in("Undo", "space")
        model.note_change()
      }
      :change_elsewhere(is_heard) => {
        var bill = json.decode<Bill>(tab.stored(:local, "bill") else panic("a bill is saved"))
        bill.title = Name("Elsewhere {at}")
        save_elsewhere(tab, bill, is_heard: is_heard)
        model.note_change()
      }
    }

    for line in Line.all {
      entry = model.entries[Int(line)]
      expect tab.is_visible("{line.label} {entry.unit.field}")
      expect totals(tab)[1 + Int(line)] == Currency.dollar.show(entry.cents())
    }
  }
}
