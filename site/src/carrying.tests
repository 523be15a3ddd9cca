import json
import random
import test_tabs { BrowserTab, css, wait }
import ./examples { lunch, plain_dinner }
import ./pages { open_on_touch_screen, open_with, save_elsewhere, shares }

with test_tabs

type Hand = mouse | finger

// A place in the window.
data Spot { x: F64, y: F64 }

fn Spot.plus(self, x: F64, y: F64) -> Spot { Spot { x: @x + x, y: @y + y } }

fn middle_of(tab: BrowserTab, target: Str) -> Spot {
  box = tab.bounding_box(target)
  Spot { x: box.x + box.width / 2.0, y: box.y + box.height / 2.0 }
}

// Opens the sample.
fn Hand.open(self, width: Int, height: Int) -> BrowserTab {
  if self == :finger { return open_on_touch_screen(width, height) }
  tab = test_tabs.open_tab("/")
  tab.resize(width, height)
  tab
}

// Presses this far from the target's corner, or else in its middle, and returns where that is.
fn Hand.press(self, tab: BrowserTab, target: Str, offset: (F64, F64)? = none) -> Spot {
  box = tab.bounding_box(target)
  (x, y) = offset else (box.width / 2.0, box.height / 2.0)
  if self == :finger {
    tab.finger_down(target, x, y)
  } else {
    tab.point_at(target, x, y)
    tab.pointer_down()
  }

  // The press may have scrolled the target into sight.
  pressed = tab.bounding_box(target)
  Spot { x: pressed.x + x, y: pressed.y + y }
}

// On a phone the table may move, and leave another plate at the spot that this returns.
fn Hand.lift(self, tab: BrowserTab, food: Str) -> Spot {
  spot = @press(tab, food)
  if self == :finger { wait(1s) } else { @move_to(tab, spot.plus(6.0, 0.0)) }
  spot
}

fn Hand.move_to(self, tab: BrowserTab, spot: Spot) {
  page = tab.bounding_box(css("body"))
  (x, y) = (spot.x - page.x, spot.y - page.y)
  if self == :finger { tab.finger_move(css("body"), x, y) } else { tab.point_at(css("body"), x, y) }
}

fn Hand.let_go(self, tab: BrowserTab) {
  if self == :finger { tab.finger_up() } else { tab.pointer_up() }
}

// Returns where the food was lifted.
fn Hand.hold_over(self, tab: BrowserTab, food: Str, plate: Str) -> ignorable Spot {
  lifted_at = @lift(tab, food)
  @move_to(tab, middle_of(tab, plate))
  lifted_at
}

fn Hand.serve(self, tab: BrowserTab, food: Str, plate: Str) {
  @hold_over(tab, food, plate)
  @let_go(tab)
}

// Carries the food over a plate, and lets go `miss` pixels to the right of where it was lifted.
fn Hand.put_back(self, tab: BrowserTab, food: Str, plate: Str, miss: F64 = 0.0) {
  lifted_at = @hold_over(tab, food, plate)
  expect tab.count(css(".carried")) == 1
  @move_to(tab, lifted_at.plus(miss, 0.0))
  @let_go(tab)
}

fn picture(food: Str) -> Text { css(".dish .picture", text: food) }

test "a dish is dragged onto a plate, and again for a bigger share" {
  tab = open_with(lunch())
  tab.drag("Pick up Cake", "Serve Ana")
  expect shares(tab) == ["$33.80", "$24.70", "$19.50"]
  tab.drag("Pick up Cake", "Serve Ana")
  expect shares(tab) == ["$36.40", "$24.70", "$16.90"]
  expect tab.texts(css(".stepper b")) == ["2/3", "1/3"]
}

test "a dish is dragged onto everyone" {
  tab = open_with(lunch())
  tab.drag("Pick up Cake", "Serve Everyone")
  expect shares(tab) == ["$31.20", "$29.90", "$16.90"]
}

test "dragging from one plate to another moves all of that diner's shares" {
  tab = open_with(lunch())
  tab.drag(css("#diner-1 .morsel"), "Serve Cy")
  expect shares(tab) == ["$0.00", "$24.70", "$53.30"]
}

test "the food that's dragged off a plate is the one that moves" {
  tab = open_with(lunch())
  tab.drag(css("#diner-2 .morsel", text: "🍷"), "Serve Ana")
  expect shares(tab) == ["$37.70", "$13.00", "$27.30"]
}

test "food that's dragged from a plate to everyone stays on that plate too" {
  tab = open_with(lunch())
  tab.drag(css("#diner-1 .morsel"), "Serve Everyone")
  expect shares(tab) == ["$19.50", "$21.45", "$37.05"]
}

test "dragging more shares than a plate can hold is refused, so nobody else pays more" {
  var bill = lunch()
  pizza = bill.dishes[0].id
  bill.unclaim(pizza)
  for seat in 0..3 { bill.serve(pizza, bill.diners[seat].id, count: 60) }
  tab = open_with(bill)
  tab.drag(css("#diner-1 .morsel"), "Serve Ben")
  expect tab.is_visible("A diner can have at most 99 shares of a dish.")
  expect shares(tab) == ["$13.00", "$24.70", "$40.30"]
}

test "a dish that's put back on the same plate stays as it was" {
  tab = open_with(lunch())
  tab.drag(css("#diner-1 .morsel"), css("#diner-1 .place-card"))
  expect shares(tab) == ["$26.00", "$24.70", "$27.30"]
}

test "dragging from a plate to the receipt leaves the dish to the others who had it" {
  tab = open_with(lunch())
  tab.drag(css("#diner-1 .morsel"), "Pick up Wine")
  expect shares(tab) == ["$0.00", "$50.70", "$27.30"]
}

test "a drag that's escaped, or let go over nothing, changes nothing" {
  tab = open_with(lunch())
  Hand.mouse.hold_over(tab, "Pick up Cake", "Serve Ana")
  expect tab.texts(css(".aimed .name")) == ["Ana"] and tab.count(css(".carried")) == 1
  if each(true, false) { tab.press("escape") } else { tab.point_at(css("h1"), 5.0, 5.0) }
  tab.pointer_up()
  expect tab.count(css(".aimed, .carried, .stepper")) == 0
  expect shares(tab) == ["$26.00", "$24.70", "$27.30"]
}

test "a dish that another tab removes in the middle of a drag isn't served" {
  tab = open_with(lunch())
  Hand.mouse.hold_over(tab, "Pick up Cake", "Serve Ana")
  var without_cake = lunch()
  without_cake.remove_dish(without_cake.dishes[2].id)
  save_elsewhere(tab, without_cake)
  tab.pointer_up()
  expect shares(tab) == ["$26.00", "$24.70", "$11.70"]
}

test "a shaky click on a plate serves the dish in hand, and not the food that it lands on" {
  tab = open_with(lunch())
  tab.click("Pick up Cake")
  tab.point_at("Serve Ana", 50.0, 50.0)
  tab.pointer_down()
  tab.point_at("Serve Ana", 60.0, 50.0)
  expect tab.count(css(".carried")) == 1
  tab.pointer_up()
  expect shares(tab) == ["$33.80", "$24.70", "$19.50"] and tab.is_visible("Cake · $12.00")
}

test "a dish that's held at the window's edge scrolls to the plates that are out of sight" {
  tab = open_with(lunch())
  tab.resize(1200, 400)
  expect tab.bounding_box("Serve Cy").y > 395.0
  tab.point_at("Pick up Pizza", 60.0, 15.0)
  tab.pointer_down()
  tab.point_at(css("h1"), 100.0, 370.0)
  wait(200ms)
  expect tab.bounding_box("Serve Cy").y < 380.0
}

test "on a phone, every plate comes into reach when a finger drags a dish by its picture" {
  tab = open_on_touch_screen(390, 760)
  lifted_at = Hand.finger.lift(tab, picture("🥩"))
  Hand.finger.move_to(tab, lifted_at.plus(15.0, 15.0))
  expect tab.bounding_boxes(css(".plate")).all(box => box.y > 0.0 and box.y + box.height < 760.0)
  Hand.finger.move_to(tab, middle_of(tab, "Serve Finn"))
  Hand.finger.let_go(tab)
  expect tab.attribute(css("[aria-label='Pick up Ribeye steak'] .badges"), "aria-label")
    == "Dev, Finn"
}

test "a finger that only rests on a dish doesn't serve the plate that rises under it" {
  set_time_limit(2m)
  (dish, price) =
    each(("Whole sea bass", "$48.00"), ("Carbonara", "$22.00"), ("Tiramisu", "$12.50"))
  tab = open_on_touch_screen(390, 760)
  before = shares(tab)
  _ = Hand.finger.press(tab, "Pick up {dish}", offset: (120.0, 20.0))
  wait(1s)
  expect tab.count(css(".carried")) == 1
  Hand.finger.let_go(tab)
  expect shares(tab) == before and tab.is_visible("{dish} · {price}")

  // The next tap is meant.
  tab.tap("Serve Finn")
  expect pages.slip(tab, "Finn").contains(dish)
}

test "a tap or a click on a dish's picture only picks it up" {
  tab = open_on_touch_screen(390, 760)
  before = shares(tab)
  if each(true, false) { tab.tap(picture("🐟")) } else { tab.click(picture("🐟")) }
  expect shares(tab) == before and tab.is_visible("Whole sea bass · $48.00")
  expect tab.count(css("dialog")) == 0
}

test "a touch that the browser cancels serves nobody" {
  tab = open_on_touch_screen(390, 760)
  before = shares(tab)
  Hand.finger.hold_over(tab, "Pick up Chianti", "Serve Finn")
  expect tab.texts(css(".aimed .name")) == ["Finn"]
  tab.cancel_touch()
  expect shares(tab) == before and tab.count(css(".carried, .aimed")) == 0
}

test "putting the steak back doesn't serve the wine that was in hand" {
  set_time_limit(3m)
  hand = each(Hand.mouse, Hand.finger)
  var bill = plain_dinner()
  bill.unclaim(bill.dishes[1].id)
  tab = hand.open(1280, 800)
  save_elsewhere(tab, bill)
  hand.serve(tab, "Pick up Wine", "Serve Ben")
  hand.put_back(tab, css("#diner-1 .morsel"), "Serve Cy", miss: each(0.0, 8.0))
  expect shares(tab) == ["$60.00", "$40.00", "$20.00"]
}

test "food that's put back is then the dish in hand" {
  tab = open_with(plain_dinner())
  tab.click("Pick up Wine")
  Hand.mouse.put_back(tab, css("#diner-1 .morsel"), "Serve Cy")
  expect shares(tab) == ["$60.00", "$40.00", "$20.00"] and tab.is_visible("Steak · $60.00")
  tab.click("Serve Cy")
  expect shares(tab) == ["$30.00", "$40.00", "$50.00"]
}

test "on the sample, putting the ribeye back doesn't serve the tiramisu" {
  set_time_limit(3m)
  hand = each(Hand.mouse, Hand.finger)
  tab = hand.open(390, 800)
  hand.serve(tab, "Pick up Tiramisu", "Serve Ben")
  hand.put_back(tab, css("#diner-4 .morsel", text: "🥩"), "Serve Finn")
  expect (shares(tab)[1], shares(tab)[3]) == ("$45.05", "$79.47")
}

// A phone, a tablet and a laptop.
const screens: List<(Int, Int)> = [(390, 800), (1024, 768), (1280, 800)]

// All of the lunch's food, as it lies on the plates.
fn morsels() -> List<Text> {
  [(1, "🍕"), (2, "🍕"), (2, "🍷"), (3, "🍷"), (3, "🍰")].map(
    ((diner, food)) => css("#diner-{diner} .morsel", text: food)
  )
}

// Leaves just this dish in hand, or none.
fn hold(tab: BrowserTab, dish: Str?) {
  tab.press("escape")
  if dish is some(name) { tab.press_in("Pick up {name}", "space") }
}

test "food that's carried anywhere and brought back changes nothing, whatever was in hand" {
  set_time_limit(5m)
  hand = each(Hand.mouse, Hand.finger)
  (width, height) = screens[each(0..screens.size)]
  tab = hand.open(width, height)
  save_elsewhere(tab, lunch())
  var dice = random.new(u64(width))
  for food in morsels() + ["Pizza", "Wine", "Cake"].map(dish => "Pick up {dish}") {
    for in_hand in [some("Cake"), none] {
      hold(tab, in_hand)
      lifted_at = hand.lift(tab, food)

      // The first stop is only just far enough away.
      hand.move_to(tab, lifted_at.plus(0.0, -20.0))
      for _ in 0..dice.below(3) {
        hand.move_to(tab, middle_of(tab, "Serve {["Ana", "Ben", "Cy", "Everyone"][dice.below(4)]}"))
      }

      hand.move_to(tab, lifted_at.plus(F64(dice.below(15) - 7), F64(dice.below(15) - 7)))
      expect tab.count(css(".carried")) == 1
      hand.let_go(tab)
      expect tab.stored(:local, "bill") == json.encode(lunch())
    }
  }
}

test "a slow or shaky tap on any food serves the dish in hand, and just once" {
  set_time_limit(5m)
  hand = each(Hand.mouse, Hand.finger)
  (width, height) = screens[each(0..screens.size)]
  tab = hand.open(width, height)
  for at, food in morsels() {
    var bill = lunch()
    save_elsewhere(tab, bill)
    hold(tab, "Cake")
    spot = hand.press(tab, food)
    if at % 2 == 0 { wait(1s) }
    for shake in 0..at {
      hand.move_to(tab, spot.plus(if shake % 2 == 0 { 7.0 } else { -4.0 }, 3.0))
    }

    hand.let_go(tab)
    bill.serve(bill.dishes[2].id, bill.diners[(at + 1) / 2].id)
    expect tab.stored(:local, "bill") == json.encode(bill)
  }
}

// Slides a finger down by `distance` without resting, and returns how far the page followed it.
fn swipe(tab: BrowserTab, target: Str, distance: F64, drift: F64 = 0.0) -> F64 {
  box = tab.bounding_box(target)
  (x, y) = (box.width / 2.0, box.height / 2.0)
  tab.finger_down(target, x, y)
  top = tab.bounding_box(css("h1")).y
  tab.finger_move(target, x + drift, y + distance)
  tab.finger_up()
  tab.bounding_box(css("h1")).y - top
}

test "a swipe from a dish's picture scrolls the page, and serves nobody" {
  tab = open_on_touch_screen(390, 800)
  moved = swipe(tab, picture(picture_of("Tiramisu")), -60.0)
  expect shares(tab)[0] == "$71.34" and moved < 0.0
  expect tab.texts(css(".dish.unclaimed .name")) == ["Two beers", "Tiramisu"]
  _ = swipe(tab, picture("🥩"), 200.0)
  expect (shares(tab)[0], shares(tab)[3]) == ("$71.34", "$79.47")
}

test "a finger that slides sideways from a dish's picture without resting lifts nothing" {
  tab = open_on_touch_screen(1024, 768)
  spot = Hand.finger.press(tab, picture(picture_of("Tiramisu")))
  Hand.finger.move_to(tab, spot.plus(60.0, 0.0))
  Hand.finger.move_to(tab, middle_of(tab, "Serve Elif"))
  expect tab.count(css(".carried")) == 0
  Hand.finger.let_go(tab)
  expect tab.texts(css(".dish.unclaimed .name")) == ["Two beers", "Tiramisu"]
}

test "a finger that rests on a dish's picture or its name drags it" {
  set_time_limit(2m)
  tab = open_on_touch_screen(390, 800)
  expect shares(tab)[1] == "$28.94"
  part = each(picture(picture_of("Tiramisu")), css(".dish .name", text: "Tiramisu"))
  Hand.finger.serve(tab, part, "Serve Ben")
  expect shares(tab)[1] == "$45.05"
}

test "a swipe up or down scrolls the page and changes nothing, wherever it starts" {
  set_time_limit(5m)
  (width, height) = each((390, 800), (1024, 768))
  in_hand = each(none, some("Cake"))
  tab = open_on_touch_screen(width, height)
  save_elsewhere(tab, lunch())
  hold(tab, in_hand)
  var starts = [".picture", ".name", ".sharers", ".price"].map(
    part => css(".dish:first-child {part}")
  ) + ["Edit Pizza", "Serve Everyone", "Serve Ben", "Edit Ben", css("#diner-1 .morsel")]
  if in_hand is not none { starts.push("More for Cy") }
  var dice = random.new(u64(width))
  for start in starts {
    // This leaves the finger room to go either way.
    tab.scroll_by(start, 0.0, middle_of(tab, start).y - 400.0)
    for way in [-1.0, 1.0] {
      moved = swipe(tab, start, way * F64(40 + dice.below(20)), drift: F64(dice.below(41) - 20))
      expect moved * way > 0.0 and tab.stored(:local, "bill") == json.encode(lunch())
      expect tab.count(css(".has-dish")) == if in_hand is none { 0 } else { 1 }
    }
  }
}
