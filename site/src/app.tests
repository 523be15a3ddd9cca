import test_tabs { BrowserTab, css, open_blank_tab, wait }
import ./pages { shares }

with test_tabs

fn open_on_phone(width: Int = 390) -> BrowserTab {
  tab = open_blank_tab()
  tab.add_touch_screen()
  tab.resize(width, 760)
  tab.visit("/")
  tab
}

test "the page fits a small phone, with or without a dish in hand" {
  tab = open_on_phone(width: 340)
  expect not tab.overflows_horizontally(css("html"))
  tab.tap("Pick up Garlic bread")
  expect tab.count(css(".stepper")) == 8 and not tab.overflows_horizontally(css("html"))
}

test "on a phone, every plate comes into reach when a finger drags a dish by its picture" {
  tab = open_on_phone()
  handle = css(".dish .picture", text: "🥩")
  tab.finger_down(handle, 20.0, 15.0)
  tab.finger_move(handle, 35.0, 30.0)
  expect tab.bounding_boxes(css(".plate")).all(box => box.y > 0.0 and box.y + box.height < 760.0)
  tab.finger_move("Serve Finn", 30.0, 20.0)
  tab.finger_up()
  expect tab.attribute(css("[aria-label='Pick up Ribeye steak'] .badges"), "aria-label")
    == "Dev, Finn"
}

test "a finger that only rests on a dish doesn't serve the plate that rises under it" {
  tab = open_on_phone()
  before = shares(tab)
  tab.finger_down("Pick up Whole sea bass", 120.0, 20.0)
  wait(1s)
  expect tab.count(css(".carried")) == 1
  tab.finger_up()
  expect shares(tab) == before and tab.is_visible("Whole sea bass · $48.00")
}

test "a tap or a click on a dish's picture only picks it up" {
  tab = open_on_phone()
  before = shares(tab)
  handle = css(".dish .picture", text: "🐟")
  if each(true, false) { tab.tap(handle) } else { tab.click(handle) }
  expect shares(tab) == before and tab.is_visible("Whole sea bass · $48.00")
  expect tab.count(css("dialog")) == 0
}

test "a touch that the browser cancels serves nobody" {
  tab = open_on_phone()
  before = shares(tab)
  tab.finger_down("Pick up Chianti", 120.0, 20.0)
  wait(1s)
  tab.finger_move("Serve Finn", 30.0, 20.0)
  expect tab.texts(css(".aimed .name")) == ["Finn"]
  tab.cancel_touch()
  expect shares(tab) == before and tab.count(css(".carried, .aimed")) == 0
}
