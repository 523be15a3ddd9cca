// Dragging a dish, from the receipt or from a plate. The bill only changes at the drop, so there's
// nothing to put right when a drag is interrupted.
import browser
import extra/sortable/dragging
import ./bill { DinerId, DishId }
import ./dinner { show }
import ./food_pictures { picture_of }
import ./serving { Target }

// In pixels. A drag that never gets further than this counts as a tap.
const least_travel = 16.0

// `from` is whose plate the dish was lifted off, if it didn't come from the receipt.
pub data Load { dish: DishId, from: DinerId? = none }

var carried: Load? = none
var picked_before: DishId? = none
var pressed_at = (0.0, 0.0)
var has_been_away = false

// A browser follows a touch that hasn't moved with a click, on whatever is under the finger by
// then. The page stops that if the touch has dropped a dish.
pub var has_just_dropped = false

// Where the dish would land if it were let go now.
pub var aim: Target? = none

live drag = dragging.drag<Load>(
  on.lift: lift(value),
  on.follow: follow(),
  on.drop: drop(),
  on.cancel: abandon(),
)

// On a phone the table rises under a resting finger. Whoever lands there mustn't be served, whether
// the finger stays or comes back.
live is_away =
  (@drag.pointer.x - @pressed_at.0).abs() + (@drag.pointer.y - @pressed_at.1).abs() > least_travel

pub live is_dragging = @carried is not none

// A finger has to rest before it lifts anything, since one that sets off at once is scrolling.
pub fn begin(load: Load, event: PointerEvent) {
  if @drag.begin(load, event.handle) { @pressed_at = (event.client_x, event.client_y) }
}

fn lift(load: Load) {
  @carried = load
  @has_been_away = @is_away
  @picked_before = serving.picked?.id
  serving.pick(load.dish)
  @drag.capture_in(document.body)
}

fn follow() {
  if @is_away { @has_been_away = true }
  @aim = target_under_pointer()
}

fn drop() {
  load = @carried else return
  (@carried, @aim, @has_just_dropped) = (none, none, true)
  if not @is_away {
    if not @has_been_away { finish_as_tap(load) }
    return
  }

  match (load.from, target_under_pointer()) {
    (_, none) | (none, some(:receipt)) => serving.put_down()
    (none, some(target)) => serving.serve(target)
    (some(diner), some(target)) => serving.move(diner, target)
  }
}

pub fn start_touch() { @has_just_dropped = false }

// A slow or shaky tap on a plate lifts the food that it lands on, though it was meant to serve the
// dish that was already in hand.
fn finish_as_tap(load: Load) {
  diner = load.from else return
  serving.pick(@picked_before else return)
  serving.serve(:diner(diner))
}

// Puts the dish down unserved, whether it was tapped or is being dragged.
pub fn abandon() {
  @drag.stop()
  (@carried, @aim) = (none, none)
  serving.put_down()
}

fn element_under_pointer() -> Element? {
  document.element_from_point(@drag.pointer.x, @drag.pointer.y)
}

fn target_under_pointer() -> Target? {
  if not @is_away { return none }
  id = (try element_under_pointer()?.closest(".target")).id
  serving.targets.first_where(target => target.element_id() == id)
}

// A dish that's held at the edge of the window scrolls it, to reach a plate that's out of sight.
task scroll_at_edges {
  run while @is_dragging

  var last_frame = await Window.next_frame()
  loop {
    now = await Window.next_frame()
    is_searching = @is_away and (@aim is none or @aim == :receipt)
    if is_searching and element_under_pointer()?.as<HTMLElement>() is some(element) {
      @drag.scroll_near_edges(element, now - last_frame)
    }

    last_frame = now
    @aim = target_under_pointer()
  }
}

pub view CarriedDish() {
  if @is_dragging and serving.picked is some(dish) {
    <div
      class="carried"
      aria-hidden="true"
      style.left="{@drag.pointer.x}px"
      style.top="{@drag.pointer.y}px"
    >
      <span class="picture">{picture_of(dish.name)}</span>
      <span class="tag">"{dish.name} {show(dish.price)}"</span>
    </div>
  }
}
