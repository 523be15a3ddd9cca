// Dragging a dish, from the receipt or from a plate. The bill only changes at the drop, so there's
// nothing to put right when a drag is interrupted.
import browser
import extra/sortable/dragging { Point }
import ./bill { DinerId, DishId }
import ./dinner { show }
import ./food_pictures { picture_of }
import ./serving { Target }

// In pixels. A drag that never gets further than this counts as a tap.
const least_travel = 16.0

// `from` is whose plate the dish was lifted off, if it didn't come from the receipt.
pub data Load { dish: DishId, from: DinerId? = none }

// What was pressed, and where in the window.
data Press { load: Load, at: Point }

// A drag goes through these in order, though it may skip `lifted` or `carried`. One that's
// abandoned goes back to `idle`.
type Stage =
  | idle
  // The pointer has stayed near the press, so letting go would still be a tap.
  | lifted(press: Press, picked_before: DishId?)
  // The pointer has left the press. If it comes back, letting go there puts the food back.
  | carried(press: Press, aim: Target?)
  // This lasts until the next touch or drag.
  | dropped

var stage = Stage.idle

live drag = dragging.drag<Press>(
  on.lift: lift(value),
  on.follow: follow(),
  on.drop: drop(),
  on.cancel: abandon(),
)

live is_dragging = @stage is :lifted(_, _) | :carried(_, _)

// Where the dish would land if it were let go now.
pub live aim: Target? = if @stage is :carried(_, target) { target } else { none }

// A finger has to rest before it lifts anything, since one that sets off at once is scrolling.
pub fn begin(load: Load, event: PointerEvent) {
  @drag.begin(Press { load, at: Point { x: event.client_x, y: event.client_y } }, event.handle)
}

fn lift(press: Press) {
  @stage = if is_near(press) { :lifted(press, serving.picked?.id) } else { :carried(press, none) }
  serving.pick(press.load.dish)
  @drag.capture_in(document.body)
}

fn follow() {
  match copy @stage {
    :lifted(press, _) if is_near(press) => {}
    :lifted(press, _) | :carried(press, _) => @stage = :carried(press, target_for(press))
    :idle | :dropped => {}
  }
}

fn drop() {
  if not @is_dragging { return }
  match replace(edit @stage, :dropped) {
    :lifted(press, picked_before) if is_near(press) => finish_as_tap(press.load, picked_before)

    // The food is put back, and stays in hand.
    :carried(press, _) if is_near(press) => {}
    :lifted(press, _) | :carried(press, _) => deliver(press.load, target_for(press))
    :idle | :dropped => {}
  }
}

fn deliver(load: Load, to: Target?) {
  match (load.from, to) {
    (_, none) | (none, some(:receipt)) => serving.put_down()
    (none, some(target)) => serving.serve(target)
    (some(diner), some(target)) => serving.move(diner, target)
  }
}

// A slow or shaky tap on a plate lifts the food that it lands on, though it was meant to serve the
// dish that was already in hand.
fn finish_as_tap(load: Load, picked_before: DishId?) {
  diner = load.from else return
  serving.pick(picked_before else return)
  serving.serve(:diner(diner))
}

// Puts the dish down unserved, whether it was tapped or is being dragged.
pub fn abandon() {
  @drag.stop()
  if @is_dragging { @stage = :idle }
  serving.put_down()
}

// Whether the pointer is now no further from the press than a tap may stray.
fn is_near(press: Press) -> Bool {
  (@drag.pointer.x - press.at.x).abs() + (@drag.pointer.y - press.at.y).abs() <= least_travel
}

fn element_under_pointer() -> Element? {
  document.element_from_point(@drag.pointer.x, @drag.pointer.y)
}

// There's none near the press. On a phone the table rises under a resting finger, and whoever lands
// there mustn't be served, whether the finger stays or comes back.
fn target_for(press: Press) -> Target? {
  if is_near(press) { return none }
  id = (try element_under_pointer()?.closest(".target")).id
  serving.targets.first_where(target => target.element_id() == id)
}

// A dish that's held at the edge of the window scrolls it, to reach a plate that's out of sight.
task scroll_at_edges {
  run while @is_dragging

  var last_frame = await Window.next_frame()
  loop {
    now = await Window.next_frame()
    is_searching = @stage is :carried(press, none | some(:receipt)) and not is_near(press)
    if is_searching and element_under_pointer()?.as<HTMLElement>() is some(element) {
      @drag.scroll_near_edges(element, now - last_frame)
    }

    last_frame = now

    // The page may have moved under the pointer.
    follow()
  }
}

// Goes round everything that a dish can be dragged from or to, and keeps the browser from acting on
// a touch that belongs to a drag. A finger that's dragging would otherwise scroll the page. And one
// that lets go without having moved would click whatever is under it by then.
pub view DragArea(children: view(), ...div) {
  <div
    class.dragging={@is_dragging}
    on.touchstart={if @stage is :dropped { @stage = :idle }}
    on.touchmove={if @is_dragging { event.prevent_default() }}
    on.touchend={if @stage is :dropped { event.prevent_default() }}
    ...
  >
    children()
  </div>
}

pub view CarriedDish() {
  if @is_dragging and serving.picked is some(dish) {
    <div
      class="carried"
      aria-hidden="true"
      style.left="{@drag.pointer.x}px"
      style.top="{@drag.pointer.y}px"
    >
      <span class="picture">{picture_of(dish.name)}</span>
      <span class="tag">"{dish.name} {show(dish.price)}"</span>
    </div>
  }
}
