// The dish that the person has picked up, and the places that it can be served to.
import widgets/toasts
import ./bill { Bill, DinerId, DishId, GroupId, max_shares }
import ./dinner

pub type Target = diner(DinerId) | group(GroupId) | everyone | receipt

pub fn Target.element_id(self) -> HtmlName {
  match self {
    :diner(id) => "diner-{Int(id)}"
    :group(id) => "group-{Int(id)}"
    :everyone => "everyone"
    :receipt => "receipt"
  }
}

pub live targets: List<Target> = [:everyone, :receipt]
  + dinner.bill.diners.map(diner => Target.diner(diner.id))
  + dinner.bill.groups.map(group => Target.group(group.id))

var picked_id: DishId? = none

// The picked dish's position on the receipt.
pub live picked_line = dinner.bill.dishes.find_where(dish => @picked_id == dish.id)
pub live picked = @picked_line.map(line => dinner.bill.dishes[line])

pub fn pick(dish: DishId) { @picked_id = dish }
pub fn put_down() { @picked_id = none }

// After an undo, or in another bill, the same id can be given to another dish.
task put_down_missing_dish {
  run while @picked_id is not none and @picked_line is none

  put_down()
}

pub fn serve(target: Target) {
  dish = @picked?.id else return toasts.show("Pick a dish on the receipt first.")
  dinner.change(bill => serve_to(edit bill, dish, target))
}

pub fn take_back_share(diner: DinerId) {
  dish = @picked?.id else return
  dinner.change(bill => bill.serve(dish, diner, count: -1))
}

// Takes the picked dish off a diner's plate. If it goes to a group, they keep their share of it.
pub fn move(from: DinerId, target: Target) {
  dish = @picked?.id else return
  dinner.change(bill => match target {
    :diner(to) => bill.move_shares(dish, from, to)
    :receipt => bill.serve(dish, from, count: -max_shares)
    else => serve_to(edit bill, dish, target)
  })
}

fn serve_to(edit bill: Bill, dish: DishId, target: Target) {
  match target {
    :diner(diner) => bill.serve(dish, diner)
    :group(id) => bill.pass_around(dish, bill.group(id)?.members else [])
    :everyone => bill.pass_around(dish, bill.diners.map(diner => diner.id))
    :receipt => {}
  }
}
