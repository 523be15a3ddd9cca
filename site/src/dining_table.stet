// The table, seen from above, with the diners along its two sides.
import icons { Icon }
import ./bill { max_name_length, read_name }
import ./dinner
import ./platters { Platters }
import ./seat { Seat }
import ./serving
import ./serving_bar { ServingBar }

pub view DiningTable() {
  live diners = dinner.bill.diners
  live far_side = @diners.size.ceil_div(2)

  <section class="dining" class.serving={serving.picked is not none} aria-label="Table">
    <ServingBar/>
    <div class="tabletop" class.crowded={@diners.size > 10}>
      <Side class="far" from={0} to={@far_side}/>
      <div class="runner">
        if @diners.is_empty() {
          <p>"Who came to dinner? Add their names below."</p>
        } else {
          <Platters/>
        }
      </div>
      <Side from={@far_side} to={@diners.size}/>
    </div>
    <AddDiners/>
    if @diners.size > 1 {
      <p class="hint">"Someone's birthday? Tap their name to treat them."</p>
    }
  </section>
}

view Side(from: Int, to: Int, ...ul) {
  <ul class="seats" tabindex="-1" ...>
    for seat, diner in dinner.bill.diners if from <= seat < to {
      // allow(old-index): The seat is only used to draw figures. Every change names the diner's id.
      <Seat seat={seat} diner={diner}/>
    }
  </ul>
}

view AddDiners() {
  var typed = ""
  var problem = ""

  fn add() {
    entries = @typed.split(',').list().filter(entry => not entry.is_blank())
    names = entries.filter_map(read_name)
    if names.size < entries.size {
      @problem = "Put commas between the names, and keep each to {max_name_length} characters."
    } else if dinner.change(bill => for name in names { bill.add_diner(name) }) {
      @typed = ""
    }
  }

  <form class="add-diners" autocomplete="off" on.submit={add()} on.input={@problem = ""}>
    <input aria-label="New diners" placeholder="Add diners: Ida, Jo, Kai" value={edit @typed}/>
    <button class="outlined"><Icon name={icons.user_plus}/>"Seat them"</button>
    if not @problem.is_empty() { <small class="danger" role="alert">{@problem}</small> }
  </form>
}
