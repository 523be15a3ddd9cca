// The top of the page, with the commands that are about the whole bill.
import icons { Icon }
import widgets/menus
import ./bill { Bill }
import ./dinner
import ./sample
import ./serving
import ./send_menu { SendMenu }

pub view Toolbar() {
  <header class="toolbar">
    <hgroup>
      <h1>"Split the Dinner Bill"</h1>
      if dinner.is_unreadable {
        <p class="warning">"Your saved bill couldn't be read, so this is the sample."</p>
      } else if dinner.bill.title == sample.title {
        <p>"Try this sample dinner, or start a new bill."</p>
      }
    </hgroup>
    <div class="commands">
      <button
        class="ghost icon"
        aria-label="Undo"
        data-tip="Undo"
        disabled={not dinner.can_undo}
        on.click={dinner.undo_change()}
      >
        <Icon name={icons.undo_2}/>
      </button>
      <button
        class="ghost icon"
        aria-label="Redo"
        data-tip="Redo"
        disabled={not dinner.can_redo}
        on.click={dinner.redo_change()}
      >
        <Icon name={icons.redo_2}/>
      </button>
      <SendMenu/>
      <NewBillMenu/>
    </div>
  </header>
}

fn start(next_bill: fn(Bill) -> Bill) {
  serving.put_down()
  dinner.change_and_tell("Started a new bill.", bill => bill = next_bill(bill))
}

view NewBillMenu() {
  <menus.Menu class="outlined">
    view label() { <Icon name={icons.receipt_text}/>"New bill" }
    <menus.MenuItem on.click={start(bill => bill.start_afresh())}>
      "Start from scratch"
    </menus.MenuItem>
    <menus.MenuItem on.click={start(bill => bill.dine_again())}>"Keep these diners"</menus.MenuItem>
    <menus.MenuItem on.click={start(_ => sample.dinner())}>"Show the sample"</menus.MenuItem>
  </menus.Menu>
}
