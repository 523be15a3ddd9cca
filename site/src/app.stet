import site
import widgets/shortcuts
import widgets/toasts
import widgets/tooltips
import ./carrying { CarriedDish, DragArea }
import ./dining_table { DiningTable }
import ./dinner
import ./links { LinkQuestion }
import ./payments { Payments }
import ./receipt { Receipt }
import ./repayment_list { RepaymentList }
import ./slip_cards { Slips }
import ./toolbar { Toolbar }

const config = site.Config { base: "./" }

type Shortcut = undo | redo | put_down

const commands: List<shortcuts.Command<Shortcut>> = [
  shortcuts.Command { id: :undo, label: "Undo", keys: "mod+z" },
  shortcuts.Command { id: :redo, label: "Redo", keys: "mod+shift+z" },
  shortcuts.Command { id: :put_down, label: "Put the dish down", keys: "escape" },
]

var listener = shortcuts.Listener()

fn press(key: KeyEvent) {
  shortcut = @listener.press(key, commands) else return
  match shortcut {
    :undo => dinner.undo_change()
    :redo => dinner.redo_change()
    :put_down => carrying.abandon()
  }
}

view Page() {
  <DragArea class="page" on.keydown={press(event)}>
    <Toolbar/>
    <main>
      <div class="workspace">
        <Receipt/>
        <DiningTable/>
      </div>
      if not dinner.bill.diners.is_empty() {
        <section id="settle-up" class="chapter" aria-labelledby="settle-title">
          <header><h2 id="settle-title">"Settle up"</h2></header>
          <div class="settle"><Payments/><RepaymentList/></div>
        </section>
        <Slips/>
      }
    </main>
    <CarriedDish/>
    <LinkQuestion/>
    <toasts.ToastList/>
    <tooltips.Tooltips/>
  </DragArea>
}
