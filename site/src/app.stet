import widgets/toasts
import ./carrying { CarriedDish }
import ./dining_table { DiningTable }
import ./dinner
import ./payments { Payments }
import ./receipt { Receipt }
import ./repayment_list { RepaymentList }
import ./slip_cards { Slips }

view Page() {
  <div
    class="page"
    on.keydown.escape={carrying.abandon()}
    class.dragging={carrying.is_dragging}
    on.touchmove={if carrying.is_dragging { event.prevent_default() }}
  >
    <header class="top"><h1>"Split the Dinner Bill"</h1></header>
    <main>
      <div class="workspace">
        <Receipt/>
        <DiningTable/>
      </div>
      if not dinner.bill.diners.is_empty() {
        <section id="settle-up" class="chapter" aria-labelledby="settle-title">
          <header><h2 id="settle-title">"Settle up"</h2></header>
          <div class="settle"><Payments/><RepaymentList/></div>
        </section>
        <Slips/>
      }
    </main>
    <CarriedDish/>
    <toasts.ToastList/>
  </div>
}
