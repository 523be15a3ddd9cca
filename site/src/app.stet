import widgets/toasts
import ./carrying { CarriedDish }
import ./dining_table { DiningTable }
import ./receipt { Receipt }

view Page() {
  <div
    class="page"
    on.keydown.escape={carrying.abandon()}
    class.dragging={carrying.is_dragging}
    on.touchmove={if carrying.is_dragging { event.prevent_default() }}
  >
    <header class="top"><h1>"Split the Dinner Bill"</h1></header>
    <main>
      <div class="workspace">
        <Receipt/>
        <DiningTable/>
      </div>
    </main>
    <CarriedDish/>
    <toasts.ToastList/>
  </div>
}
