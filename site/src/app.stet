import widgets/toasts
import ./dining_table { DiningTable }
import ./receipt { Receipt }

view Page() {
  <div class="page">
    <header class="top"><h1>"Split the Dinner Bill"</h1></header>
    <main>
      <div class="workspace">
        <Receipt/>
        <DiningTable/>
      </div>
    </main>
    <toasts.ToastList/>
  </div>
}
