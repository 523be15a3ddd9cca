// What each diner handed to the restaurant, beside what they should end up paying.
import fields
import extra/data_table
import ./bill { Diner, max_diners }
import ./diner_badge { DinerBadge }
import ./dinner { show }
import ./number_fields { AmountField }

data Row { seat: Size, id: Int, name: Text, share: Int, paid: Int }
pub Row is fields.Fields

pub view Payments() {
  var query = data_table.Query { page_size: max_diners }
  live rows = List.filled_by(dinner.bill.diners.size, seat => row_for(seat))
  live columns = [
    data_table.column("name", "Diner"),
    data_table.column("share", "Share", numeric: true),
    // Sorting by this would move a row while someone is tabbing out of its field.
    data_table.column("paid", "Paid", sortable: false, numeric: true),
  ]
  live table =
    data_table.table(@rows, row => "{row.id}", @columns, @query, on.query: @query = value)

  <section class="panel payments" aria-labelledby="payments-title">
    <h3 id="payments-title">"Who paid the restaurant?"</h3>
    <data_table.Table table={@table} label="Payments" cards={false}>
      view cell(row, field) {
        diner = dinner.bill.diners.get(row.seat) else return
        match field {
          "name" => <span class="who"><DinerBadge diner={diner}/><span>{diner.name}</span></span>
          "share" => <span class="figure share">{show(row.share)}</span>
          else => <Paid diner={diner}/>
        }
      }
    </data_table.Table>
    <Shortfall/>
  </section>
}

fn row_for(seat: Size) -> Row {
  diner = dinner.bill.diners[seat]
  share = dinner.outcome.reckoning.share(seat)
  Row { seat, id: Int(diner.id), name: diner.name, share, paid: diner.paid }
}

view Paid(diner: Diner) {
  <span class="paid">
    <button
      class="ghost small"
      aria-label="{diner.name} paid the rest"
      disabled={dinner.unpaid <= 0}
      on.click={dinner.change(bill => bill.pay_rest(diner.id))}
    >
      if dinner.bill.paid() == 0 { "All" } else { "Rest" }
    </button>
    <AmountField
      aria-label="{diner.name} paid"
      cents={diner.paid}
      on.enter={dinner.change(bill => bill.set_paid(diner.id, value))}
    />
  </span>
}

view Shortfall() {
  live unpaid = dinner.unpaid
  live total = show(dinner.total)

  <p class="shortfall">
    if @unpaid > 0 {
      <span class="status warning">"{show(@unpaid)} of the {@total} bill is still to pay."</span>
    } else if @unpaid < 0 {
      <span class="status warning">"That's {show(-@unpaid)} more than the {@total} bill."</span>
      <button class="link" on.click={dinner.change(bill => bill.leave_change_as_tip())}>
        "Add it to the tip"
      </button>
    } else {
      <span class="status success">"The {@total} bill is paid in full."</span>
    }
  </p>
}
