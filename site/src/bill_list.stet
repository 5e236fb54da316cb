// A photographer's table of one wedding's bills. The printout goes to the lab, so it isn't on that.
import extra/data_table
import ../../share/money { dollars }
import ../../src/billing { BillRow }
import ./bill_parts { BalanceBadge, choice_label, way_label }

pub view BillList(wedding_id: Text, rows: List<BillRow>) {
  live columns = [
    data_table.column("name", "For", cell_class: "wrap"),
    data_table.column("charge", "Charged"),
    data_table.column("paid", "Paid"),
    data_table.column("balance", "Balance", sortable: false),
    data_table.column("delivery", "Delivery", sortable: false),
  ]
  live table = data_table.table(rows, row => row.id, @columns)

  <section class="stack bills screen-only">
    <h2>"Bills"</h2>
    <p class="muted">"Open a bill to see its entries, or to record a payment or a handover."</p>
    <data_table.Table table={@table} label="Bills">
      view cell(row, field) {
        match field {
          "name" => {
            <a
              class="row-link"
              href="/weddings/{wedding_id}/bills/{row.id}"
              aria-label="Bill for {row.name}"
            >
              <strong>{row.name}</strong>
            </a>
            if row.has_left { " " <span class="badge">"No longer a relative"</span> }
            if row.email is some(email) { <small class="email">{email}</small> }
          }
          "charge" => "{row.charge.map(charge => dollars(charge)) else ""}"
          "paid" => "{dollars(row.paid)}"
          "balance" => <BalanceBadge balance={row.balance}/>
          else => if row.handover is some(done) {
            <span class="badge success">{way_label(done.way)}</span>
          } else {
            "{choice_label(row.delivery)}"
          }
        }
      }
    </data_table.Table>
    if @table.page_count > 1 { <data_table.Footer table={@table}/> }
  </section>
}
