// A photographer's table of weddings.
import icons { Icon }
import locale
import extra/data_table
import ../../share/money { dollars }
import ../../src/prices
import ../../src/weddings { Stage }
import ./wedding_forms { NewWedding }

table label(stage: Stage) -> Str {
  :reviewed  => "Ready to send"
  :finished  => "Ready to review"
  :designing => "Couple is choosing"
  :no_album  => "No album yet"
  :printed   => "Sent to print"
}

table tone(stage: Stage) -> Literal {
  :reviewed => "primary"
  :finished => "warning"
  :printed  => "success"
  else      => "neutral"
}

pub view WeddingList() {
  var is_adding = false
  live rows = Server.weddings.list()
  live prices = Server.prices.list()
  live columns = [
    data_table.column("names", "Couple", cell_class: "wrap"),
    data_table.column("date", "Wedding day"),
    data_table.column("stage", "Stage", searchable: false),
    data_table.column("pages", "Pages"),
    data_table.column("cleared", "Copies cleared"),
    data_table.column("held", "On hold"),
    data_table.column("total", "Total"),
    data_table.column("due", "Due"),
    data_table.column("to_refund", "To refund"),
    data_table.column("awaiting", "Awaiting handover"),
  ]
  live table = data_table.table(@rows, row => row.id, @columns, default_sort: "stage")

  <header>
    <h1>"Weddings"</h1>
    <button class="primary" on.click={@is_adding = true}>
      <Icon name={icons.plus}/>
      "Add a wedding"
    </button>
  </header>
  if @prices is some(list) and (list.sizes.is_empty() or list.covers.is_empty()) {
    <div class="alert banner warning">
      <p>"Couples can't order until you've listed a size and a cover."</p>
      <a class="button" href="/prices">"Set your prices"</a>
    </div>
  }
  if @rows.failure is some(error) {
    <p class="alert danger">{error.message}</p>
  } else {
    <div class="stack">
      <div class="short-form"><data_table.Search table={@table}/></div>
      <data_table.Table
        table={@table}
        label="Weddings"
        empty="Add a wedding, and you'll get a link to send to its couple."
      >
        view cell(row, field) {
          match field {
            "names" => <a class="row-link" href="/weddings/{row.id}">
              <strong>{row.names}</strong>
            </a>
            "date" => "{locale.date(row.date)}"
            "stage" => <span class="badge {tone(row.stage)}">{label(row.stage)}</span>
            "total" => "{row.total.map(total => dollars(total)) else ""}"
            "due" => "{dollars(row.due)}"
            "to_refund" => "{dollars(row.to_refund)}"
            else => "{@table.cell_text(row, field)}"
          }
        }
      </data_table.Table>
      if @table.page_count > 1 { <data_table.Footer table={@table}/> }
    </div>
  }
  if @is_adding { <NewWedding on.close={@is_adding = false}/> }
}
