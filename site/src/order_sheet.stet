// What a wedding would send to print, with the buttons to review it and to send it.
import calls
import icons { Icon }
import locale
import extra/data_table
import widgets/dialog
import ../../share/money { dollars }
import ../../src/asking { Asking }
import ../../src/printing { Sheet, SheetLine }
import ./book { DrawnBook, Shelf }

pub view OrderSheet(id: Text, sheet: Sheet) {
  live album = sheet.batch.album

  if sheet.sent_at is some(sent_at) {
    <Sent at={sent_at}/>
  } else {
    <NextStep id={id} sheet={sheet}/>
  }
  <dl class="stats">
    <div><dt>"Pages"</dt><dd>{@album.pages}</dd></div>
    <div><dt>"Books"</dt><dd>{sheet.batch.book_count()}</dd></div>
    <div><dt>"Orders on hold"</dt><dd>{sheet.held.size}</dd></div>
    <div><dt>"Total"</dt><dd>{dollars(sheet.batch.total())}</dd></div>
  </dl>
  <div class="sheet">
    <div class="stack">
      <Shelf
        books={[DrawnBook { binding: @album.binding }]}
        title={@album.title}
        pages={@album.pages}
      />
      <p class="muted">"Each cover reads “{@album.title}”."</p>
    </div>
    <div class="stack">
      <h2>
        if sheet.sent_at is none { "Going to print" } else { "Print order" }
      </h2>
      <div class="to-print"><Lines label="Books to print" lines={sheet.lines}/></div>
      if not sheet.held.is_empty() {
        <div class="stack held screen-only">
          <h2>
            if sheet.sent_at is none { "On hold" } else { "Left out" }
          </h2>
          <Lines label="Copies on hold" lines={sheet.held} is_sent={sheet.sent_at is not none}/>
        </div>
      }
    </div>
  </div>
}

view Lines(label: Str, lines: List<SheetLine>, is_sent: Bool = false) {
  live columns = [
    data_table.column("buyer", "For", sortable: false, width: 210, cell_class: "wrap"),
    data_table.column("size", "Size", sortable: false, width: 200, cell_class: "wrap"),
    data_table.column("cover", "Cover", sortable: false, width: 150, cell_class: "wrap"),
    data_table.column("quantity", "Books", sortable: false, width: 80),
    data_table.column("price", "Price", sortable: false, width: 110),
  ]
  live table = data_table.table(lines, line => line.id, @columns, is_paged: false)

  <data_table.Table table={@table} label={label}>
    view cell(line, field) {
      match field {
        "buyer" => {
          <strong>{line.buyer}</strong>
          if not line.hold.is_empty() { " " <span class="badge warning">{line.hold}</span> }
          // The printed sheet goes to the lab, which has no need of addresses.
          if line.email is some(email) { <small class="email screen-only">{email}</small> }
          if line.asking is some(asking) {
            <small class="asking">{asking_text(asking, is_sent)}</small>
          }
        }
        "price" => "{dollars(line.price)}"
        else => "{@table.cell_text(line, field)}"
      }
    }
  </data_table.Table>
}

// An order that was sent by an earlier release has no record of who was asked.
fn asking_text(asking: Asking, is_sent: Bool) -> Text {
  match asking {
    :asked(at) => "Asked on {locale.date_time(at)}"
    :not_yet => if is_sent { "" } else { "Not asked yet" }
    :unreachable => "Couldn't be reached"
  }
}

view NextStep(id: Text, sheet: Sheet) {
  live decision = calls.deciding_on(sheet.batch)

  fn send() {
    question = "Send {sheet.batch.book_count().with_noun("book", "books")} to print?"
    if await dialog.confirm(question, warning_for(sheet), accept: "Send") {
      await Server.printing.send(id, @decision.seen)
    }
  }

  <div class="alert banner" class.warning={sheet.review is :outdated(_)}>
    <p role="status">
      <strong>
        match sheet.review {
          :missing => "Check the order below before you send it."
          :current => "Reviewed at {sheet.batch.album.pages} pages, and nothing has changed since."
          :outdated(reason) => "{reason}"
        }
      </strong>
      if sheet.is_finished {
        "The couple says they've finished."
      } else {
        "The couple may still be making changes."
      }
    </p>
    if sheet.review is :current {
      <button class="primary" on.click={await send()}>
        <Icon name={icons.send}/>"Send to print"
      </button>
    } else {
      <button class="primary" on.click={await Server.printing.review(id, @decision.seen)}>
        <Icon name={icons.check}/>
        "Mark as reviewed"
      </button>
    }
  </div>
}

fn warning_for(sheet: Sheet) -> Text {
  final = "After this, nobody can change or add an order."
  if sheet.held.is_empty() { return final }
  "This leaves out {sheet.held.size.with_noun("order", "orders")} on hold. {final}"
}

view Sent(at: Moment) {
  <div class="alert banner success">
    <p>
      <strong>"Sent to print on {locale.date_time(at)}."</strong>
      "This sheet is the order for your lab."
    </p>
    <button class="screen-only" on.click={Window.print()}>
      <Icon name={icons.printer}/>"Print this sheet"
    </button>
  </div>
}
