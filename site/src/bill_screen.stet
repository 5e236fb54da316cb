// One bill, as a photographer sees it.
import calls
import widgets/toasts
import ../../share/bills { EntryKind }
import ../../src/billing { OpenBill }
import ../../src/weddings
import ./bill_parts { BillFigures, Entries }
import ./handover_panel { HandoverPanel }
import ./layout { Field, Shell }

view BillScreen(id: Text, bill_id: Text) at "/weddings/{id}/bills/{bill_id}" in Shell {
  live heading = await Server.weddings.heading(id)
  live bill = await Server.billing.show(id, bill_id)
  live row = @bill.row

  <title>"{@row.name}'s bill"</title>
  <header>
    <hgroup>
      <h1>"{@row.name}'s bill"</h1>
      <p>
        <a href="/weddings/{id}">{@heading.details.names}</a>
        if @row.email is some(email) { " · {email}" }
        if @row.has_left { " · No longer a relative" }
      </p>
    </hgroup>
  </header>
  <BillFigures charge={@row.charge} paid={@row.paid} balance={@row.balance}/>
  if @bill.books is some(books) {
    verb = if @row.handover is none { "Pack" } else { "Packed" }
    <div class="alert packing as-typed">
      "{verb} {books.quantity} of {books.binding.summary()}."
    </div>
  }
  <div class="columns">
    <Payments wedding_id={id} bill={@bill}/><HandoverPanel wedding_id={id} row={@row}/>
  </div>
}

view Payments(wedding_id: Text, bill: OpenBill) {
  live decision = calls.deciding_on(Int(bill.entries.size))

  <section class="stack">
    <h2>"Payments and refunds"</h2>
    <Entries entries={bill.entries}/>
    <form
      on.submit={
        await Server.billing.record(wedding_id, bill.row.id, @decision.seen, form)
        form.reset()
        toasts.show("It's been recorded.", kind: :success)
      }
    >
      <div class="pair">
        <label>
          "Kind"
          <select name="kind" value="payment">
            for kind in EntryKind.all { <option value={kind.name}>{kind.label}</option> }
          </select>
        </label>
        <Field label="Amount ($)" name="amount" inputmode="decimal" required/>
      </div>
      <Field label="Note" name="note" placeholder="Optional, and only the studio sees it"/>
      <p class="muted">"An entry can't be changed. To correct one, record its opposite."</p>
      <footer><button class="primary">"Record"</button></footer>
    </form>
  </section>
}
