// Where a bill's books are going, with a photographer's buttons to hand them over.
import calls
import widgets/dialog
import ../../share/bills { Tracking }
import ../../src/billing { BillRow }
import ../../src/handover
import ./bill_parts { choice_label, HandedOver }
import ./layout { Field }

pub view HandoverPanel(wedding_id: Text, row: BillRow) {
  live decision = calls.deciding_on(row.delivery)
  live detail = "This can't be undone."

  fn mark_mailed(tracking: Tracking) {
    if await dialog.confirm("Have these books been mailed?", @detail, accept: "Yes, mailed") {
      await Server.handover.mark_mailed(wedding_id, row.id, @decision.seen, tracking)
    }
  }

  fn mark_collected() {
    if await dialog.confirm("Have these books been collected?", @detail, accept: "Yes, collected") {
      await Server.handover.mark_collected(wedding_id, row.id)
    }
  }

  <section class="stack delivery">
    <h2>"Delivery"</h2>
    if row.handover is some(done) {
      <HandedOver handover={done} delivery={row.delivery}/>
    } else {
      <p><strong>{choice_label(row.delivery)}</strong></p>
      if row.delivery is some(:mail(address)) { <p class="address as-typed">{address}</p> }
      if row.charge is none {
        <p class="muted">"Nothing on this bill has been printed."</p>
      } else {
        <form on.submit={await mark_mailed(form)}>
          <Field label="Tracking number" name="tracking" placeholder="Optional"/>
          <p class="muted">"Books can only be handed over while nothing is due."</p>
          <footer>
            <button>"Mark as mailed"</button>
            <button type="button" on.click={await mark_collected()}>"Mark as collected"</button>
          </footer>
        </form>
      }
    }
  </section>
}
