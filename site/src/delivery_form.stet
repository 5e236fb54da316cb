// The form in which the couple or a relative says how their books should reach them.
import editing { Draft }
import widgets/toasts
import ../../share/bills { Delivery }
import ../../src/own_bill
import ./unsaved_notice { UnsavedNotice }

pub view DeliveryForm(wedding_id: Text, delivery: Delivery?) {
  var draft = Draft.of(delivery)

  // A choice of mail has no value until it has an address.
  live is_unsaved = if delivery is some(saved) { @draft.value() != saved } else { @draft.is_on() }

  <form
    edits={edit @draft}
    key={wedding_id}
    on.submit={
      await Server.own_bill.choose_delivery(wedding_id, form)
      toasts.show("Your delivery has been saved.", kind: :success)
    }
  >
    <fieldset>
      <legend>"How would you like to get your books?"</legend>
      <label>
        <input type="radio" value="collect" checked={edit @draft}/> "Collect from the studio"
      </label>
      <label>
        <input type="radio" value="mail" checked={edit @draft}/> "By mail, postage included"
      </label>
    </fieldset>
    if @draft.mail.is_on() {
      <div>
        <label>
          "Postal address"
          <textarea autocomplete="street-address" value={edit @draft.mail} required></textarea>
        </label>
      </div>
    }
    if @is_unsaved { <UnsavedNotice></UnsavedNotice> }
    <footer><button>"Save delivery"</button></footer>
  </form>
}
