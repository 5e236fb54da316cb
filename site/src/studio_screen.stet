// One wedding, as a photographer sees it.
import calls
import router
import widgets/dialog
import ../../src/billing
import ../../src/printing
import ../../src/weddings { Heading }
import ../../src/guest_list
import ../../src/history
import ./bill_list { BillList }
import ./guest_panel { GuestPanel }
import ./layout { Shell }
import ./order_sheet { OrderSheet }
import ./wedding_forms { WeddingEditor }
import ./wedding_header { WeddingHeader }
import ./wedding_history { WeddingHistory }

view StudioScreen(id: Text) at "/weddings/{id}" in Shell {
  live heading = await Server.weddings.heading(id)
  live guests = await Server.guest_list.show(id)
  live sheet = await Server.printing.sheet(id)
  live bills = await Server.billing.list(id)
  live happened = await Server.history.recent(id)

  <WeddingHeader heading={@heading}>
    <WeddingButtons heading={@heading} may_delete={@sheet is none}/>
  </WeddingHeader>
  if @sheet is some(sheet) {
    <OrderSheet id={id} sheet={sheet}/>
  } else {
    <p class="empty">
      "The couple has no album on order. They can order one once they've followed their link."
    </p>
  }
  <BillList wedding_id={id} rows={@bills}/>
  <GuestPanel wedding_id={id} guests={@guests}/>
  <WeddingHistory lines={@happened}/>
}

view WeddingButtons(heading: Heading, may_delete: Bool) {
  live decision = calls.deciding_on(heading)
  var is_editing = false

  <button class="ghost" on.click={@is_editing = true}>"Edit"</button>
  if may_delete {
    <button
      class="ghost"
      on.click={
        question = "Delete {heading.details.names}?"
        detail = "Its links will stop working."
        if await dialog.confirm(question, detail, accept: "Delete wedding", is_destructive: true) {
          await Server.weddings.delete(@decision.seen)
          router.push("/")
        }
      }
    >
      "Delete"
    </button>
  }
  if @is_editing {
    <WeddingEditor heading={heading} on.close={@is_editing = false}/>
  }
}
