// One wedding, as a photographer sees it.
import calls
import router
import widgets/dialog
import ../../src/weddings { Heading }
import ../../src/guest_list
import ./guest_panel { GuestPanel }
import ./layout { Shell }
import ./wedding_forms { WeddingEditor }
import ./wedding_header { WeddingHeader }

view StudioScreen(id: Text) at "/weddings/{id}" in Shell {
  live heading = await Server.weddings.heading(id)
  live guests = await Server.guest_list.show(id)

  <WeddingHeader heading={@heading}><WeddingButtons heading={@heading}/></WeddingHeader>
  <GuestPanel wedding_id={id} guests={@guests}/>
}

view WeddingButtons(heading: Heading) {
  live decision = calls.deciding_on(heading)
  var is_editing = false

  <button class="ghost" on.click={@is_editing = true}>"Edit"</button>
  <button
    class="ghost"
    on.click={
      question = "Delete {heading.details.names}?"
      detail = "Its links will stop working."
      if await dialog.confirm(question, detail, accept: "Delete wedding", is_destructive: true) {
        await Server.weddings.delete(@decision.seen)
        router.push("/")
      }
    }
  >
    "Delete"
  </button>
  if @is_editing {
    <WeddingEditor heading={heading} on.close={@is_editing = false}/>
  }
}
