// Who has joined a wedding, and the links that a photographer sends to the rest.
import avatar { Avatar }
import calls
import widgets/dialog
import ../../src/guest_list { Guest, GuestList }
import ../../src/state { Part }
import ./share_link { ShareLink }

pub view GuestPanel(wedding_id: Text, guests: GuestList) {
  <div class="columns screen-only">
    <Group wedding_id={wedding_id} part={:couple} guests={guests}/>
    <Group wedding_id={wedding_id} part={:relative} guests={guests}/>
  </div>
}

view Group(wedding_id: Text, part: Part, guests: GuestList) {
  live people = guests.people.filter(guest => guest.part == part)
  live label = if part is :couple { "Couple's link" } else { "Family link" }

  <section class="stack {part.name}">
    if part is :couple {
      <h2>"The couple"</h2>
      <p class="muted">
        "Send this link to the couple alone. It lets two people change the album."
      </p>
    } else {
      <h2>"Relatives"</h2>
      <p class="muted">"Anyone with this link can order a copy. The couple has it too."</p>
    }
    <ShareLink
      label={@label}
      code={if part is :couple { guests.couple_code } else { guests.family_code }}
    >
      <button
        class="ghost"
        aria-label="Replace {@label.lower_ascii()}"
        on.click={
          detail = "The old one will stop working. Those who have joined will stay."
          if await dialog.confirm("Replace this link?", detail, accept: "Replace link") {
            await Server.guest_list.replace_link(wedding_id, part)
          }
        }
      >
        "Replace"
      </button>
    </ShareLink>
    if @people.is_empty() { <p class="muted">"Nobody has joined yet."</p> }
    <ul class="list">
      for guest in @people { <GuestRow wedding_id={wedding_id} guest={guest}/> }
    </ul>
  </section>
}

view GuestRow(wedding_id: Text, guest: Guest) {
  live decision = calls.deciding_on(guest)

  <li>
    <Avatar name={guest.name}/>
    <div>
      <span class="name">{guest.name}</span>
      <small class="email">{guest.email}</small>
      if guest.has_copy { <small>"Asked for a copy"</small> }
    </div>
    <button
      class="ghost small"
      aria-label="Remove {guest.name}"
      on.click={
        loss = if guest.has_copy { "This cancels their copy. " } else { "" }
        detail = "{loss}They can join again by the link, unless you replace it."
        question = "Remove {guest.name} ({guest.email})?"
        if await dialog.confirm(question, detail, accept: "Remove", is_destructive: true) {
          await Server.guest_list.remove(wedding_id, @decision.seen)
        }
      }
    >
      "Remove"
    </button>
  </li>
}
