// The first screen has the weddings that someone has joined. A photographer also gets the studio's.
import locale
import ../../share/money { dollars }
import ../../share/orders { Pages }
import ../../src/account
import ../../src/copies { PlacedCopy }
import ../../src/home { MyWedding }
import ./bill_parts { BalanceBadge }
import ./book { DrawnBook, Shelf }
import ./layout { Shell }
import ./wedding_header { address_for }
import ./wedding_list { WeddingList }

view HomeScreen() at "/" in Shell {
  live is_staff = await Server.account.is_staff()
  live mine = await Server.home.my_weddings()

  if @is_staff { <WeddingList/> }
  if not @is_staff or not @mine.is_empty() { <h1>"Your albums"</h1> }
  if not @is_staff and @mine.is_empty() {
    <p class="empty">
      "To see an album here, open the link that your photographer or the couple sent you."
    </p>
  }
  <ul class="wedding-cards">
    for wedding in @mine key wedding.heading.id { <WeddingCard wedding={wedding}/> }
  </ul>
}

view WeddingCard(wedding: MyWedding) {
  live details = wedding.heading.details
  live binding = if wedding.album is none {
    none
  } else {
    wedding.placed?.order.binding else wedding.album?.binding
  }

  <li>
    <a href={address_for(wedding.part, wedding.heading.id)} aria-label={@details.names}>
      <Shelf
        books={if @binding is some(binding) { [DrawnBook { binding }] } else { [] }}
        title={wedding.album?.title else ""}
        pages={wedding.album?.pages else 0}
      />
      <h2>{@details.names}</h2>
      <p class="muted">{locale.date(@details.date, style: :long)}</p>
      <Status wedding={wedding}/>
      if wedding.due > 0 { <BalanceBadge balance={:due(wedding.due)}/> }
    </a>
  </li>
}

view Status(wedding: MyWedding) {
  if wedding.album is some(main) {
    if wedding.part is :couple {
      if wedding.is_printed {
        <span class="badge success">"Your album has gone to print"</span>
      } else {
        <span class="badge">"Your album: {main.pages} pages, {dollars(main.price())}"</span>
      }
    } else {
      <CopyBadge placed={wedding.placed} pages={main.pages} is_printed={wedding.is_printed}/>
    }
  } else if wedding.part is :couple {
    <span class="badge primary">"Choose your album"</span>
  } else {
    <span class="badge">"Waiting for the couple"</span>
  }
}

view CopyBadge(placed: PlacedCopy?, pages: Pages, is_printed: Bool) {
  match (placed, is_printed) {
    (none, false) => <span class="badge primary">"Order a copy"</span>
    (none, true) => <span class="badge">"Orders have closed"</span>
    (some(mine), false) if mine.standing is :cleared => <span class="badge success">
      "Your copy is cleared at {dollars(mine.order.price(pages))}"
    </span>
    (some(mine), true) if mine.standing is :cleared => <span class="badge success">
      "Your copy has gone to print"
    </span>
    (some(_), false) => <span class="badge warning">"On hold: needs your answer"</span>
    (some(_), true) => <span class="badge">"Your copy wasn't printed"</span>
  }
}
