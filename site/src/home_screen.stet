// The first screen has the weddings that someone has joined. A photographer also gets the studio's.
import locale
import ../../src/account
import ../../src/invitations { MyWedding }
import ./layout { Shell }
import ./wedding_header { address_for }
import ./wedding_list { WeddingList }

view HomeScreen() at "/" in Shell {
  live is_staff = await Server.account.is_staff()
  live mine = await Server.invitations.mine()

  if @is_staff { <WeddingList/> }
  if not @is_staff or not @mine.is_empty() { <h1>"Your albums"</h1> }
  if not @is_staff and @mine.is_empty() {
    <p class="empty">
      "To see an album here, open the link that your photographer or the couple sent you."
    </p>
  }
  <ul class="wedding-cards">
    for wedding in @mine key wedding.heading.id { <WeddingCard wedding={wedding}/> }
  </ul>
}

view WeddingCard(wedding: MyWedding) {
  <li class="card">
    <h2>
      <a href={address_for(wedding.part, wedding.heading.id)}>{wedding.heading.details.names}</a>
    </h2>
    <p class="muted">{locale.date(wedding.heading.details.date, style: :long)}</p>
  </li>
}
