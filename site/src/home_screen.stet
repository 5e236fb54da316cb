// The first screen. A photographer gets the studio's weddings.
import ../../src/account
import ./layout { Shell }
import ./wedding_list { WeddingList }

view HomeScreen() at "/" in Shell {
  live is_staff = await Server.account.is_staff()

  if @is_staff {
    <WeddingList/>
  } else {
    <h1>"Your albums"</h1>
    <p class="empty">"Nothing here yet."</p>
  }
}
