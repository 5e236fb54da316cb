// The first screen.
import ./layout { Shell }

view HomeScreen() at "/" in Shell {
  <h1>"Your albums"</h1>
  <p class="empty">"Nothing here yet."</p>
}
