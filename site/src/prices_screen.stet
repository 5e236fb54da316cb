// The studio's price list.
import ../../src/prices
import ./layout { Shell }

view PricesScreen() at "/prices" in Shell {
  live list = await Server.prices.list()

  <title>"Prices"</title>
  <h1>"Prices"</h1>
  if @list.sizes.is_empty() { <p class="empty">"There are no sizes yet."</p> }
  <ul class="list">
    for size in @list.sizes { <li>{size.item.name}</li> }
  </ul>
}
