// The studio's price list.
import calls
import server/backend { User }
import ../share/orders { Binding }
import ../share/products { Money, PriceList }
import ./access
import ./state { State }

export query list(user: User, db: State) -> PriceList { access.price_list(db, user) }

// A form names a size and a cover by their ids, and the studio may have edited either since it
// was picked. `price` is what the order would cost now. The page knows this refusal by its words.
pub fn check_as_shown(binding: Binding, shown: Binding?, price: Money) {
  if shown != binding { fail calls.invalid(binding.change_notice(price)) }
}
