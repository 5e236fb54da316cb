// The studio's price list.
import server/backend { User }
import ../share/products { PriceList }
import ./access
import ./state { State }

export query list(user: User, db: State) -> PriceList { access.price_list(db, user) }
