// Who may see and do what. Queries and mutations get their rows from these functions, and don't
// test the user themselves.
import server/backend { User }
import ../share/products { Listed, PriceList }
import ./state { State }

// Everyone who is signed in may see the price list. The largest size and the cheapest cover come
// first.
pub fn price_list(db: State, _user: User) -> PriceList {
  sizes = db.sizes.all().map(row => Listed { id: row.key(), item: row.value() })
  covers = db.covers.all().map(row => Listed { id: row.key(), item: row.value() })
  PriceList {
    sizes: sizes.sorted_by(size => -size.item.width * size.item.height),
    covers: covers.sorted_by(cover => cover.item.price),
  }
}
