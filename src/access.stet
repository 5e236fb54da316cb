// Who may see and do what. Queries and mutations get their rows from these functions, and don't
// test the user themselves.
import calls
import server/backend { Staff, User }
import ../share/products { Listed, PriceList }
import ./state { State, Wedding }

// Everyone who is signed in may see the price list. The largest size and the cheapest cover come
// first.
pub fn price_list(db: State, _user: User) -> PriceList {
  sizes = db.sizes.all().map(row => Listed { id: row.key(), item: row.value() })
  covers = db.covers.all().map(row => Listed { id: row.key(), item: row.value() })
  PriceList {
    sizes: sizes.sorted_by(size => -size.item.width * size.item.height),
    covers: covers.sorted_by(cover => cover.item.price),
  }
}

const no_such_wedding = "That wedding isn't here, or you aren't part of it."

// ## Photographers

// A wedding that a photographer is working on. Only this module can make one.
pub check Job { pub readonly id: Text, pub readonly wedding: Wedding }

pub fn job(db: State, _staff: Staff, id: Str) -> Job {
  wedding = db.weddings.get(id) else fail calls.not_found(no_such_wedding)
  Job { id, wedding }
}

pub fn jobs(db: State, staff: Staff) -> List<Job> {
  db.weddings.all().keys().map(id => job(db, staff, id))
}
