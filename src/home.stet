// The weddings that someone has joined, for their first screen.
import server/backend { User }
import ../share/orders { Album }
import ../share/products { Money }
import ./access
import ./copies { PlacedCopy }
import ./state { Part, State }
import ./weddings { Heading }

pub data MyWedding {
  heading: Heading,
  part: Part,
  album: Album?,
  placed: PlacedCopy?,
  is_printed: Bool,
  due: Money,
}

// The newest comes first.
export query my_weddings(user: User, db: State) -> List<MyWedding> {
  access.places(db, user).reversed().map(place => {
    album = db.design(place.id).album
    MyWedding {
      heading: Heading(place.id, place.wedding),
      part: place.part,
      album,
      placed: access.own_copy(db, user, place.id).map(own => PlacedCopy(own, album)),
      is_printed: place.sent_at(db) is not none,
      due: place.statement(db).balance.amount_due(),
    }
  })
}
