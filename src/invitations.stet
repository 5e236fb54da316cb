// Joining a wedding by one of its links, and finding the weddings that one has joined.
import server/backend { User }
import ./access
import ./state { Part, State }
import ./weddings { Heading }

pub data Preview { names: Text, part: Part, is_signed_in: Bool }

export query preview(user: User?, db: State, code: Text) -> Preview by anyone {
  invited = access.invitation(db, code)
  Preview { names: invited.names, part: invited.part, is_signed_in: user is not none }
}

pub data Joined { wedding_id: Text, part: Part }

export mutation accept(user: User, edit db: State, code: Text) -> Joined {
  invited = access.invitation(db, code)
  part = access.part_on_joining(db, user, invited)
  db.guests.put((invited.wedding_id, user.id), part)
  Joined { wedding_id: invited.wedding_id, part }
}

pub data MyWedding { heading: Heading, part: Part }

export query mine(user: User, db: State) -> List<MyWedding> {
  access.places(db, user)
    .reversed()
    .map(place => MyWedding { heading: Heading(place.id, place.wedding), part: place.part })
}
