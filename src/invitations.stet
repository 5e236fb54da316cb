// Joining a wedding by one of its links.
import server/backend { User }
import ./access
import ./state { Part, State }

pub data Preview { names: Text, part: Part, is_signed_in: Bool }

export query preview(user: User?, db: State, code: Text) -> Preview by anyone {
  invited = access.invitation(db, code)
  Preview { names: invited.names, part: invited.part, is_signed_in: user is not none }
}

pub data Joined { wedding_id: Text, part: Part }

export mutation accept(user: User, edit db: State, code: Text) -> Joined {
  // Nobody joins without one of the wedding's links, or becomes the couple by the family's.
  claim if succeeds {
    db.weddings.row(result.wedding_id) is some(wedding)
      and (code == wedding.couple_code or code == wedding.family_code)
      and db.guests.differs_only_at(old db.guests, (result.wedding_id, user.id))
      and (code == wedding.couple_code
        or db.guests.row((result.wedding_id, user.id)) == :relative
        or (old db).guests.row((result.wedding_id, user.id)) == :couple)
  }

  invited = access.invitation(db, code)
  part = access.part_on_joining(db, user, invited)
  db.guests.put((invited.wedding_id, user.id), part)
  Joined { wedding_id: invited.wedding_id, part }
}
