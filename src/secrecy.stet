// Proofs that a limit is its buyer's secret. Nothing calls these functions. Each makes a call as
// someone else, changes the limit, and makes the call again, and the two must end the same way.
import calls { Edit }
import server/backend { Now, User }
import ../share/orders { Limit }
import ../share/products { Money }
import ./albums
import ./albums { AlbumChoice }
import ./copies
import ./history
import ./home
import ./state { GuestKey, State }

// A refusal could give a limit away as well as a reply could.
type Outcome<T, E> = replied(T) | refused(E)

fn outcome<T, E>(call: fn() -> T fails E) -> Outcome<T, E> {
  :replied(call() catch refusal { return :refused(refusal) })
}

pub fn couples_screen_hides_limits(
  edit db: State,
  user: User,
  id: Text,
  key: GuestKey,
  limit: Limit,
) -> ProofOnly<Bool> fails nothing {
  claim result

  before = outcome(() => (albums.show(user, db, id), history.recent(user, db, id)))
  db.set_limit(key, limit)
  after = outcome(() => (albums.show(user, db, id), history.recent(user, db, id)))
  proof_only(identical(before, after))
}

pub fn first_screen_hides_limits(
  edit db: State,
  user: User,
  key: GuestKey,
  limit: Limit,
) -> ProofOnly<Bool> fails nothing {
  claim result

  if key.1 == user.id { return proof_only(true) }
  before = outcome(() => home.my_weddings(user, db))
  db.set_limit(key, limit)
  after = outcome(() => home.my_weddings(user, db))
  proof_only(identical(before, after))
}

pub fn relatives_screen_hides_limits(
  edit db: State,
  user: User,
  id: Text,
  key: GuestKey,
  limit: Limit,
) -> ProofOnly<Bool> fails nothing {
  claim result

  if key.1 == user.id { return proof_only(true) }
  before = outcome(() => copies.show(user, db, id))
  db.set_limit(key, limit)
  after = outcome(() => copies.show(user, db, id))
  proof_only(identical(before, after))
}

// The couple learns nothing by trying a page count, either from the answer or from what they see
// afterward.
pub fn changing_the_album_hides_limits(
  db: State,
  user: User,
  now: Now,
  id: Text,
  quoted: Money,
  choice: Edit<AlbumChoice?>,
  key: GuestKey,
  limit: Limit,
) -> ProofOnly<Bool> fails nothing {
  claim result

  var one = copy db, other = copy db

  // allow(lost-edit): this state is only for comparing.
  other.set_limit(key, limit)

  // allow(lost-edit): so is this one.
  first = outcome(
    () => (albums.save(user, now, edit one, id, quoted, choice), albums.show(user, one, id))
  )
  second = outcome(
    () => (albums.save(user, now, edit other, id, quoted, choice), albums.show(user, other, id))
  )
  proof_only(identical(first, second))
}
