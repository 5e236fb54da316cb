// The couple's main album.
import calls { Edit, Seen }
import server/backend { Now, User }
import ../share/orders
import ../share/orders { Album, Binding, CoverTitle, Pages }
import ../share/products { PriceList }
import ./access
import ./access { Place }
import ./account
import ./history
import ./notices
import ./prices { check_as_shown }
import ./state { Design, GuestKey, State, Version }
import ./weddings { Heading }

// What the couple's form holds. The prices come from the server.
pub data AlbumChoice { size_id: Text, cover_id: Text, pages: Pages, title: CoverTitle }

pub fn AlbumChoice.new(album: Album) -> AlbumChoice {
  Album { binding, pages, title } = album
  AlbumChoice { size_id: binding.size.id, cover_id: binding.cover.id, pages, title }
}

pub data OurAlbum {
  heading: Heading,
  album: Album?,
  choice: AlbumChoice?,
  revision: Int,
  is_finished: Bool,
  sent_at: Moment?,
  prices: PriceList,
  family_code: Text,
  buyers: List<Text>,
}

fn prices_for(db: State, user: User, design: Design) -> PriceList {
  orders.honoring(access.price_list(db, user), design.album?.binding)
}

export query show(user: User, db: State, id: Text) -> OurAlbum {
  claim if succeeds { db.guests.row((id, user.id)) == :couple }

  place = access.couples_place(db, user, id)
  design = db.design(id)
  OurAlbum {
    heading: Heading(id, place.wedding),
    album: design.album,
    choice: design.album.map(album => AlbumChoice(album)),
    revision: design.revision,
    is_finished: design.is_finished,
    sent_at: place.sent_at(db),
    prices: prices_for(db, user, design),
    family_code: place.wedding.family_code,
    buyers: place.buyer_ids(db).map(buyer_id => account.name_of(db, buyer_id)),
  }
}

// Orders the album, or changes it.
// allow(mass-assignment): what they saw is only compared.
export mutation save(
  user: User,
  now: Now,
  edit db: State,
  id: Text,
  shown: Binding?,
  choice: Edit<AlbumChoice?>,
) -> AlbumChoice? {
  // What's saved is what they chose, in the size and cover that their screen showed.
  claim if succeeds {
    db.design(id).album is some(album)
      and shown == album.binding
      and result == AlbumChoice(album)
      and (choice.over((old db).design(id).album.map(it => AlbumChoice(it))) catch _ { none })
        == result
  }

  // It may lower a copy's prices, but it never orders or cancels one.
  claim every key: GuestKey { db.copies.has(key) == (old db).copies.has(key) }

  place = access.couples_place(db, user, id)
  access.check_open(db, id)
  design = db.design(id)
  chosen = choice.over(design.album.map(album => AlbumChoice(album)))
    else fail calls.invalid("Choose a size and a cover.")
  binding = Binding.from(prices_for(db, user, design), chosen.size_id, chosen.cover_id)
    else fail calls.invalid("That size or cover is no longer offered. Choose another.")

  album = Album { binding, pages: chosen.pages, title: chosen.title }
  check_as_shown(binding, shown, album.price())
  set_album(edit db, now, place, album)
  chosen
}

export mutation withdraw(user: User, now: Now, edit db: State, id: Text, revision: Seen<Int>) {
  place = access.couples_place(db, user, id)
  access.check_open(db, id)
  revision.check_unchanged(db.design(id).revision)
  set_album(edit db, now, place, none)
}

// Tells the photographer whether the couple has any more changes to make.
export mutation set_finished(
  user: User,
  edit db: State,
  id: Text,
  revision: Seen<Int>,
  is_finished: Bool,
) {
  _ = access.couples_place(db, user, id)
  access.check_open(db, id)
  design = db.design(id)
  revision.check_unchanged(design.revision)
  if design.album is none { fail calls.invalid("Order your album first.") }
  db.designs.put(id, Design { ..design, is_finished })
}

fn set_album(edit db: State, now: Moment, place: Place, album: Album?) {
  design = db.design(place.id)

  // Saving the form as it was isn't a change, so nobody should be told of one.
  if album == design.album { return }
  revision = design.revision + 1
  db.designs.put(place.id, Design { album, revision })
  db.lower_copy_prices(place.id)
  if album?.terms() != design.album?.terms() { db.ask_afresh(place.id, now) }
  history.record(edit db, place.id, revision, Version { at: now, album })
  db.notices_due.put(place.id, now + notices.quiet_time)
}
