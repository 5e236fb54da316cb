// A relative's copy of the couple's album.
import calls { Edit, Seen }
import server/backend { User }
import ../share/money { dollars }
import ../share/orders
import ../share/orders { Album, Binding, CopyOrder, Limit, Quantity, Standing }
import ../share/products { Money, PriceList }
import ./access
import ./access { OwnCopy }
import ./prices { check_as_shown }
import ./state { GuestKey, State }
import ./state_rules { is_fair_cover, is_fair_size }
import ./weddings { Heading }

// What a relative agrees to. The prices come from the server.
pub data CopyChoice { size_id: Text, cover_id: Text, quantity: Quantity = 1, limit: Limit }

pub fn CopyChoice.new(own: OwnCopy) -> CopyChoice {
  CopyOrder { binding, quantity } = own.order
  CopyChoice { size_id: binding.size.id, cover_id: binding.cover.id, quantity, limit: own.limit }
}

pub data PlacedCopy { order: CopyOrder, choice: CopyChoice, standing: Standing }

pub fn PlacedCopy.new(own: OwnCopy, album: Album?) -> PlacedCopy {
  PlacedCopy {
    order: own.order,
    choice: CopyChoice(own),
    standing: own.order.standing(album, own.limit),
  }
}

pub data MyCopy {
  heading: Heading,
  album: Album?,
  placed: PlacedCopy?,
  prices: PriceList,
  sent_at: Moment?,
}

// The sizes that the design fits, and every cover.
fn offered(list: PriceList, album: Album, order: CopyOrder?) -> PriceList {
  // A buyer can keep their cover, and their size while it fits, whatever the list says now.
  claim if order?.lowered_to(album).binding.cover is some(own) {
    result.covers.first_where(cover => cover.id == own.id) == own
  }

  claim if order?.lowered_to(album) is some(own) and own.fits(album) {
    result.sizes.first_where(size => size.id == own.binding.size.id) == own.binding.size
  }

  claim result.sizes.all(size => size.item.shape() == album.binding.size.item.shape())
  claim result.sizes.all(size => is_fair_size(size.item, album.binding.size.item))
  claim result.covers.all(cover => is_fair_cover(cover.item, album.binding.cover.item))

  var prices = orders.for_copies(list, album.binding)
  if order?.lowered_to(album) is some(own) {
    if own.fits(album) {
      prices.sizes = orders.with_entry(prices.sizes, own.binding.size)
    }

    prices.covers = orders.with_entry(prices.covers, own.binding.cover)
  }

  prices.sizes.retain(size => size.item.shape() == album.binding.size.item.shape())
  prices
}

export query show(user: User, db: State, id: Text) -> MyCopy {
  claim if succeeds { db.guests.row((id, user.id)) == :relative }

  place = access.relatives_place(db, user, id)
  (album, own) = (db.design(id).album, access.own_copy(db, user, id))
  list = access.price_list(db, user)
  MyCopy {
    heading: Heading(id, place.wedding),
    album,
    placed: own.map(it => PlacedCopy(it, album)),
    prices: if album is some(main) { offered(list, main, own?.order) } else { list },
    sent_at: place.sent_at(db),
  }
}

// Orders a copy, or changes one. It needs no check of the page count that the relative saw, since
// their limit is what they agree to.
// allow(mass-assignment): what they saw is only compared.
export mutation save(
  user: User,
  edit db: State,
  id: Text,
  shown: Binding?,
  choice: Edit<CopyChoice?>,
) -> CopyChoice? {
  // What's saved is what they chose, in place of what was on their screen, and it's cleared.
  claim if succeeds {
    result is not none
      and result == choice_in(db, (id, user.id))
      and (choice.over(old choice_in(db, (id, user.id))) catch _ { none }) == result
  }

  claim if succeeds {
    db.copies.row((id, user.id)) is some(order)
      and shown == order.binding
      and db.limit((id, user.id)) is some(limit)
      and order.standing(db.design(id).album, limit) is :cleared
  }

  _ = access.relatives_place(db, user, id)
  access.check_open(db, id)
  album = db.design(id).album
    else fail calls.invalid("The couple has no album on order, so there's nothing to copy yet.")
  own = access.own_copy(db, user, id)
  chosen =
    choice.over(own.map(it => CopyChoice(it))) else fail calls.invalid("Choose a size and a cover.")

  prices = offered(access.price_list(db, user), album, own?.order)
  order = order_from(prices, album, shown, chosen)
  db.copies.put((id, user.id), order)
  db.set_limit((id, user.id), chosen.limit)
  chosen
}

fn order_from(prices: PriceList, album: Album, shown: Binding?, chosen: CopyChoice) -> CopyOrder {
  if not prices.sizes.any(size => size.id == chosen.size_id) {
    shape = album.binding.size.item.shape()
    fail calls.invalid("The album is {shape.name}. Choose one of the sizes that are shown.")
  }

  binding = Binding.from(prices, chosen.size_id, chosen.cover_id)
    else fail calls.invalid("That cover is no longer offered. Choose another.")
  order = CopyOrder { binding, quantity: chosen.quantity }
  price = order.price(album.pages)
  check_as_shown(binding, shown, price)
  if price > chosen.limit {
    fail calls.invalid(
      "At {album.pages} pages this costs {dollars(price)}, which is over that limit."
    )
  }

  order
}

// Raises the limit of a copy that's over it to the price that its buyer was shown, and no further.
export mutation accept_price(user: User, edit db: State, id: Text, price: Seen<Money>) {
  spec was = (old db).limit((id, user.id))
  claim if was is some(limit) { db.limit((id, user.id)) is some(now) and now >= limit }
  claim if succeeds {
    was is some(limit) and db.limit((id, user.id)) == max(limit, price.value)
  }

  // An answer that's taken ends the hold.
  claim if succeeds { access.standing_in(db, (id, user.id)) == :cleared }

  _ = access.relatives_place(db, user, id)
  access.check_open(db, id)
  own = access.own_copy(db, user, id) else fail calls.invalid("That copy has been canceled.")
  album = db.design(id).album else fail calls.invalid("The couple has withdrawn their album.")
  if not own.order.fits(album) {
    shape = album.binding.size.item.shape()
    fail calls.invalid("The album is now {shape.name}. To keep your copy, choose another size.")
  }

  current = own.order.price(album.pages)
  price.check_unchanged(current, message: "The price has changed again. Have another look.")
  db.set_limit((id, user.id), max(own.limit, current))
}

export mutation cancel(user: User, edit db: State, id: Text, seen: Seen<CopyChoice>) {
  // It cancels only the copy that was on its buyer's screen.
  claim if succeeds and old choice_in(db, (id, user.id)) is some(choice) {
    choice == seen.value and not db.copies.has((id, user.id))
  }

  claim if fails { identical(db, old db) }

  _ = access.relatives_place(db, user, id)
  access.check_open(db, id)
  own = access.own_copy(db, user, id) else return
  seen.check_unchanged(CopyChoice(own))
  db.remove_copy((id, user.id))
}

// What a buyer has agreed to, as it's saved.
spec fn choice_in(db: State, key: GuestKey) -> CopyChoice? {
  order = try db.copies.row(key)
  CopyChoice {
    size_id: order.binding.size.id,
    cover_id: order.binding.cover.id,
    quantity: order.quantity,
    limit: try db.limit(key),
  }
}
