// What an album and a copy cost, and when a copy may be printed. The page uses these to show prices
// as people choose, and the server uses them to decide.
import json { Json }
import ./money { dollars }
import ./products { AlbumSize, Cover, Listed, Money, PriceList, Shape }

pub const min_pages = 10
pub const max_pages = 200

// Each leaf has two sides.
pub type Pages = Int
  where min_pages <= it <= max_pages and it % 2 == 0, "Choose an even number from 10 to 200."

pub type Quantity = Int where 1 <= it <= 10, "Choose from 1 to 10 copies."
pub type Limit = Money where it >= 0, "Enter the most that you'd pay."

pub type CoverTitle = Text
  where not it.is_blank() and it.char_count() <= 60, "Enter a title of up to 60 characters."

// A size and a cover, at the prices that they had when they were chosen.
pub data Binding { size: Listed<AlbumSize>, cover: Listed<Cover> }

// The couple's main album.
pub data Album { binding: Binding, pages: Pages, title: CoverTitle }

// A relative's order. It has no pages or title of its own, since it follows the main album.
pub data CopyOrder { binding: Binding, quantity: Quantity }

pub Binding is Json
pub Album is Json
pub CopyOrder is Json

pub fn Binding.summary(self) -> Text {
  "{@size.item.name}, {@size.item.dimensions()}, {@cover.item.label()}"
}

// What someone is told whose size or cover has been edited since they picked it. The page depends
// on this: site/src/picks.stet lets a second press through once it finds these very words on the
// screen. So they have to be a refusal's whole message, and to name the size, the cover and the
// price.
pub fn Binding.change_notice(self, price: Money) -> Text {
  "The price list has changed. This is {@summary()}, and now costs {dollars(price)}."
}

// Returns none if either has gone from the list.
pub fn Binding.from(prices: PriceList, size_id: Str, cover_id: Str) -> Binding? {
  Binding {
    size: try prices.sizes.first_where(size => size.id == size_id),
    cover: try prices.covers.first_where(cover => cover.id == cover_id),
  }
}

// The price list as it is for someone who has already ordered `kept`.
pub fn honoring(prices: PriceList, kept: Binding?) -> PriceList {
  binding = kept else return prices
  PriceList {
    sizes: with_entry(prices.sizes, binding.size),
    covers: with_entry(prices.covers, binding.cover),
  }
}

// Puts `entry` in place of the one with its id, or else at the end.
pub fn with_entry<T: Copy + Owned>(
  take entries: List<Listed<T>>,
  entry: Listed<T>,
) -> List<Listed<T>> {
  match entries.find_where(other => other.id == entry.id) {
    some(at) => entries[at] = entry
    none => entries.push(entry)
  }

  entries
}

// The price list as it is for a relative. The couple's size and cover are always on it, each at the
// lower of today's price and the one that it had when they chose it.
pub fn for_copies(list: PriceList, couples: Binding) -> PriceList {
  var size = copy couples.size.item, cover = copy couples.cover.item
  for listed in list.sizes {
    invariant size.is_same_as(couples.size.item)
    invariant size.copy_page_price <= couples.size.item.copy_page_price

    size = size.lowered_to(listed.item)
  }

  for listed in list.covers {
    invariant cover.is_same_as(couples.cover.item) and cover.price <= couples.cover.item.price

    cover = cover.lowered_to(listed.item)
  }

  prices = honoring(list, couples)
  PriceList {
    sizes: prices.sizes.map(it => Listed { id: it.id, item: it.item.lowered_to(size) }),
    covers: prices.covers.map(it => Listed { id: it.id, item: it.item.lowered_to(cover) }),
  }
}

pub fn Binding.main_price(self, pages: Pages) -> Money {
  claim result.units == @cover.item.price.units + @size.item.page_price.units * pages

  @cover.item.price + @size.item.page_price * pages
}

pub fn Binding.copy_price(self, pages: Pages) -> Money {
  claim result.units == @cover.item.price.units + @size.item.copy_page_price.units * pages
  claim 0 <= result < @main_price(pages)

  @cover.item.price + @size.item.copy_page_price * pages
}

pub fn Album.price(self) -> Money { @binding.main_price(@pages) }

// All that can put a copy on hold, and so what an email about a hold tells its buyer.
pub fn Album.terms(self) -> (Pages, Shape) { (@pages, @binding.size.item.shape()) }

// What the buyer pays in all.
pub fn CopyOrder.price(self, pages: Pages) -> Money {
  claim result.units == @binding.copy_price(pages).units * @quantity

  @binding.copy_price(pages) * @quantity
}

// The same order, paying no more than the album's prices for a size or a cover that they share.
pub fn CopyOrder.lowered_to(self, album: Album) -> CopyOrder {
  // This is done without asking the buyer, so it's the same books, and never costs more.
  claim result.quantity == @quantity
    and result.binding.size.item.is_same_as(@binding.size.item)
    and result.binding.cover.item.is_same_as(@binding.cover.item)
  claim every pages: Pages { result.price(pages) <= @price(pages) }

  Binding { size, cover } = @binding
  binding = Binding {
    size: Listed { id: size.id, item: size.item.lowered_to(album.binding.size.item) },
    cover: Listed { id: cover.id, item: cover.item.lowered_to(album.binding.cover.item) },
  }

  CopyOrder { binding, quantity: @quantity }
}

pub fn CopyOrder.fits(self, album: Album) -> Bool {
  @binding.size.item.shape() == album.binding.size.item.shape()
}

// This is never saved, so it can't fall behind the album.
pub type Standing = cleared | over_limit | wrong_shape | no_album

// Whether the copy is on hold until its buyer agrees to something new.
pub fn Standing.needs_answer(self) -> Bool { self is :over_limit | :wrong_shape }

pub fn CopyOrder.standing(self, album: Album?, limit: Limit) -> Standing {
  claim (result is :cleared)
    == (album is some(main) and @fits(main) and @price(main.pages) <= limit)
  claim (result is :no_album) == (album is none)

  main = album else return :no_album
  if not @fits(main) { return :wrong_shape }
  if @price(main.pages) > limit { :over_limit } else { :cleared }
}

// The longest album that a limit covers, or none if it doesn't cover the shortest.
pub fn CopyOrder.most_pages(self, limit: Limit) -> Pages? {
  claim every pages: Pages {
    (@price(pages) <= limit) == (result is some(most) and pages <= most)
  }

  if @price(min_pages) > limit { return none }
  if @price(max_pages) <= limit { return max_pages }

  per_leaf = @binding.size.item.copy_page_price.units * 2 * @quantity
  leaves = (limit.units - @binding.cover.item.price.units * @quantity) / per_leaf
  leaves * 2
}

pub data PrintLine { buyer_id: Text, order: CopyOrder, price: Money }

// What goes to print together: one revision of the main album, and the copies that are cleared.
pub data Batch { revision: Int, album: Album, copies: List<PrintLine> }

pub PrintLine is Json
pub Batch is Json

pub fn Batch.total(self) -> Money { @album.price() + @copies.sum(line => line.price) }

// The number of books, counting the main album.
pub fn Batch.book_count(self) -> Int { 1 + @copies.sum(line => line.order.quantity) }

// Nobody is put on hold for nothing. The couple may change their cover, their title or their size,
// or take pages out, and a cleared copy stays cleared for as long as the shape is the same.
pub proof fn harmless_changes_hold_nobody(order: CopyOrder, limit: Limit, was: Album, now: Album) {
  require was.binding.size.item.shape() == now.binding.size.item.shape() and now.pages <= was.pages
  claim if order.standing(was, limit) is :cleared { order.standing(now, limit) is :cleared }
}

// Nobody loses their copy by offering more.
pub proof fn a_higher_limit_never_holds(order: CopyOrder, album: Album, low: Limit, high: Limit) {
  require low <= high
  claim if order.standing(album, low) is :cleared { order.standing(album, high) is :cleared }
}
