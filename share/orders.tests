// These are also the sample album and copy for the tests of the server's rules.

pub fn sample_binding(width: products.Inches = 10) -> Binding {
  size = AlbumSize { name: "Classic", width, height: 10, page_price: 18, copy_page_price: 8.25 }
  cover = Cover { name: "Linen", color: :oat, price: 40 }
  Binding { size: Listed { id: "classic", item: size }, cover: Listed { id: "linen", item: cover } }
}

pub fn sample_album(pages: Pages) -> Album {
  Album { binding: sample_binding(), pages, title: "Ann & Bo" }
}

// At 40 pages this costs 2 × (40 + 40 × 8.25), which is 740.
pub fn sample_order() -> CopyOrder { CopyOrder { binding: sample_binding(), quantity: 2 } }

test "an album costs its cover and its pages, and a copy's pages cost less" {
  expect sample_album(40).price() == 760
  expect sample_order().price(40) == 740
  expect sample_order().price(42) == 773
}

test "a copy is cleared at exactly its limit, and held a cent above it" {
  expect sample_order().standing(sample_album(40), 740) is :cleared
  expect sample_order().standing(sample_album(40), 739.99) is :over_limit
}

test "a copy is held if the album is another shape, and waits if there's none" {
  reshaped = Album { ..sample_album(40), binding: sample_binding(width: each(9, 11)) }
  expect sample_order().standing(reshaped, 9_000) is :wrong_shape
  expect sample_order().standing(none, 9_000) is :no_album
}

test "a limit covers whole leaves" {
  expect sample_order().most_pages(772.99) == some(40)
  expect sample_order().most_pages(773) == some(42)
  expect sample_order().most_pages(244.99) is none
  expect sample_order().most_pages(1_000_000) == some(200)
}

test "a copy takes the album's lower prices only for the same name and inches, or name and color" {
  var album = sample_album(40)
  album.binding.size.item = AlbumSize {
    ..album.binding.size.item,
    page_price: 7,
    copy_page_price: 3,
  }

  album.binding.cover.item.price = 10
  expect sample_order().lowered_to(album).binding == album.binding

  match each(0..3) {
    0 => album.binding.size.item.name = "Classic II"
    1 => album.binding.size.item.width = 11
    else => album.binding.size.item.height = 11
  }

  expect sample_order().lowered_to(album).price(40) == 680
  if each(true, false) {
    album.binding.cover.item.name = "Silk"
  } else {
    album.binding.cover.item.color = :sage
  }

  expect sample_order().lowered_to(album) == sample_order()
}

test "the couple's cover has one price for relatives, even if it has been listed again" {
  (today, paid) = each<(products.Price, products.Price)>((25, 25), (55, 40))
  relisted = Listed { id: "new", item: Cover { ..sample_binding().cover.item, price: today } }
  prices = for_copies(PriceList { sizes: [], covers: [relisted] }, sample_binding())
  expect prices.covers.map(cover => cover.item.price) == [paid, paid]
}
