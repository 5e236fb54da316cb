// How a photographer keeps the price list. Each order has its own record of its size and cover, so
// nothing here changes one that has been placed.
import calls { Edit, Seen }
import server/backend { Staff, Tx }
import ../share/products { AlbumSize, Cover, Listed }
import ./state { State }

// allow(mass-assignment): a photographer sets every field of a size.
export mutation add_size(_: Staff, edit db: State, edit tx: Tx, size: AlbumSize) {
  db.sizes.insert(tx.new_id(), size)
}

// allow(mass-assignment): a photographer sets every field of a size.
export mutation change_size(
  _: Staff,
  edit db: State,
  id: Text,
  size: Edit<AlbumSize>,
) -> AlbumSize {
  saved = db.sizes.get(id) else fail calls.not_found("That size has been removed.")
  changed = size.over(saved)
  db.sizes.put(id, changed)
  changed
}

// allow(mass-assignment): what they saw is only compared.
export mutation remove_size(_: Staff, edit db: State, seen: Seen<Listed<AlbumSize>>) {
  id = seen.value.id
  item = db.sizes.get(id) else return
  seen.check_unchanged(Listed { id, item })
  db.sizes.remove(id)
}

// allow(mass-assignment): a photographer sets every field of a cover.
export mutation add_cover(_: Staff, edit db: State, edit tx: Tx, cover: Cover) {
  db.covers.insert(tx.new_id(), cover)
}

// allow(mass-assignment): a photographer sets every field of a cover.
export mutation change_cover(_: Staff, edit db: State, id: Text, cover: Edit<Cover>) -> Cover {
  saved = db.covers.get(id) else fail calls.not_found("That cover has been removed.")
  changed = cover.over(saved)
  db.covers.put(id, changed)
  changed
}

// allow(mass-assignment): what they saw is only compared.
export mutation remove_cover(_: Staff, edit db: State, seen: Seen<Listed<Cover>>) {
  id = seen.value.id
  item = db.covers.get(id) else return
  seen.check_unchanged(Listed { id, item })
  db.covers.remove(id)
}

// Gives a new studio something to start from.
export mutation add_typical(_: Staff, edit db: State, edit tx: Tx) {
  if db.sizes.size() > 0 or db.covers.size() > 0 {
    fail calls.invalid("The price list isn't empty any more, so nothing was added.")
  }

  for size in typical_sizes { db.sizes.insert(tx.new_id(), size) }
  for cover in typical_covers { db.covers.insert(tx.new_id(), cover) }
}

const typical_sizes: List<AlbumSize> = [
  AlbumSize { name: "Heirloom", width: 12, height: 12, page_price: 22, copy_page_price: 11 },
  AlbumSize { name: "Classic", width: 10, height: 10, page_price: 18, copy_page_price: 8 },
  AlbumSize { name: "Keepsake", width: 6, height: 6, page_price: 12, copy_page_price: 4.50 },
  AlbumSize { name: "Gallery", width: 14, height: 10, page_price: 21, copy_page_price: 10 },
  AlbumSize { name: "Postcard", width: 7, height: 5, page_price: 11, copy_page_price: 4 },
]

const typical_covers: List<Cover> = [
  Cover { name: "Oat linen", color: :oat, price: 40 },
  Cover { name: "Sage linen", color: :sage, price: 45 },
  Cover { name: "Blush silk", color: :blush, price: 70 },
  Cover { name: "Navy velvet", color: :navy, price: 90 },
  Cover { name: "Cognac leather", color: :cognac, price: 140 },
]
