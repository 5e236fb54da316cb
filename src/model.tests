// Plays generated stories against the server, and against a plain model that shares none of its
// code. The model counts in cents, and knows only the Keepsake and Postcard sizes, in oat linen.
import calls { Seen }
import server/scenarios
import server/scenarios { TestClient }
import ./albums { order_album, withdraw_album }
import ./copies { order_copy }
import ./invitations { Party, play_wedding }
import ./printing { sheet_of }
import ../share/products

type Buyer = Int where 0 <= it <= 1

// Page counts and limits go in small steps, so that a price often lands exactly on a limit.
type Leaves = Int where 20 <= it <= 23

type Step =
  | set_album(leaves: Leaves, is_square: Bool)
  | withdraw
  | order(buyer: Buyer, covered: Leaves)
  | review
  | send

data ModelAlbum { pages: Int, is_square: Bool }
data ModelCopy { is_square: Bool, limit: Int }

data Model {
  album: ModelAlbum? = none,
  copies: List<ModelCopy?> = [none, none],
  // The cleared prices at the last review. Any change to the album forgets them.
  reviewed: List<Int?>? = none,
  is_sent: Bool = false,
}

fn cents(is_square: Bool, pages: Int) -> Int {
  4_000 + pages * (if is_square { 450 } else { 400 })
}

fn Model.cleared(self) -> List<Int?> {
  @copies.map(entry => {
    (album, wanted) = (try @album, try entry)
    price = cents(wanted.is_square, album.pages)
    if wanted.is_square == album.is_square and price <= wanted.limit { some(price) } else { none }
  })
}

// Returns whether the step is allowed.
fn Model.apply(edit self, step: Step) -> Bool {
  if @is_sent { return false }
  was = copy @album
  match step {
    :set_album(leaves, is_square) => @album = ModelAlbum { pages: leaves * 2, is_square }
    :withdraw => @album = none
    :order(buyer, covered) => {
      album = was else return false
      if covered * 2 < album.pages { return false }
      @copies[buyer] = ModelCopy {
        is_square: album.is_square,
        limit: cents(album.is_square, covered * 2),
      }
    }
    :review => {
      if was is none { return false }
      @reviewed = @cleared()
    }
    :send => {
      if @reviewed != some(@cleared()) { return false }
      @is_sent = true
    }
  }

  if @album != was { @reviewed = none }
  true
}

fn perform(party: Party, buyers: [TestClient], model: Model, step: Step) {
  id = party.id
  match step {
    :set_album(leaves, is_square) =>
      order_album(party.ann, id, leaves * 2, size: if is_square { "Classic" } else { "Gallery" })
    :withdraw => withdraw_album(party.ann, id)
    :order(buyer, covered) => {
      is_square = model.album?.is_square else true
      limit = products.Money.units(cents(is_square, covered * 2))
      order_copy(buyers[buyer], id, limit, size: if is_square { "Keepsake" } else { "Postcard" })
    }
    :review | :send => {
      sheet =
        party.pat.send(Server.printing.sheet(id)) else fail calls.invalid("There's no button.")
      seen = Seen.of(sheet.batch)
      party.pat.send(
        if step is :send {
          Server.printing.send(id, seen)
        } else {
          Server.printing.review(id, seen)
        }
      )
    }
  }
}

test "the server allows and prints just what a plain model does" (steps: [Step; 14])
    with scenarios {
  set_time_limit(5m)
  play_wedding(party => {
    buyers = ["cy", "di"].map(name => party.relative(name))
    var model = Model {}
    for step in steps {
      is_refused = perform(party, buyers, model, step) fails _
      expect model.apply(step) != is_refused
      if model.album is none { continue }

      sheet = sheet_of(party)
      expect sheet.batch.copies.map(line => line.price.units)
        == model.cleared().filter_map(it => it)
      expect (sheet.sent_at is not none) == model.is_sent
    }
  })
}
