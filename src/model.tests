// A plain model of one wedding, written from NOTES.md. It shares no code with the server, and
// counts in cents. stories.tests plays the same steps against both.

// These are four of the typical sizes and two of the covers, at their first prices.
pub table Format | title: Str | inches: Str | is_square: Bool | main_cents: Int | copy_cents: Int {
  keepsake       | "Keepsake" | "6 × 6"     | true            | 1_200           | 450
  classic        | "Classic"  | "10 × 10"   | true            | 1_800           | 800
  postcard       | "Postcard" | "7 × 5"     | false           | 1_100           | 400
  gallery        | "Gallery"  | "14 × 10"   | false           | 2_100           | 1_000
}

pub table Cloth | title: Str    | cents: Int {
  oat           | "Oat linen"   | 4_000
  navy          | "Navy velvet" | 9_000
}

pub type Buyer = Int where 0 <= it <= 1
pub type Books = Int where 1 <= it <= 3

// Page counts and limits go in small steps, so that a price often lands exactly on a limit.
pub type Leaves = Int where 20 <= it <= 23

// A price is set to this many halves of what it was at first. With 0, it's dropped from the list.
pub type Halves = Int where 0 <= it <= 3

// The two relatives' bills, and then the couple's.
pub type Payer = Int where 0 <= it <= 2

// A payment's exact amount is what's due, and a refund's is what's paid.
pub type Sum = deposit | exact | cent_short | cent_over

pub type Destination = studio | home | office

pub type Step =
  | set_pages(leaves: Leaves)
  | set_album(format: Format, cloth: Cloth)
  | withdraw
  | order(buyer: Buyer, format: Format, cloth: Cloth, books: Books, covered: Leaves)
  | reorder(buyer: Buyer, books: Books, covered: Leaves)  // in the size and cover that they have
  // These are pressed on a phone, whose screen is only brought up to date if `is_fresh`.
  | accept(buyer: Buyer, is_fresh: Bool)
  | cancel(buyer: Buyer, is_fresh: Bool)
  | remove(buyer: Buyer, comes_back: Bool)
  | price_size(format: Format, halves: Halves)
  | price_cover(cloth: Cloth, halves: Halves)
  | rest         // for long enough that any emails are sent
  | outage       // for as long, with the mail relay down until the next rest
  | long_outage  // for 13 hours, so it takes two to make a day
  | review
  | send
  | record(payer: Payer, is_refund: Bool, sum: Sum, is_fresh: Bool)
  | choose_delivery(payer: Payer, destination: Destination)
  | hand_over(payer: Payer, is_mailed: Bool, is_fresh: Bool)

// A size and a cover, with the level that each one's prices had when it was chosen.
pub data Choice { format: Format, format_halves: Int, cloth: Cloth, cloth_halves: Int }

pub data ModelAlbum { choice: Choice, pages: Int }
pub data ModelOrder { choice: Choice, books: Int }
pub data ModelCopy { order: ModelOrder, limit: Int }

pub fn ModelAlbum.cents(self) -> Int {
  Choice { format, format_halves, cloth, cloth_halves } = @choice
  (cloth.cents * cloth_halves + format.main_cents * format_halves * @pages) / 2
}

pub fn ModelOrder.cents(self, pages: Int) -> Int {
  Choice { format, format_halves, cloth, cloth_halves } = @choice
  (cloth.cents * cloth_halves + format.copy_cents * format_halves * pages) / 2 * @books
}

pub data Relative {
  is_guest: Bool = true,
  placed: ModelCopy? = none,
  was_asked: Bool = false,
  mails: Int = 0,
}

pub data ModelBill {
  paid: Int = 0,
  entries: Int = 0,
  destination: Destination? = none,
  is_handed_over: Bool = false,
  // These count the emails about mailing, and the couple's about printing.
  unsent_mails: Int = 0,
  mails: Int = 0,
}

// A line of the history, as far as its first few words. Only a bill's lines have a payer.
pub data ModelLine { opening: Text, payer: Payer? = none }

pub data Model {
  formats: List<Int> = [2, 2, 2, 2],
  cloths: List<Int> = [2, 2],
  album: ModelAlbum? = none,
  relatives: List<Relative> = [Relative {}, Relative {}],
  bills: List<ModelBill> = [ModelBill {}, ModelBill {}, ModelBill {}],
  // The cleared orders at the last review. Any change to the album forgets them.
  reviewed: List<ModelOrder?>? = none,
  minutes_waited: Int = 0,  // since the page count or shape changed
  is_mail_due: Bool = false,
  is_relay_up: Bool = true,
  is_sent: Bool = false,
  lines: List<ModelLine> = [],  // all of them, in the order that they happened
}

// "cleared", or why it isn't.
pub fn Model.standing(self, placed: ModelCopy) -> Str {
  album = @album else return "no_album"
  if placed.order.choice.format.is_square != album.choice.format.is_square { return "wrong_shape" }
  if placed.order.cents(album.pages) > placed.limit { "over_limit" } else { "cleared" }
}

pub fn Model.cleared(self) -> List<ModelOrder?> {
  @relatives.map(relative => {
    placed = try relative.placed
    if @standing(placed) == "cleared" { some(placed.order) } else { none }
  })
}

// Whoever keeps a size or a cover from `own` keeps its price. Otherwise it's the lower of the
// list's and, if they have it, the couple's. This returns none if it isn't to be had.
pub fn Model.choose(self, format: Format, cloth: Cloth, own: Choice?) -> Choice? {
  couples = @album?.choice
  var sizes: List<Int> = [@formats[Int(format)]], covers: List<Int> = [@cloths[Int(cloth)]]
  if couples is some(it) and it.format == format { sizes.push(it.format_halves) }
  if couples is some(it) and it.cloth == cloth { covers.push(it.cloth_halves) }
  if own is some(it) and it.format == format { sizes = [it.format_halves] }
  if own is some(it) and it.cloth == cloth { covers = [it.cloth_halves] }
  Choice {
    format,
    format_halves: try sizes.filter(halves => halves > 0).min(),
    cloth,
    cloth_halves: try covers.filter(halves => halves > 0).min(),
  }
}

// None unless their books have been printed.
pub fn Model.charge(self, payer: Payer) -> Int? {
  if not @is_sent { return none }
  album = try @album
  if payer == 2 { album.cents() } else { (try @cleared()[payer]).cents(album.pages) }
}

pub fn Model.due(self, payer: Payer) -> Int { max(0, (@charge(payer) else 0) - @bills[payer].paid) }

pub fn Model.to_refund(self, payer: Payer) -> Int {
  has_order = if payer == 2 { @album is not none } else { @relatives[payer].placed is not none }
  if has_order and not @is_sent { return 0 }
  max(0, @bills[payer].paid - (@charge(payer) else 0))
}

pub fn Model.is_guest(self, payer: Payer) -> Bool { payer == 2 or @relatives[payer].is_guest }

pub fn Model.has_bill(self, payer: Payer) -> Bool {
  @is_guest(payer) or @bills[payer].entries > 0 or @bills[payer].destination is not none
}

// With no reader, it's the photographer's.
pub fn Model.history(self, reader: Payer?) -> List<Text> {
  seen =
    @lines.reversed().filter(line => reader is none or line.payer is none or line.payer == reader)
  seen[..min(seen.size, 10)].map(line => copy line.opening)
}

fn opening_for(was: ModelAlbum?, now: ModelAlbum?) -> Text {
  pages = now?.pages else return "Withdrew the album."
  earlier = was?.pages else return "Ordered {pages} pages: "
  if pages > earlier { return "Added {pages - earlier} pages, making {pages}." }
  if pages < earlier {
    "Took out {earlier - pages} pages, leaving {pages}."
  } else {
    "Changed the "
  }
}

// Each of the following returns whether it's allowed, and changes nothing if it isn't.

pub fn Model.set_album(edit self, album: ModelAlbum?) -> Bool {
  if @is_sent { return false }
  if album == @album { return true }
  if album?.pages != @album?.pages
      or album?.choice.format.is_square != @album?.choice.format.is_square {
    for edit relative in @relatives { relative.was_asked = false }
    @minutes_waited = 0
  }

  @lines.push(ModelLine { opening: opening_for(@album, album) })
  @album = album
  @reviewed = none
  @is_mail_due = true
  couples = album?.choice else return true
  for edit relative in @relatives {
    if edit relative.placed is some(placed) {
      edit own = placed.order.choice
      if own.format == couples.format {
        own.format_halves = min(own.format_halves, couples.format_halves)
      }

      if own.cloth == couples.cloth {
        own.cloth_halves = min(own.cloth_halves, couples.cloth_halves)
      }
    }
  }

  true
}

pub fn Model.order(edit self, buyer: Buyer, placed: ModelCopy) -> Bool {
  if @is_sent or not @relatives[buyer].is_guest or @standing(placed) != "cleared" { return false }
  @relatives[buyer].placed = placed
  @relatives[buyer].was_asked = false
  true
}

pub fn Model.accept(edit self, buyer: Buyer, seen_cents: Int) -> Bool {
  album = @album else return false
  placed = @relatives[buyer].placed else return false
  if @is_sent or placed.order.cents(album.pages) != seen_cents { return false }
  if @standing(placed) == "wrong_shape" { return false }
  @relatives[buyer].placed = ModelCopy { ..placed, limit: max(placed.limit, seen_cents) }
  @relatives[buyer].was_asked = false
  true
}

pub fn Model.cancel(edit self, buyer: Buyer, seen: ModelCopy) -> Bool {
  if @is_sent or not @relatives[buyer].is_guest { return false }
  if @relatives[buyer].placed is some(placed) and terms(placed) != terms(seen) { return false }
  @relatives[buyer].placed = none
  true
}

fn terms(placed: ModelCopy) -> (Format, Cloth, Int, Int) {
  (placed.order.choice.format, placed.order.choice.cloth, placed.order.books, placed.limit)
}

pub fn Model.remove(edit self, buyer: Buyer) -> Bool {
  if @is_sent and @relatives[buyer].placed is not none { return false }
  if @bills[buyer].paid > 0 { return false }
  @relatives[buyer].placed = none
  @relatives[buyer].is_guest = false
  true
}

pub fn Model.review(edit self) -> Bool {
  if @is_sent or @album is none { return false }
  @reviewed = @cleared()
  true
}

pub fn Model.send(edit self) -> Bool {
  if @is_sent or @reviewed != some(@cleared()) { return false }
  leaves_out_unasked = @relatives.any(relative => {
    relative.placed is some(placed) and @standing(placed) != "cleared" and not relative.was_asked
  })

  if leaves_out_unasked and @minutes_waited < 24 * 60 { return false }
  @is_sent = true
  @lines.push(ModelLine { opening: "Sent to print." })
  @bills[2].unsent_mails += 1
  @is_mail_due = true
  @send_mail()
  true
}

// A refund's `cents` are below zero.
pub fn Model.record(edit self, payer: Payer, cents: Int, seen_entries: Int) -> Bool {
  if not @has_bill(payer) { return false }
  edit bill = @bills[payer]
  if seen_entries != bill.entries or bill.paid + cents < 0 { return false }
  bill.paid += cents
  bill.entries += 1
  kind = if cents < 0 { "Refund" } else { "Payment" }
  amount = "{(cents.abs() / 100).with_commas()}.{(cents.abs() % 100).zero_pad(2)}"
  whose = ["cy's", "di's", "the couple's"][payer]
  @lines.push(ModelLine { opening: "{kind} of ${amount} on {whose} bill.", payer })
  true
}

pub fn Model.choose_delivery(edit self, payer: Payer, destination: Destination) -> Bool {
  if not @is_guest(payer) or @bills[payer].is_handed_over { return false }
  @bills[payer].destination = destination
  true
}

pub fn Model.hand_over(edit self, payer: Payer, is_mailed: Bool, seen: Destination?) -> Bool {
  if @charge(payer) is none or @due(payer) > 0 or @bills[payer].is_handed_over { return false }
  if is_mailed {
    if seen is not some(:home | :office) or seen != @bills[payer].destination { return false }
    @bills[payer].unsent_mails += 1
  }

  @bills[payer].is_handed_over = true
  whose = ["cy's", "di's", "The couple's"][payer]
  way = if is_mailed { "mailed" } else { "collected" }
  @lines.push(ModelLine { opening: "{whose} books were {way}.", payer })
  if @is_relay_up { @send_bill_mail() }
  true
}

fn Model.send_bill_mail(edit self) {
  for edit bill in @bills { bill.mails += replace(edit bill.unsent_mails, 0) }
}

// While the relay is down, the mail stays due.
pub fn Model.send_mail(edit self) {
  if @is_relay_up { @send_bill_mail() }
  if not @is_mail_due { return }
  @is_mail_due = not @is_relay_up
  for buyer in 0..@relatives.size {
    standing = Text(@standing(@relatives[buyer].placed else continue))
    is_held = standing == "over_limit" or standing == "wrong_shape"
    edit relative = @relatives[buyer]
    if @is_relay_up and (@is_sent or (is_held and not relative.was_asked)) { relative.mails += 1 }
    if not @is_sent {
      relative.was_asked = is_held and (@is_relay_up or relative.was_asked)
    }
  }
}
