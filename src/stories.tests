// Plays generated stories against the server, and against the plain model in model.tests.
import calls { Edit, Seen }
import server/scenarios
import server/scenarios { Checkpoint, TestClient, checkpoint, set_peer, wait }
import ../share/bills { Amount, Delivery }
import ../share/orders { Binding, Pages, Quantity }
import ../share/products { AlbumSize, Cover, Money, Price, PriceList }
import ./albums { AlbumChoice }
import ./billing
import ./copies { CopyChoice }
import ./guest_list
import ./handover
import ./helpers {
  Party, binding_named, cover_named, edit_cover, edit_size, history_of, mail_count, open_bill,
  own_bill_of, pay, play_wedding, refund, remove_cover, remove_size, size_named, totals,
  withdraw_album,
}
import ./invitations
import ./model {
  Books, Buyer, Choice, Cloth, Destination, Format, Halves, Leaves, Model, ModelAlbum, ModelBill,
  ModelCopy, ModelOrder, Payer, Step, Sum,
}
import ./own_bill
import ./prices
import ./printing
import ./state { couples_bill }

const names: List<Text> = ["cy", "di"]

// What a relative's phone showed when it was last brought up to date.
data Phone { placed: ModelCopy? = none, cents: Int? = none }

type Story {
  party: Party,
  buyers: List<TestClient>,
  first_list: PriceList,
  bill_ids: List<Text>,
  began: Checkpoint,
  phones: List<Phone> = [Phone {}, Phone {}],
  // Each bill as the photographer last brought it up to date.
  open_bills: List<ModelBill> = [ModelBill {}, ModelBill {}, ModelBill {}],
  model: Model = Model {},
}

// The album has 40 pages, and each relative has a copy. Cy's limit leaves no room for more.
const opening: List<Step> = [
  :set_album(:classic, :oat),
  :order(0, :keepsake, :navy, 1, 20),
  :order(1, :classic, :oat, 2, 21),
  :accept(0, true),
  :accept(1, true),
]

test "the server allows, charges, emails and prints just what a plain model does" (
  steps: [Step; 24],
) with scenarios {
  set_time_limit(5m)
  play_story(steps)
}

// It's rare in those stories for one hold to follow another. In these, any change may begin or end
// one.
data Round { change: Change, pause: Pause }

type Change = pages(Leaves) | shape(is_square: Bool) | withdraw | accept_and_add(Leaves)
type Pause = brief | rest | outage

test "each new price or shape is told once, however holds and outages follow each other" (
  rounds: [Round; 10],
) with scenarios {
  set_time_limit(5m)
  var steps = List<Step>()
  for Round { change, pause } in rounds {
    match change {
      :pages(leaves) => steps.push(:set_pages(leaves))
      :shape(is_square) => steps.push(:set_album(if is_square { :classic } else { :gallery }, :oat))
      :withdraw => steps.push(:withdraw)
      :accept_and_add(leaves) => steps += [:accept(0, true), :accept(1, true), :set_pages(leaves)]
    }

    if pause is not :brief {
      steps.push(if pause is :rest { :rest } else { :outage })
    }
  }

  play_story(steps)
}

// In these, the photographer tries to send at every chance, and Cy's copy is always on hold.
data Attempt { change: Setback, is_relay_up: Bool }

type Setback = nothing | cover | pages(is_longer: Bool) | shape

test "nobody is left out until they've been asked, or a day has passed" (attempts: [Attempt; 4])
    with scenarios {
  set_time_limit(5m)
  var steps: List<Step> = [:set_pages(21), :long_outage]
  for Attempt { change, is_relay_up } in attempts {
    match change {
      :nothing => {}
      :cover => steps.push(:set_album(:classic, :navy))
      :pages(is_longer) => steps.push(:set_pages(if is_longer { 22 } else { 21 }))
      :shape => steps.push(:set_album(:gallery, :oat))
    }

    steps += [:review, :send, if is_relay_up { :rest } else { :long_outage }]
  }

  play_story(steps)
}

// It's also rare in the first stories for someone to choose a size or a cover just after its price
// has changed. Here they always do. With no buyer, it's the couple who chooses.
data Sale { is_small: Bool, cloth: Cloth, size_halves: Halves, cover_halves: Halves, buyer: Buyer? }

test "each price cut reaches just the copies that it should" (sales: [Sale; 6]) with scenarios {
  set_time_limit(5m)
  var steps = List<Step>()
  for Sale { is_small, cloth, size_halves, cover_halves, buyer } in sales {
    format = if is_small { Format.keepsake } else { Format.classic }
    steps += [:price_size(format, size_halves), :price_cover(cloth, cover_halves)]
    steps.push(match buyer {
      some(relative) => :order(relative, format, cloth, 1, 21)
      none => :set_album(format, cloth)
    })
  }

  play_story(steps)
}

// In the first stories, few bills are paid up after printing. In these, most visits come after
// it, and each ends by trying a handover.
data Visit { payer: Payer, deed: Deed, is_mailed: Bool, is_fresh: Bool }

type Deed =
  | pay(Sum)
  | refund(Sum)
  | deliver_to(Destination)
  | pay_and_deliver_to(Destination)
  | leave

test "bills add up, and books go just when they may" (
  before: [Visit; 4],
  leaves: Leaves,
  after: [Visit; 8],
) with scenarios {
  set_time_limit(5m)
  printing_steps: List<Step> = [:set_pages(leaves), :rest, :review, :send]
  play_story(before.flat_map(steps_of) + printing_steps + after.flat_map(steps_of))
}

fn steps_of(visit: Visit) -> List<Step> {
  Visit { payer, deed, is_mailed, is_fresh } = visit
  steps: List<Step> = match deed {
    :pay(sum) => [:record(payer, false, sum, is_fresh)]
    :refund(sum) => [:record(payer, true, sum, is_fresh)]
    :deliver_to(place) => [:choose_delivery(payer, place)]
    :pay_and_deliver_to(place) => [
      :record(payer, false, :exact, true),
      :choose_delivery(payer, place),
    ]
    :leave => if Buyer.of(payer) is some(buyer) {
      [:cancel(buyer, true), :remove(buyer, false)]
    } else {
      []
    }
  }

  steps + [:hand_over(payer, is_mailed, is_fresh)]
}

fn play_story(steps: [Step]) {
  play_wedding(party => {
    buyers = names.map(name => party.relative(name))
    first_list = party.pat.send(Server.prices.list())
    relatives_bills = party.pat.send(Server.billing.list(party.id))[1..].map(row => copy row.id)
    bill_ids = relatives_bills + [couples_bill]
    var story = Story { party, buyers, first_list, bill_ids, began: checkpoint() }
    ending: List<Step> = [:rest, :review, :send, :rest]
    for step in opening + steps.map(step => copy step) + ending {
      story.perform(step)
      story.compare_screens()
      story.compare_bills()
      story.compare_histories()
      wait(1ms)  // The model has no ties.
    }
  })
}

// Takes the step in both, and expects the server to refuse it just when the model does.
fn Story.perform(edit self, step: Step) {
  Party { id, pat, ann, .. } = copy @party
  match step {
    :set_pages(leaves) => {
      choice = @model.album?.choice
      @set_album(choice?.format else :classic, choice?.cloth else :oat, leaves * 2)
    }
    :set_album(format, cloth) => @set_album(format, cloth, @model.album?.pages else 40)
    :withdraw => expect is_accepted(() => withdraw_album(ann, id)) == @model.set_album(none)
    :order(buyer, format, cloth, books, covered) => @order(buyer, format, cloth, books, covered)
    :reorder(buyer, books, covered) => {
      choice = @model.relatives[buyer].placed?.order.choice
      @order(buyer, choice?.format else :keepsake, choice?.cloth else :oat, books, covered)
    }
    :accept(buyer, is_fresh) => {
      cents = @phone(buyer, is_fresh).cents else return
      accepting = Server.copies.accept_price(id, Seen.of(Money.units(cents)))
      expect is_accepted(() => @buyers[buyer].send(accepting)) == @model.accept(buyer, cents)
    }
    :cancel(buyer, is_fresh) => {
      placed = @phone(buyer, is_fresh).placed else return
      canceling = Server.copies.cancel(id, Seen.of(@choice_of(placed)))
      expect is_accepted(() => @buyers[buyer].send(canceling)) == @model.cancel(buyer, placed)
    }
    :remove(buyer, comes_back) => @remove(buyer, comes_back)
    :price_size(format, halves) => @price_size(format, halves)
    :price_cover(cloth, halves) => @price_cover(cloth, halves)
    :rest | :outage | :long_outage => {
      set_peer("smtp", if step is :rest { :ok } else { :down }, optional: true)
      @model.is_relay_up = step is :rest
      minutes = if step is :long_outage { 13 * 60 } else { 11 }
      wait(1m * minutes, jumps: 11)
      @model.minutes_waited += minutes
      @model.send_mail()
      expect names.map(name => mail_count(@began, name))
        == [0, 1].map(buyer => @model.relatives[buyer].mails + @model.bills[buyer].mails)
      expect mail_count(@began, "ann") == @model.bills[2].mails
    }
    :review | :send => {
      seen = Seen.of((pat.send(Server.printing.sheet(id)) else return).batch)
      if step is :review {
        expect is_accepted(() => pat.send(Server.printing.review(id, seen))) == @model.review()
      } else {
        expect is_accepted(() => pat.send(Server.printing.send(id, seen))) == @model.send()
        wait(1s)  // for its emails, which don't wait for a rest
      }
    }
    :record(payer, is_refund, sum, is_fresh) => @record(payer, is_refund, sum, is_fresh)
    :choose_delivery(payer, destination) => {
      change = Edit.of(delivery_to(@model.bills[payer].destination), delivery_to(destination))
      expect is_accepted(
        () => _ = @customer(payer).send(Server.own_bill.choose_delivery(id, change))
      ) == @model.choose_delivery(payer, destination)
    }
    :hand_over(payer, is_mailed, is_fresh) => {
      seen = @open_bill(payer, is_fresh).destination
      handing = if is_mailed {
        Server.handover.mark_mailed(id, @bill_ids[payer], Seen.of(delivery_to(seen)), "")
      } else {
        Server.handover.mark_collected(id, @bill_ids[payer])
      }

      expect is_accepted(() => pat.send(handing)) == @model.hand_over(payer, is_mailed, seen)
      wait(1s)
    }
  }
}

// A refusal has to be the mutation's own, and not the 500 of a broken rule or a panic.
fn is_accepted(attempt: fn() fails calls.CallError) -> Bool {
  attempt() catch e {
    expect e.kind is :invalid | :not_found or e.code == "changed_elsewhere"
    return false
  }

  true
}

fn Story.set_album(edit self, format: Format, cloth: Cloth, pages: Int) {
  choice = @model.choose(format, cloth, @model.album?.choice)
  album = ModelAlbum { choice: choice else at_first(format, cloth), pages }
  chosen = AlbumChoice {
    size_id: @size_id(format),
    cover_id: @cover_id(cloth),
    pages: Pages.of(pages) else never,
    title: "Our day",
  }

  was = @party.ann.send(Server.albums.show(@party.id)).choice
  saving = Server.albums.save(@party.id, @binding_of(album.choice), Edit.of(was, some(chosen)))
  expect is_accepted(() => _ = @party.ann.send(saving))
    == (choice is not none and @model.set_album(album))
}

fn Story.order(
  edit self,
  buyer: Buyer,
  format: Format,
  cloth: Cloth,
  books: Books,
  covered: Leaves,
) {
  own = copy @model.relatives[buyer].placed
  choice = @model.choose(format, cloth, own?.order.choice)
  order = ModelOrder { choice: choice else at_first(format, cloth), books }
  placed = ModelCopy { order, limit: order.cents(covered * 2) }
  change = Edit.of(own.map(it => @choice_of(it)), some(@choice_of(placed)))
  expect is_accepted(
    () => _ = @buyers[buyer].send(Server.copies.save(@party.id, @binding_of(order.choice), change))
  ) == (choice is not none and @model.order(buyer, placed))
}

// What someone would send whose screen still had a size or a cover that has been dropped.
fn at_first(format: Format, cloth: Cloth) -> Choice {
  Choice { format, format_halves: 2, cloth, cloth_halves: 2 }
}

fn Story.phone(edit self, buyer: Buyer, is_fresh: Bool) -> Phone {
  if is_fresh {
    placed = @model.relatives[buyer].placed
    @phones[buyer] = Phone { placed, cents: @cents_today(placed) }
  }

  @phones[buyer]
}

fn Story.cents_today(self, placed: ModelCopy?) -> Int? {
  (try placed).order.cents((try @model.album).pages)
}

fn Story.remove(edit self, buyer: Buyer, comes_back: Bool) {
  Party { id, pat, family_code, .. } = copy @party
  people = pat.send(Server.guest_list.show(id)).people
  if people.first_where(guest => guest.name == names[buyer]) is some(guest) {
    expect is_accepted(() => pat.send(Server.guest_list.remove(id, Seen.of(guest))))
      == @model.remove(buyer)
  }

  if comes_back {
    _ = @buyers[buyer].send(Server.invitations.accept(family_code))
    @model.relatives[buyer].is_guest = true
  }
}

fn Story.customer(self, payer: Payer) -> TestClient {
  if payer == 2 { @party.ann } else { @buyers[payer] }
}

fn Story.open_bill(edit self, payer: Payer, is_fresh: Bool) -> ModelBill {
  if is_fresh { @open_bills[payer] = @model.bills[payer] }
  @open_bills[payer]
}

fn delivery_to(destination: Destination?) -> Delivery? {
  match try destination {
    :studio => Delivery.collect
    :home => Delivery.mail("12 Elm St")
    :office => Delivery.mail("1 Main St")
  }
}

fn Story.record(edit self, payer: Payer, is_refund: Bool, sum: Sum, is_fresh: Bool) {
  exact = if is_refund { @model.bills[payer].paid } else { @model.due(payer) }
  cents = match sum {
    :deposit => 30_000
    :exact => exact
    :cent_short => exact - 1
    :cent_over => exact + 1
  }

  amount = Amount.of(Money.units(cents)) else return
  seen = @open_bill(payer, is_fresh).entries
  kind = if is_refund { bills.EntryKind.refund } else { bills.EntryKind.payment }
  recording = Server.billing.record(@party.id, @bill_ids[payer], Seen.of(seen), kind, amount, "")
  expect is_accepted(() => @party.pat.send(recording))
    == @model.record(payer, if is_refund { -cents } else { cents }, seen)
}

fn Story.compare_bills(self) {
  rows = @party.pat.send(Server.billing.list(@party.id))
  payers: List<Payer> = [0, 1, 2]
  for payer in payers {
    (bill, found) = (@model.bills[payer], rows.first_where(row => row.id == @bill_ids[payer]))
    expect (found is not none) == @model.has_bill(payer)
    row = found else continue
    expect row.paid.units == bill.paid
      and row.charge.map(it => Int(it.units)) == @model.charge(payer)
    expect row.balance.amount_due().units == @model.due(payer)
    expect row.balance.amount_to_refund().units == @model.to_refund(payer)
    expect row.delivery == delivery_to(bill.destination)
    expect (row.handover is not none) == bill.is_handed_over
    if not @model.is_guest(payer) { continue }
    own = own_bill_of(@customer(payer), @party.id)
    expect own.balance == row.balance and own.entries.size == bill.entries
  }

  (due, to_refund, awaiting) = totals(@party)
  expect due.units == payers.sum(payer => @model.due(payer))
  expect to_refund.units == payers.sum(payer => @model.to_refund(payer))
  expect awaiting == payers.count(
    payer => @model.charge(payer) is not none and not @model.bills[payer].is_handed_over
  )
}

fn Story.compare_histories(self) {
  readers: List<Payer?> = [none, 0, 1, 2]
  for reader in readers {
    if reader is some(payer) and not @model.is_guest(payer) { continue }
    lines = history_of(reader.map(it => @customer(it)) else @party.pat, @party.id)
    openings = @model.history(reader)
    expect lines.size == openings.size
    for i, line in lines { expect line.first_bytes(openings[i].size) == openings[i] }
  }
}

fn Story.price_size(edit self, format: Format, halves: Halves) {
  list = @party.pat.send(Server.prices.list())
  if not list.sizes.any(it => it.item.name == format.title) { return }
  @model.formats[Int(format)] = halves
  if halves == 0 { return remove_size(@party.pat, format.title) }
  edit_size(@party.pat, format.title, it => repriced(it, format, halves))
}

fn Story.price_cover(edit self, cloth: Cloth, halves: Halves) {
  list = @party.pat.send(Server.prices.list())
  if not list.covers.any(it => it.item.name == cloth.title) { return }
  @model.cloths[Int(cloth)] = halves
  if halves == 0 { return remove_cover(@party.pat, cloth.title) }
  edit_cover(@party.pat, cloth.title, it => Cover { ..it, price: scaled(cloth.cents, halves) })
}

fn repriced(size: AlbumSize, format: Format, halves: Int) -> AlbumSize {
  AlbumSize {
    ..size,
    page_price: scaled(format.main_cents, halves),
    copy_page_price: scaled(format.copy_cents, halves),
  }
}

fn scaled(cents: Int, halves: Int) -> Price { Price.of(Money.units(cents * halves / 2)) else never }

fn Story.size_id(self, format: Format) -> Text { size_named(@first_list, format.title).id }

fn Story.cover_id(self, cloth: Cloth) -> Text { cover_named(@first_list, cloth.title).id }

// The size and the cover as a screen would show them, if the model is right about their prices.
fn Story.binding_of(self, choice: Choice) -> Binding {
  Choice { format, format_halves, cloth, cloth_halves } = choice
  var binding = binding_named(@first_list, format.title, cloth.title)
  binding.size.item = repriced(binding.size.item, format, format_halves)
  binding.cover.item.price = scaled(cloth.cents, cloth_halves)
  binding
}

fn Story.choice_of(self, placed: ModelCopy) -> CopyChoice {
  CopyChoice {
    size_id: @size_id(placed.order.choice.format),
    cover_id: @cover_id(placed.order.choice.cloth),
    quantity: Quantity.of(placed.order.books) else never,
    limit: Money.units(placed.limit),
  }
}

fn Story.compare_screens(self) {
  (id, album) = (@party.id, @model.album)
  for buyer, relative in @model.relatives {
    if not relative.is_guest { continue }
    shown = @buyers[buyer].send(Server.copies.show(id)).placed
    expect shown?.choice == relative.placed.map(it => @choice_of(it))
    expect shown.map(it => Text(it.standing.name))
      == relative.placed.map(it => Text(@model.standing(it)))
    expect shown.map(it => it.order.price(40).units)
      == relative.placed.map(it => it.order.cents(40))
  }

  found = @party.pat.send(Server.printing.sheet(id))
  expect (found is none) == (album is none)
  (sheet, main) = (found else return, album else return)

  // This is the sheet that goes to the lab.
  var lines: List<(Text, Int, Int)> = [("Main album", 1, main.cents())]
  for buyer, entry in @model.cleared() {
    if entry is some(order) {
      lines.push((names[buyer], order.books, order.cents(main.pages)))
    }
  }

  expect sheet.lines.map(line => (copy line.buyer, line.quantity, Int(line.price.units))) == lines
  var choices: List<Choice> = [main.choice]
  choices += @model.cleared().filter_map(order => order?.choice)
  expect sheet.lines.map(line => (copy line.size, copy line.cover))
    == choices.map(it => ("{it.format.title}, {it.format.inches} in", Text(it.cloth.title)))
  expect sheet.batch.total().units == lines.sum(line => line.2)
  expect sheet.batch.book_count() == lines.sum(line => line.1)
  expect sheet.held.size == @model.relatives.count(it => it.placed is not none) + 1 - lines.size
  expect (sheet.sent_at is not none) == @model.is_sent
  for line in sheet.held {
    if @model.relatives[names.find(line.buyer) else never].was_asked {
      expect line.asking is some(:asked(_))
    } else {
      expect line.asking == (if @model.minutes_waited < 24 * 60 { :not_yet } else { :unreachable })
    }
  }
}
