// One wedding, as a relative sees it.
import calls
import locale
import widgets/dialog
import ../../share/bills { Balance }
import ../../share/money { dollars }
import ../../share/orders { Album }
import ../../share/products { Money }
import ../../src/copies { MyCopy, PlacedCopy }
import ../../src/history
import ../../src/own_bill
import ./bill_parts { BalanceLine }
import ./copy_form { CopyForm, CopyPreview }
import ./layout { Shell }
import ./own_bill_panel { OwnBillPanel }
import ./wedding_header { WeddingHeader }
import ./wedding_history { WeddingHistory }

view CopyScreen(id: Text) at "/weddings/{id}/copy" in Shell {
  live mine = await Server.copies.show(id)
  live bill = await Server.own_bill.show(id)
  live happened = await Server.history.recent(id)

  <WeddingHeader heading={@mine.heading}></WeddingHeader>
  if @mine.sent_at is some(sent_at) and @mine.album is some(album) {
    <Outcome album={album} placed={@mine.placed} sent_at={sent_at} balance={@bill.balance}/>
  } else {
    <OpenOrder mine={@mine}/>
  }
  <OwnBillPanel wedding_id={id} bill={@bill}/>
  <WeddingHistory lines={@happened}/>
}

view Outcome(album: Album, placed: PlacedCopy?, sent_at: Moment, balance: Balance) {
  live printed = if placed?.standing == :cleared { placed?.order } else { none }

  <div class="alert banner" class.success={@printed is not none}>
    <p>
      if @printed is some(order) {
        <strong>"Your copy has gone to print, at {dollars(order.price(album.pages))}."</strong>
      } else if placed is not none {
        <strong>"Your copy was still on hold, so it wasn't printed and you owe nothing."</strong>
      } else {
        <strong>"It's too late to order a copy."</strong>
      }
      <BalanceLine balance={balance}/>
      "The album was sent to print on {locale.date_time(sent_at)}."
    </p>
  </div>
  <div class="outcome"><CopyPreview album={album} order={@printed}/></div>
}

view OpenOrder(mine: MyCopy) {
  if mine.placed is some(placed) {
    <CopyStatus id={mine.heading.id} placed={placed} album={mine.album}/>
  }
  if mine.album is some(album) {
    <CopyForm mine={mine} album={album} key={mine.placed is none}/>
  } else if mine.placed is none {
    <p class="empty">
      "The couple hasn't chosen their album yet. Once they have, you can order a copy here."
    </p>
  }
}

view CopyStatus(id: Text, placed: PlacedCopy, album: Album?) {
  live decision = calls.deciding_on(placed.choice)

  <div
    class="alert banner"
    class.success={placed.standing is :cleared}
    class.warning={placed.standing.needs_answer()}
  >
    <p role="status"><Explanation placed={placed} album={album}/></p>
    <button
      class="ghost"
      on.click={
        detail = "You can order again until the album goes to print."
        if await dialog.confirm(
          "Cancel your copy?",
          detail,
          accept: "Yes, cancel it",
          decline: "Keep it",
          is_destructive: true,
        ) {
          await Server.copies.cancel(id, @decision.seen)
        }
      }
    >
      "Cancel my copy"
    </button>
    if placed.standing is :over_limit and album is some(main) {
      <AcceptButton id={id} price={placed.order.price(main.pages)}/>
    }
  </div>
}

view Explanation(placed: PlacedCopy, album: Album?) {
  if album is some(main) {
    (price, limit) = (placed.order.price(main.pages), placed.choice.limit)
    if placed.standing is :cleared {
      <strong>"Your copy is cleared to print, at {dollars(price)}."</strong>
      "We'll only ask you again if it passes {dollars(limit)}, or the album changes shape."
    } else if placed.standing is :over_limit {
      <strong>"Your copy is on hold."</strong>
      "At {main.pages} pages it costs {dollars(price)}, which is {dollars(price - limit)} over your limit. "
      "It won't be printed unless you accept that, or choose something cheaper."
    } else {
      <strong>"Your copy is on hold."</strong>
      "The album is now {main.binding.size.item.shape().name}, so it no longer fits your "
      "{placed.order.binding.size.item.name}. Choose another size below."
    }
  } else {
    <strong>"The couple has withdrawn their album for now."</strong>
    "Your order and your limit of {dollars(placed.choice.limit)} will stand if they order it again."
  }
}

view AcceptButton(id: Text, price: Money) {
  live decision = calls.deciding_on(price)

  <button class="primary" on.click={await Server.copies.accept_price(id, @decision.seen)}>
    "Accept {dollars(price)}"
  </button>
}
