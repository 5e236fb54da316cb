// One wedding, as its couple sees it.
import avatar { Avatar }
import calls
import locale
import widgets/dialog
import ../../share/bills { Balance }
import ../../share/orders { Album }
import ../../src/albums { OurAlbum }
import ../../src/history
import ../../src/own_bill
import ./album_form { AlbumForm }
import ./bill_parts { BalanceLine }
import ./book { DrawnBook, Shelf }
import ./layout { Shell }
import ./order_fields { PriceBreakdown }
import ./own_bill_panel { OwnBillPanel }
import ./share_link { ShareLink }
import ./wedding_header { WeddingHeader }
import ./wedding_history { WeddingHistory }

view AlbumScreen(id: Text) at "/weddings/{id}/album" in Shell {
  live ours = await Server.albums.show(id)
  live bill = await Server.own_bill.show(id)
  live happened = await Server.history.recent(id)

  <WeddingHeader heading={@ours.heading}></WeddingHeader>
  if @ours.sent_at is some(sent_at) and @ours.album is some(album) {
    <PrintedAlbum album={album} sent_at={sent_at} balance={@bill.balance}/>
  } else if @ours.prices.sizes.is_empty() or @ours.prices.covers.is_empty() {
    <p class="empty">"Your photographer hasn't listed their sizes and covers yet."</p>
  } else {
    <AlbumForm ours={@ours} key={@ours.album is none}>
      view above(is_unsaved) {
        if @ours.album is not none { <AlbumStatus ours={@ours} is_unsaved={is_unsaved}/> }
      }
    </AlbumForm>
  }
  <OwnBillPanel wedding_id={id} bill={@bill}/>
  <div class="columns"><FamilyCopies ours={@ours}/><WeddingHistory lines={@happened}/></div>
}

view PrintedAlbum(album: Album, sent_at: Moment, balance: Balance) {
  <div class="alert banner success">
    <p>
      <strong>"Your album has gone to print."</strong>
      <BalanceLine balance={balance}/>
      "It was sent on {locale.date_time(sent_at)}."
    </p>
  </div>
  <div class="order">
    <div class="preview">
      <Shelf
        books={[DrawnBook { binding: album.binding }]}
        title={album.title}
        pages={album.pages}
      />
    </div>
    <div class="stack fields">
      <h2>{album.binding.summary()}</h2>
      <PriceBreakdown
        cover={album.binding.cover.item}
        pages={album.pages}
        page_price={album.binding.size.item.page_price}
        total={album.price()}
      />
    </div>
  </div>
}

view FamilyCopies(ours: OurAlbum) {
  <section class="stack">
    <h2>"Copies for your family"</h2>
    if ours.sent_at is none {
      <p class="muted">
        "Relatives pay less for each page, since your design is already made. Send them this link."
      </p>
      <ShareLink label="Family link" code={ours.family_code}></ShareLink>
    } else {
      <p class="muted">"A copy is only printed with your album, so no more can be ordered."</p>
    }
    if not ours.buyers.is_empty() {
      <ul class="list" aria-label="Who has asked for a copy">
        for i, name in ours.buyers key i {
          <li><Avatar name={name}/> <div class="buyer">"{name} asked for a copy"</div></li>
        }
      </ul>
      <p class="muted">"What they'd pay, and whether their copy goes ahead, stays private."</p>
    }
  </section>
}

view AlbumStatus(ours: OurAlbum, is_unsaved: Bool) {
  live id = ours.heading.id
  live decision = calls.deciding_on(ours.revision)

  fn finish() {
    if is_unsaved { fail calls.invalid("Save or undo your changes first.") }
    await Server.albums.set_finished(@id, @decision.seen, true)
  }

  <div class="alert banner" class.success={ours.is_finished}>
    if ours.is_finished {
      <p>
        <strong>"Your photographer can see that you've finished."</strong> "They'll review it next."
      </p>
      <button on.click={await Server.albums.set_finished(@id, @decision.seen, false)}>
        "We need more time"
      </button>
    } else {
      <p><strong>"Your album is ordered."</strong> "You can change it until it goes to print."</p>
      <button
        class="ghost"
        on.click={
          detail = "No copy can be printed until you order one again, at the prices of that day."
          if await dialog.confirm(
            "Withdraw your album?",
            detail,
            accept: "Withdraw",
            is_destructive: true,
          ) {
            await Server.albums.withdraw(@id, @decision.seen)
          }
        }
      >
        "Withdraw order"
      </button>
      <button on.click={await finish()}>"We've finished"</button>
    }
  </div>
}
