// The form in which a relative chooses a copy and names their limit.
import editing { Draft }
import icons { Icon }
import widgets/toasts
import ../../share/money { dollars }
import ../../share/orders { Album, Binding, CopyOrder, Limit, Pages, max_pages }
import ../../src/copies { MyCopy }
import ./book { DrawnBook, Shelf }
import ./layout { Field }
import ./order_fields { PriceBreakdown, CoverPicker, SizePicker }
import ./picks { picks, preselection }
import ./unsaved_notice { UnsavedNotice }

pub view CopyForm(mine: MyCopy, album: Album) {
  live smallest_size =
    preselection(mine.prices.sizes.last()?.id, shape: album.binding.size.item.shape())

  // The limit starts blank, since it has to be the relative's own.
  var draft = Draft.of(mine.placed?.choice).preset((edit new) => {
    if mine.placed is none {
      new.size_id.set(@smallest_size.id else album.binding.size.id)
      new.cover_id.set(album.binding.cover.id)
      new.quantity.set(1)
    }
  })

  live quantity = @draft.quantity.value() else 1
  live picked = picks(
    mine.heading.id,
    mine.prices,
    @draft.size_id.text(),
    @draft.cover_id.text(),
    mine.placed?.order.binding,
    binding => CopyOrder { binding, quantity: @quantity }.price(album.pages),
  )
  live order = @picked.current.map(binding => CopyOrder { binding, quantity: @quantity })

  // The ids can match while the size doesn't, if the studio has given it the album's new shape.
  live is_unsaved = mine.placed is some(saved)
    and (@draft.value() != saved.choice or (@order is some(shown) and shown != saved.order))

  <form
    class="order"
    edits={edit @draft}
    key={mine.heading.id}
    on.input={@picked.note_entry(event)}
    on.submit={
      await Server.copies.save(mine.heading.id, @picked.shown, form)
      toasts.show("Your copy has been saved.", kind: :success)
    }
  >
    <CopyPreview album={album} order={@order}/>
    <div class="stack fields">
      <SizePicker sizes={mine.prices.sizes} is_copy={true} chosen={edit @draft.size_id}/>
      <CoverPicker covers={mine.prices.covers} chosen={edit @draft.cover_id}/>
      <div class="pair">
        <Field label="The most I'd pay ($)" inputmode="decimal" value={edit @draft.limit} required/>
        <Field
          label="How many copies"
          type="number"
          min="1"
          max="10"
          value={edit @draft.quantity}
          required
        />
      </div>
      if @order is some(order) {
        <Headroom order={order} pages={album.pages} limit={edit @draft.limit}/>
      }
      if @is_unsaved { <UnsavedNotice></UnsavedNotice> }
      <footer>
        <button class="primary">
          if mine.placed is none { "Order my copy" } else { "Save changes" }
        </button>
        <small class="private">
          <Icon name={icons.lock}/>"The couple sees that you've asked, but nobody sees your limit."
        </small>
      </footer>
    </div>
  </form>
}

pub view CopyPreview(album: Album, order: CopyOrder?) {
  live theirs = DrawnBook { binding: album.binding, caption: "Their album" }

  <div class="preview">
    if order is some(chosen) {
      Binding { size, cover } = chosen.binding
      <Shelf
        books={[@theirs, DrawnBook { binding: chosen.binding, caption: "Your copy" }]}
        title={album.title}
        pages={album.pages}
      />
      <PriceBreakdown
        cover={cover.item}
        pages={album.pages}
        page_price={size.item.copy_page_price}
        quantity={chosen.quantity}
        total={chosen.price(album.pages)}
      />
      saving = chosen.binding.main_price(album.pages) * chosen.quantity - chosen.price(album.pages)
      <p class="muted saving">"Reusing their design saves you {dollars(saving)}."</p>
    } else {
      <Shelf books={[@theirs]} title={album.title} pages={album.pages}/>
    }
  </div>
}

// Turns a limit into pages, which is what it really decides, and offers a few to choose from.
view Headroom(order: CopyOrder, pages: Pages, edit limit: Draft<Limit>) {
  <div class="card stack headroom">
    <p class="covers">
      match @limit.value() {
        some(amount) => "{coverage(order, pages, amount)}"
        none => "The couple may add pages, which raises your price. How much room would you like to leave?"
      }
    </p>
    <div class="row">
      for extra in [0, 10, 20] key extra {
        count = Pages.of(pages + extra) else continue
        price = order.price(count)
        <button
          type="button"
          class="small"
          aria-pressed={@limit.value() == some(price)}
          on.click={@limit.set(price)}
        >
          if extra == 0 { "No more pages: " } else { "{extra} more: " }
          {dollars(price)}
        </button>
      }
    </div>
  </div>
}

fn coverage(order: CopyOrder, pages: Pages, limit: Limit) -> Text {
  most = order.most_pages(limit) else 0
  if most < pages {
    return "That's less than the {dollars(order.price(pages))} that it costs today."
  }

  if most == max_pages { return "That covers the album however long it gets." }
  if most == pages {
    return "That covers today's {pages} pages. If the couple adds any, we'll ask you again."
  }

  "That covers up to {most} pages, so the couple can add {most - pages} before we ask you again."
}
