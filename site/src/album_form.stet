// The form in which the couple orders and changes their album, beside a drawing of it.
import editing { Draft }
import icons { Icon }
import widgets/toasts
import ../../share/money { dollars }
import ../../share/orders { Album, Binding, CoverTitle, Pages, max_pages, min_pages }
import ../../share/products { Money }
import ../../src/albums { AlbumChoice, OurAlbum }
import ./book { DrawnBook, Shelf }
import ./layout { Field }
import ./order_fields { PriceBreakdown, CoverPicker, SizePicker }
import ./picks { picks, preselection }
import ./unsaved_notice { UnsavedNotice }

fn suggestion(size_id: Text?, cover_id: Text?, title: CoverTitle) -> AlbumChoice? {
  AlbumChoice { size_id: try size_id, cover_id: try cover_id, pages: 30, title }
}

// `above` is drawn over the form, and is told whether that has changes which aren't saved.
pub view AlbumForm(ours: OurAlbum, above: view(Bool)) {
  live largest_size = preselection(ours.prices.sizes.first()?.id)
  live cheapest_cover = preselection(ours.prices.covers.first()?.id)
  var draft = Draft.of(ours.choice).preset((edit new) => {
    if ours.choice is none {
      new.set(suggestion(@largest_size.id, @cheapest_cover.id, ours.heading.details.names))
    }
  })

  live pages = @draft.pages.value()
  live picked = picks(
    ours.heading.id,
    ours.prices,
    @draft.size_id.text(),
    @draft.cover_id.text(),
    ours.album?.binding,
    binding => binding.main_price(try @pages),
  )
  live binding = @picked.current
  live is_unsaved = ours.choice is some(saved) and @draft.value() != saved

  above(@is_unsaved)
  <form
    class="order"
    edits={edit @draft}
    key={ours.heading.id}
    on.input={@picked.note_entry(event)}
    on.submit={
      await Server.albums.save(ours.heading.id, @picked.shown, form)
      toasts.show("Your album has been saved.", kind: :success)
    }
  >
    <div class="preview">
      <Shelf
        books={if @binding is some(binding) { [DrawnBook { binding }] } else { [] }}
        title={@draft.title.text()}
        pages={@pages else min_pages}
      />
      if @binding is some(binding) and @pages is some(pages) {
        <PriceBreakdown
          cover={binding.cover.item}
          pages={pages}
          page_price={binding.size.item.page_price}
          total={binding.main_price(pages)}
        />
      }
    </div>
    <div class="stack fields">
      <div class="pair">
        <PageCount pages={edit @draft.pages}/>
        <Field label="Words on the cover" value={edit @draft.title} required/>
      </div>
      <SizePicker sizes={ours.prices.sizes} is_copy={false} chosen={edit @draft.size_id}/>
      <CoverPicker covers={ours.prices.covers} chosen={edit @draft.cover_id}/>
      if @is_unsaved {
        <UnsavedNotice>
          if ours.album is some(saved) and @binding is some(binding) and @pages is some(pages) {
            <Consequences saved={saved} binding={binding} pages={pages}/>
          }
        </UnsavedNotice>
      }
      <footer>
        <button class="primary">
          if ours.album is none { "Order this album" } else { "Save changes" }
        </button>
      </footer>
    </div>
  </form>
}

view PageCount(edit pages: Draft<Pages>) {
  fn step(by: Int) {
    if Pages.of((@pages.value() else min_pages) + by) is some(count) { @pages.set(count) }
  }

  <div>
    <label for="pages">"Pages"</label>
    <div class="stepper">
      <button
        type="button"
        class="icon"
        aria-label="Two fewer pages"
        disabled={@pages.value() == some(min_pages)}
        on.click={step(-2)}
      >
        <Icon name={icons.minus}/>
      </button>
      <input id="pages" inputmode="numeric" value={edit @pages} required/>
      <button
        type="button"
        class="icon"
        aria-label="Two more pages"
        disabled={@pages.value() == some(max_pages)}
        on.click={step(2)}
      >
        <Icon name={icons.plus}/>
      </button>
    </div>
  </div>
}

// What saving would do.
view Consequences(saved: Album, binding: Binding, pages: Pages) {
  if binding != saved.binding or pages != saved.pages {
    difference = binding.main_price(pages) - saved.price()
    " {effect_on_price(difference)}{effect_on_copies(saved, binding, pages)}"
  }
}

// This is empty if there's none, and otherwise ends in a space.
fn effect_on_price(difference: Money) -> Text {
  if difference > 0 { return "This adds {dollars(difference)} to your album. " }
  if difference < 0 { return "This takes {dollars(-difference)} off your album. " }
  ""
}

// This can't say whose copy would be held, since that would give limits away.
fn effect_on_copies(saved: Album, binding: Binding, pages: Pages) -> Text {
  shape = binding.size.item.shape()
  if shape != saved.binding.size.item.shape() {
    "Relatives whose copy isn't {shape.name} will be asked to choose a size again."
  } else if pages > saved.pages {
    "Copies will cost more too, and anyone whose limit that passes will be asked again."
  } else if pages < saved.pages {
    "Saving puts no copy on hold. Anyone already on hold may be asked again."
  } else {
    "Saving puts no copy on hold."
  }
}
