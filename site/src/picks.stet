// The size and the cover that are selected in a form, as they were when they were picked. The form
// itself has only their ids, and redraws an edited entry, often out of sight. So it's these that go
// to the server as what the customer was shown, and it refuses them if they've changed.
import browser
import json { Json }
import notices
import page { StorageArea }
import ../../share/orders { Binding }
import ../../share/products { AlbumSize, Cover, Listed, Money, PriceList }

data Picked { size: Listed<AlbumSize>?, cover: Listed<Cover>? }

Picked is Json

type Stage = untouched | put_back | begun

// A page puts a form's entries back after a reload, and even in a new tab, so their picks are
// stored too. This tab's own come first.
const areas: List<StorageArea> = [:session, :local]

// `own` is what they've already ordered.
pub helper picks(
  wedding_id: Text,
  prices: PriceList,
  size_id: Text,
  cover_id: Text,
  own: Binding?,
  price_of: fn(Binding) -> Money?,
) {
  var picked = Picked { size: own?.size, cover: own?.cover }
  var stage = Stage.untouched
  live storage_key = "picks {wedding_id}"

  // What's selected, as it's offered now.
  pub live current = Binding.from(prices, size_id, cover_id)

  // Whatever their order keeps is already agreed.
  pub live shown: Binding? = {
    Binding { size, cover } = try @current
    Binding {
      size: if size == own?.size { size } else { try @picked.size },
      cover: if cover == own?.cover { cover } else { try @picked.cover },
    }
  }

  task follow_size {
    restart on size_id

    if @picked.size?.id != size_id {
      @picked.size = prices.sizes.first_where(it => it.id == size_id)
    }
  }

  task follow_cover {
    restart on cover_id

    if @picked.cover?.id != cover_id {
      @picked.cover = prices.covers.first_where(it => it.id == cover_id)
    }
  }

  // Once a refusal has told them just what's selected, they can order that. The refusal may come
  // before the page has the edit.
  task follow_refusal {
    restart on notices.all, @current

    binding = @current else return
    if price_of(binding) is some(price)
        and notices.all.any(it => it.text == binding.change_notice(price)) {
      @picked = Picked { size: binding.size, cover: binding.cover }
    }
  }

  task keep {
    run while @stage is not :untouched
    restart on @picked

    if @stage is :put_back {
      @stage = :begun
      stored = areas.filter_map(area => Storage.get(area, @storage_key)).first() else ""
      if json.try_decode<Picked>(stored) is some(earlier) { @picked = earlier }
    }

    for area in areas { _ = Storage.set(area, @storage_key, json.encode(@picked)) }
  }

  // For the form's `on.input`. An entry that the person didn't make is one that's being put back.
  // The rest is left to tasks, since a page won't put back an entry whose handler changes a record.
  pub fn note_entry(entry: TextEvent) {
    if @stage is not :untouched { return }
    @stage = if browser.event_of(entry.handle)?.is_trusted == false { :put_back } else { :begun }
  }
}
