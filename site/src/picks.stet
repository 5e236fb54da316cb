// What a customer was shown when they picked a size and a cover. A form has only their ids, and if
// the studio edits either entry, the form redraws it, often out of sight. So that nobody orders an
// edited one unawares:
//
// 1. `pick` remembers an entry as it was when it was selected.
// 2. The form sends those entries as `shown`, and the server refuses them if they've changed.
// 3. That refusal tells the customer what they are now, so `accept_once_told` picks them afresh,
//    and a second press saves.
// 4. A reload would lose what was remembered, so `store` keeps it in the browser.
import browser
import json { Json }
import notices
import page { StorageArea }
import ../../share/orders { Binding }
import ../../share/products { AlbumSize, Cover, Listed, Money, PriceList, Shape }

// The id that a form preselects for a first order, which is `suggested` as it was when the form
// opened. An edit can reorder the price list, which mustn't move it, but a new `shape` has to.
pub helper preselection(suggested: Text?, shape: Shape? = none) {
  var pinned = suggested
  pub live id = @pinned

  task follow_shape {
    restart on shape

    @pinned = suggested
  }
}

// The selected size, or the selected cover, as it was when it was picked. `own` is the one that
// they've already ordered.
helper pick<T: Copy + Owned + Equal>(offered: List<Listed<T>>, selected_id: Text, own: Listed<T>?) {
  var remembered = own
  pub live entry = @remembered

  // What's selected, as it's offered now.
  live current = offered.first_where(it => it.id == selected_id)

  // Whatever their order keeps is already agreed.
  pub live shown = if @current == own { own } else { @remembered }

  task follow_selection {
    restart on selected_id

    if @remembered?.id != selected_id { @remembered = @current }
  }

  pub fn replace(entry: Listed<T>?) { @remembered = entry }
}

// Both picks, as they're stored in the browser.
data Picked { size: Listed<AlbumSize>?, cover: Listed<Cover>? }

Picked is Json

// A page puts a form's entries back after a reload, and even in a new tab, so their picks are
// stored for both. This tab's own come first.
const areas: List<StorageArea> = [:session, :local]

// How far a form's entries have got, which decides what's done about the stored picks.
type Entries =
  | untouched  // There are none yet, so the stored picks are left alone in case some are put back.
  | put_back   // The page has put back an earlier visit's, so that visit's picks are to be loaded.
  | begun      // The picks are this form's own now, and each change to them is stored.

// `own` is what they've already ordered.
pub helper picks(
  wedding_id: Text,
  prices: PriceList,
  size_id: Text,
  cover_id: Text,
  own: Binding?,
  price_of: fn(Binding) -> Money?,
) {
  live size = pick(prices.sizes, size_id, own?.size)
  live cover = pick(prices.covers, cover_id, own?.cover)
  live picked = Picked { size: @size.entry, cover: @cover.entry }
  var entries = Entries.untouched

  // What's selected, as it's offered now.
  pub live current = Binding.from(prices, size_id, cover_id)

  // What's selected, as they were shown it.
  pub live shown: Binding? = {
    _ = try @current
    Binding { size: try @size.shown, cover: try @cover.shown }
  }

  fn replace(picked: Picked) {
    @size.replace(picked.size)
    @cover.replace(picked.cover)
  }

  // This goes by a refusal's words, since only they say which size, cover and price the customer
  // was told of. It also follows `current`, since the refusal may come before the page has the
  // edit.
  task accept_once_told {
    restart on notices.all, @current

    binding = @current else return
    refusal = binding.change_notice(price_of(binding) else return)
    if notices.all.any(notice => notice.text == refusal) {
      replace(Picked { size: binding.size, cover: binding.cover })
    }
  }

  task store {
    run while @entries is not :untouched
    restart on @picked

    key = "picks {wedding_id}"
    if @entries is :put_back {
      @entries = :begun
      stored = areas.filter_map(area => Storage.get(area, key)).first() else ""
      if json.try_decode<Picked>(stored) is some(earlier) { replace(earlier) }
    }

    for area in areas { _ = Storage.set(area, key, json.encode(@picked)) }
  }

  // For the form's `on.input`. An entry that the person didn't make is one that's being put back.
  // The rest is left to `store`, since a page won't put back an entry whose handler changes a
  // record.
  pub fn note_entry(entry: TextEvent) {
    if @entries is not :untouched { return }
    is_put_back = browser.event_of(entry.handle)?.is_trusted == false
    @entries = if is_put_back { :put_back } else { :begun }
  }
}
