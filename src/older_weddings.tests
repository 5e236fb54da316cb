import ../share/orders { Batch, sample_album, sample_order }
import ../share/products { AlbumSize }
import ./notices { queued_for }
import ./state { Design, PrintOrder }

// The album costs 320, and each of Cy's two copies of it costs 370. He's marked as emailed.
fn saved_earlier() -> State {
  var db = State {}, album = sample_album(40)
  album.binding.size.item = AlbumSize {
    ..album.binding.size.item,
    page_price: 7,
    copy_page_price: 3,
  }

  db.designs.put("w", Design { album, revision: 2 })
  db.copies.put(("w", "cy"), sample_order())
  db.queued.put(("w", "cy"), Moment.epoch())
  db
}

test "an older wedding's copies get their cut, and its holds are looked at afresh, just once" {
  var db = saved_earlier()
  now = Moment.epoch() + 100h
  catch_up(edit db, "w", now)
  expect db.copies.get(("w", "cy"))?.binding.copy_price(40) == some(160)
  expect not db.queued.has(("w", "cy")) and db.notices_due.get("w") == some(now)

  db.reached.put(("w", "cy"), now)
  catch_up(edit db, "w", now + 1h)
  expect db.reached.has(("w", "cy")) and db.asking_since.get("w") == some(now)
}

test "an older wedding that has gone to print is left as it was" {
  var db = saved_earlier()
  batch = Batch { revision: 2, album: sample_album(40), copies: [] }
  db.print_orders.put("w", PrintOrder { batch, sent_at: Moment.epoch() })
  catch_up(edit db, "w", Moment.epoch() + 100h)
  expect db.copies.get(("w", "cy")) == sample_order() and not db.notices_due.has("w")
}

test "buyers whom an earlier release had yet to tell of printing are told once, and not the couple" {
  var db = saved_earlier(), tx = saved_state.fake_tx("", Moment.epoch())
  db.guests.put(("w", "ann"), :couple)
  db.notices_due.put("w", Moment.epoch())
  tell_buyers(edit db, edit tx, "w")
  expect queued_for(tx, "cy") == 0 and db.notices_due.has("w")

  batch = Batch { revision: 2, album: sample_album(40), copies: [] }
  db.print_orders.put("w", PrintOrder { batch, sent_at: Moment.epoch() })
  for _ in 0..2 { tell_buyers(edit db, edit tx, "w") }
  expect queued_for(tx, "cy") == 1 and queued_for(tx, "ann") == 0
}
