// These tests break each rule in `State.rules` on purpose. The mutations never do, so nothing else
// would notice if a rule were weakened or removed.
import ../share/orders { sample_album, sample_order }

// Returns whether the rules let `user_id` make this edit.
fn is_allowed(user_id: Str, role: Int = 0, make_edit: fn(edit State)) -> Bool {
  is_allowed_from(State {}, user_id, role, make_edit)
}

fn is_allowed_from(before: State, user_id: Str, role: Int = 0, make_edit: fn(edit State)) -> Bool {
  var after = copy before, tx = saved_state.fake_tx(user_id, Moment.epoch(), role)
  make_edit(edit after)
  saved_state.run_rules(before, after, edit tx)
  tx.broken_rule is none  // It's an Error, whose text() is the rule's message, or else its name.
}

test "only staff can set someone else's name" {
  expect is_allowed("ann", current => current.names.put("ann", "Ann"))
  expect not is_allowed("bo", current => current.names.put("ann", "Ann"))
  expect is_allowed("bo", Role.staff.rank(), current => current.names.put("ann", "Ann"))
}

test "only the studio changes its price list" {
  size = AlbumSize { name: "Mini", width: 6, height: 6, page_price: 8, copy_page_price: 3 }
  expect is_allowed("pat", Role.staff.rank(), current => current.sizes.put("mini", size))
  expect not is_allowed("ann", current => current.sizes.put("mini", size))

  cover = Cover { name: "Linen", color: :oat, price: 40 }
  expect not is_allowed("ann", current => current.covers.put("linen", cover))
}

fn sample_wedding() -> Wedding {
  Wedding { names: "Ann & Bo", date: time.date(Moment.epoch()), couple_code: "c", family_code: "f" }
}

test "only the studio changes a wedding" {
  expect is_allowed(
    "pat",
    Role.staff.rank(),
    current => current.weddings.put("w", sample_wedding()),
  )
  expect not is_allowed("ann", current => current.weddings.put("w", sample_wedding()))
}

test "people join by themselves, and a couple is two people at most" {
  expect is_allowed("ann", current => current.guests.put(("w", "ann"), :couple))
  expect not is_allowed("bo", current => current.guests.put(("w", "ann"), :couple))

  var before = State {}
  for name in ["ann", "bo"] { before.guests.put(("w", name), :couple) }
  expect not is_allowed_from(before, "cy", current => current.guests.put(("w", "cy"), :couple))
  expect not is_allowed_from(before, "bo", current => current.guests.remove(("w", "ann")))
}

// Ann is one of the couple, and her album has 40 pages. Cy is a relative.
fn with_album() -> State {
  var current = State {}
  current.weddings.put("w", sample_wedding())
  current.guests.put(("w", "ann"), :couple)
  current.guests.put(("w", "cy"), :relative)
  current.designs.put("w", Design { album: sample_album(40), revision: 1 })
  current
}

test "only the couple changes their album, and each change is a new revision" {
  longer = Design { album: sample_album(42), revision: 2 }
  expect is_allowed_from(with_album(), "ann", current => current.designs.put("w", longer))
  expect not is_allowed_from(with_album(), "cy", current => current.designs.put("w", longer))
  expect not is_allowed_from(with_album(), "pat", Role.admin.rank(), current => {
    current.weddings.remove("w")
    current.designs.remove("w")
  })

  uncounted = Design { ..longer, revision: each(0, 1) }
  expect not is_allowed_from(with_album(), "ann", current => current.designs.put("w", uncounted))
}

// Cy's copy costs 740.
fn with_copy(limit: Limit) -> State {
  var current = with_album()
  current.copies.put(("w", "cy"), sample_order())
  current.limits.put(("w", "cy"), Private("cy", limit))
  current
}

test "only its buyer changes a copy or its limit" {
  key: GuestKey = ("w", "cy")
  (before, other) = (with_copy(800), each("ann", "pat"))
  role = if other == "pat" { Role.admin.rank() } else { 0 }
  higher = Private<Limit>("cy", 900)
  expect is_allowed_from(before, "cy", current => current.limits.put(key, higher))
  expect not is_allowed_from(before, other, role, current => current.limits.put(key, higher))

  more = CopyOrder { ..sample_order(), quantity: 3 }
  expect not is_allowed_from(before, other, role, current => current.copies.put(key, more))
  expect not is_allowed_from(before, "ann", current => current.remove_copy(key))
}
