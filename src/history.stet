// What has happened in a wedding. Only the album's versions are saved for this. The other lines are
// read from the records that they tell of, so they can't differ from those.
import server/backend { User }
import ../share/bills { Handover, Way }
import ../share/money { dollars }
import ../share/orders { Album }
import ./access
import ./payers { Payer }
import ./state { Bill, Entry, State, Version }

pub data Line { at: Moment, text: Text }

// An entry's position on its bill tells it from another that's just like it.
type Deed =
  | change(revision: Int)
  | printing
  | entry(bill_id: Text, position: Int, entry: Entry)
  | handover(bill_id: Text, way: Way)

data Event { at: Moment, deed: Deed }

const most_lines = 10

// Keeps those that can be shown, and one more, which the oldest of them is compared with.
pub fn record(edit db: State, id: Str, revision: Int, version: Version) {
  db.versions.insert((id, revision), version)
  for key in db.versions.all().under(id).before((id, revision - most_lines)).keys() {
    db.versions.remove(key)
  }
}

// The newest comes first.
export query recent(user: User, db: State, id: Text) -> List<Line> {
  events_for(user, db, id).map(event => Line { at: event.at, text: describe(db, id, event.deed) })
}

fn events_for(user: User, db: State, id: Str) -> List<Event> {
  // Each is something that really happened in this wedding, and appears once.
  claim if succeeds { result.all(event => is_on_record(db, id, event)) }
  claim if succeeds { are_distinct(result) }

  access.check_involved(db, user, id)
  latest(db, id, access.visible_bills(db, user, id))
}

// Where times are equal, handovers come first, then entries, printing and the album's changes.
fn latest(db: State, id: Str, bills: [(Text, Bill)]) -> List<Event> {
  proved require bills.all_distinct(it => it.0)
  proved require bills.all(it => access.is_copy_of(db.bill((id, it.0)), it.1))
  claim result.all(event => is_on_record(db, id, event))
  claim are_distinct(result)

  newest_of(bill_events(bills), newest_of(printing(db, id), album_changes(db, id)))
}

fn bill_events(bills: [(Text, Bill)]) -> List<Event> {
  proved require bills.all_distinct(it => it.0)
  claim result.all(event => is_on_one_of(bills, event)) and are_distinct(result)

  var handovers = List<Event>(), entries = List<Event>()
  for done, (bill_id, bill) in bills {
    invariant are_distinct(handovers) and are_distinct(entries)
    invariant handovers.all(it => it.deed is :handover(_, _) and is_on_one_of(bills[..done], it))
    invariant entries.all(it => it.deed is :entry(_, _, _) and is_on_one_of(bills[..done], it))

    handovers = newest_of(handovers, handover_of(bill_id, bill))
    entries = newest_of(entries, entries_of(bill_id, bill))
  }

  newest_of(handovers, entries)
}

// Merges two lists that each have their newest first, and `first` wins a tie. A sort would reorder
// a list if the clock had been set back partway through it.
fn newest_of(first: [Event], second: [Event]) -> List<Event> {
  claim result.size == min(most_lines, first.size + second.size)
  claim every event in result { first.has(event) or second.has(event) }
  claim if are_distinct(first) and are_distinct(second) and are_apart(first, second) {
    are_distinct(result)
  }

  var merged = List<Event>(), i = 0, j = 0
  while merged.size < most_lines and (i < first.size or j < second.size) {
    invariant 0 <= i <= first.size and 0 <= j <= second.size and merged.size == i + j <= most_lines
    invariant every event in merged { first[..i].has(event) or second[..j].has(event) }

    // Each event is taken once, so only one that's in both lists could be repeated.
    invariant if are_distinct(first) and are_distinct(second) and are_apart(first, second) {
      are_distinct(merged)
    }

    if j == second.size or (i < first.size and first[i].at >= second[j].at) {
      merged.push(first[i])
      i += 1
    } else {
      merged.push(second[j])
      j += 1
    }
  }

  merged
}

fn handover_of(bill_id: Str, bill: Bill) -> List<Event> {
  done = bill.handover else return []
  [Event { at: done.at, deed: :handover(bill_id, done.way) }]
}

fn entries_of(bill_id: Str, bill: Bill) -> List<Event> {
  List.filled_by(min(bill.entries.size, most_lines), age => {
    position = bill.entries.size - 1 - age
    entry = bill.entries[position]
    Event { at: entry.at, deed: :entry(bill_id, position, entry) }
  })
}

fn printing(db: State, id: Str) -> List<Event> {
  at = db.print_orders.get(id)?.sent_at else return []
  [Event { at, deed: :printing }]
}

fn album_changes(db: State, id: Str) -> List<Event> {
  claim result.all(event => event.deed is :change(_) and is_on_record(db, id, event))
  claim are_distinct(result)

  db.versions.all()
    .under(id)
    .reversed()
    .limit(most_lines)
    .to_list()
    .map(((key, version)) => { Event { at: version.at, deed: :change(key.1) } })
}

// ## What the claims mean

// A customer's entries come without their notes.
spec fn is_on_record(db: State, id: Str, event: Event) -> Bool {
  match event.deed {
    :change(revision) => db.versions.row((id, revision))?.at == event.at
    :printing => db.print_orders.row(id)?.sent_at == event.at
    :entry(bill_id, position, entry) => db.bill((id, bill_id)).entries.get(position) is some(saved)
      and saved.at == event.at
      and (entry == saved or entry == Entry { ..saved, note: "" })
    :handover(bill_id, way) => db.bill((id, bill_id)).handover == Handover { way, at: event.at }
  }
}

spec fn is_on_one_of(bills: [(Text, Bill)], event: Event) -> Bool {
  bills.any(((id, bill)) => match event.deed {
    :entry(bill_id, position, entry) =>
      bill_id == id and bill.entries.get(position) == entry and entry.at == event.at
    :handover(bill_id, way) => bill_id == id and bill.handover == Handover { way, at: event.at }
    else => false
  })
}

spec fn have_one_source(a: Event, b: Event) -> Bool {
  match (a.deed, b.deed) {
    (:entry(bill_id, position, _), :entry(other_id, other_position, _)) =>
      bill_id == other_id and position == other_position
    (:handover(bill_id, _), :handover(other_id, _)) => bill_id == other_id
    else => a.deed == b.deed
  }
}

spec fn are_distinct(events: [Event]) -> Bool {
  every i in 0..events.size {
    every j in 0..i { not have_one_source(events[i], events[j]) }
  }
}

spec fn are_apart(first: [Event], second: [Event]) -> Bool {
  every a in first {
    every b in second { not have_one_source(a, b) }
  }
}

// ## Wording

fn describe(db: State, id: Str, deed: Deed) -> Text {
  match deed {
    :change(revision) => describe_change(
      db.versions.get((id, revision - 1))?.album,
      db.versions.get((id, revision))?.album,
    )
    :printing => "Sent to print."
    :entry(bill_id, _, entry) => {
      who = Payer.of(bill_id).name(db, is_first: false)
      "{entry.kind.label} of {dollars(entry.amount)} on {who}'s bill{aside(entry.note)}."
    }
    :handover(bill_id, way) => {
      who = Payer.of(bill_id).name(db)
      match way {
        :collected => "{who}'s books were collected."
        :mailed(tracking) => "{who}'s books were mailed{aside(tracking)}."
      }
    }
  }
}

fn aside(typed: Str) -> Text {
  if typed.is_blank() { "" } else { " ({typed.trim()})" }
}

fn describe_change(previous: Album?, next: Album?) -> Text {
  now = next else return "Withdrew the album."
  was = previous else return "Ordered {now.pages} pages: {now.binding.summary()}."

  var changes = List<Text>()
  if now.pages > was.pages {
    changes.push("Added {now.pages - was.pages} pages, making {now.pages}.")
  }

  if now.pages < was.pages {
    changes.push("Took out {was.pages - now.pages} pages, leaving {now.pages}.")
  }

  (size, cover) = (now.binding.size, now.binding.cover)
  if size != was.binding.size {
    changes.push("Changed the size to {size.item.name}, {size.item.dimensions()}.")
  }

  if cover != was.binding.cover { changes.push("Changed the cover to {cover.item.label()}.") }
  if now.title != was.title { changes.push("Changed the title to “{now.title}”.") }
  changes.join(" ")
}
