// What has happened in a wedding. Only the album's versions are saved for this. The other lines are
// read from the records that they tell of, so they can't differ from those.
import server/backend { User }
import ../share/bills { Way }
import ../share/money { dollars }
import ../share/orders { Album }
import ./access
import ./account { name_of }
import ./state { Bill, couples_bill, Entry, State, Version }

pub data Line { at: Moment, text: Text }

// An entry's position on its bill tells it from another that's just like it.
type Deed =
  | change(revision: Int)
  | printing
  | entry(bill_id: Text, position: Int, entry: Entry)
  | handover(bill_id: Text, way: Way)

data Event { at: Moment, deed: Deed }

const most_lines = 10

// Keeps those that can be shown, and one more, which the oldest of them is compared with.
pub fn record(edit db: State, id: Str, revision: Int, version: Version) {
  db.versions.insert((id, revision), version)
  for key in db.versions.all().under(id).before((id, revision - most_lines)).keys() {
    db.versions.remove(key)
  }
}

// The newest comes first.
export query recent(user: User, db: State, id: Text) -> List<Line> {
  access.check_involved(db, user, id)
  events = latest(db, id, access.visible_bills(db, user, id))
  events.map(event => Line { at: event.at, text: describe(db, id, event.deed) })
}

// Where times are equal, handovers come first, then entries, printing and the album's changes.
fn latest(db: State, id: Str, bills: [(Text, Bill)]) -> List<Event> {
  var handovers = List<Event>(), entries = List<Event>()
  for (bill_id, bill) in bills {
    handovers = newest_of(handovers, handover_of(bill_id, bill))
    entries = newest_of(entries, entries_of(bill_id, bill))
  }

  newest_of(newest_of(handovers, entries), newest_of(printing(db, id), album_changes(db, id)))
}

// Merges two lists that each have their newest first, and `first` wins a tie. A sort would reorder
// a list if the clock had been set back partway through it.
fn newest_of(first: [Event], second: [Event]) -> List<Event> {
  var merged = List<Event>(), i = 0, j = 0
  while merged.size < most_lines and (i < first.size or j < second.size) {
    if j == second.size or (i < first.size and first[i].at >= second[j].at) {
      merged.push(first[i])
      i += 1
    } else {
      merged.push(second[j])
      j += 1
    }
  }

  merged
}

fn handover_of(bill_id: Str, bill: Bill) -> List<Event> {
  done = bill.handover else return []
  [Event { at: done.at, deed: :handover(bill_id, done.way) }]
}

fn entries_of(bill_id: Str, bill: Bill) -> List<Event> {
  List.filled_by(min(bill.entries.size, most_lines), age => {
    position = bill.entries.size - 1 - age
    entry = bill.entries[position]
    Event { at: entry.at, deed: :entry(bill_id, position, entry) }
  })
}

fn printing(db: State, id: Str) -> List<Event> {
  at = db.print_orders.get(id)?.sent_at else return []
  [Event { at, deed: :printing }]
}

fn album_changes(db: State, id: Str) -> List<Event> {
  db.versions.all()
    .under(id)
    .reversed()
    .limit(most_lines)
    .to_list()
    .map(((key, version)) => { Event { at: version.at, deed: :change(key.1) } })
}

// ## Wording

fn describe(db: State, id: Str, deed: Deed) -> Text {
  match deed {
    :change(revision) => describe_change(
      db.versions.get((id, revision - 1))?.album,
      db.versions.get((id, revision))?.album,
    )
    :printing => "Sent to print."
    :entry(bill_id, _, entry) => {
      who = if bill_id == couples_bill { "the couple" } else { name_of(db, bill_id) }
      "{entry.kind.label} of {dollars(entry.amount)} on {who}'s bill{aside(entry.note)}."
    }
    :handover(bill_id, way) => {
      who = if bill_id == couples_bill { "The couple" } else { name_of(db, bill_id) }
      match way {
        :collected => "{who}'s books were collected."
        :mailed(tracking) => "{who}'s books were mailed{aside(tracking)}."
      }
    }
  }
}

fn aside(typed: Str) -> Text {
  if typed.is_blank() { "" } else { " ({typed.trim()})" }
}

fn describe_change(previous: Album?, next: Album?) -> Text {
  now = next else return "Withdrew the album."
  was = previous else return "Ordered {now.pages} pages: {now.binding.summary()}."

  var changes = List<Text>()
  if now.pages > was.pages {
    changes.push("Added {now.pages - was.pages} pages, making {now.pages}.")
  }

  if now.pages < was.pages {
    changes.push("Took out {was.pages - now.pages} pages, leaving {now.pages}.")
  }

  (size, cover) = (now.binding.size, now.binding.cover)
  if size != was.binding.size {
    changes.push("Changed the size to {size.item.name}, {size.item.dimensions()}.")
  }

  if cover != was.binding.cover { changes.push("Changed the cover to {cover.item.name}.") }
  if now.title != was.title { changes.push("Changed the title to “{now.title}”.") }
  changes.join(" ")
}
