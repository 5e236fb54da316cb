// How an album has changed, so that anyone in the wedding can see why their price has.
import server/backend { User }
import ../share/orders { Album }
import ./access
import ./state { State, Version }

pub data Entry { key revision: Int, at: Moment, text: Text }

const most_entries = 10

// Keeps those that can be shown, and one more, which the oldest of them is compared with.
pub fn record(edit db: State, id: Str, revision: Int, version: Version) {
  db.versions.insert((id, revision), version)
  for key in db.versions.all().under(id).before((id, revision - most_entries)).keys() {
    db.versions.remove(key)
  }
}

// The newest comes first.
export query recent(user: User, db: State, id: Text) -> List<Entry> {
  access.check_involved(db, user, id)
  db.versions.all().under(id).reversed().limit(most_entries).to_list().map(((key, version)) => {
    previous = db.versions.get((id, key.1 - 1))?.album
    Entry { revision: key.1, at: version.at, text: describe(previous, version.album) }
  })
}

fn describe(previous: Album?, next: Album?) -> Text {
  now = next else return "Withdrew the album."
  was = previous else return "Ordered {now.pages} pages: {now.binding.summary()}."

  var changes = List<Text>()
  if now.pages > was.pages {
    changes.push("Added {now.pages - was.pages} pages, making {now.pages}.")
  }

  if now.pages < was.pages {
    changes.push("Took out {was.pages - now.pages} pages, leaving {now.pages}.")
  }

  (size, cover) = (now.binding.size, now.binding.cover)
  if size != was.binding.size {
    changes.push("Changed the size to {size.item.name}, {size.item.dimensions()}.")
  }

  if cover != was.binding.cover { changes.push("Changed the cover to {cover.item.name}.") }
  if now.title != was.title { changes.push("Changed the title to “{now.title}”.") }
  changes.join(" ")
}
