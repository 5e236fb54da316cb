// What the server saves, and the rules that it follows. Rows are held in memory, and each change is
// synced to a log on disk before the reply is sent.
import time
import server/members
import server/saved_state
import server/store
import ../share/products { AlbumSize, Cover }
import ./roles { Role }

// A form shows the message that follows each `where`.
pub type UserName = Text
  where not it.is_blank() and it.char_count() <= 100, "Enter a name of up to 100 characters."

pub type CoupleNames = Text
  where not it.is_blank() and it.char_count() <= 60, "Enter names of up to 60 characters."

// Each code is the secret in a link, which lets whoever has it into the wedding.
pub data Wedding { names: CoupleNames, date: time.Date, couple_code: Text, family_code: Text }

pub data WeddingIndexes { code: store.Index<Text> }

pub WeddingIndexes is store.Indexes<Text, Wedding> {
  fn add_keys(edit self, _id: Text, wedding: Wedding) {
    @code.add_unique(wedding.couple_code)
    @code.add_unique(wedding.family_code)
  }
}

// A wedding's id and then a person's, so that one wedding's rows are next to each other.
pub type GuestKey = (Text, Text)

// Someone's part in one wedding.
pub type Part = couple | relative

pub data GuestIndexes { person: store.Index<Text>, couple: store.Index<Text> }

pub GuestIndexes is store.Indexes<GuestKey, Part> {
  fn add_keys(edit self, key: GuestKey, part: Part) {
    @person.add(key.1)
    if part is :couple { @couple.add(key.0) }
  }
}

pub type State {
  // By user id. Show these to others, and not email addresses.
  pub names: store.Table<Text, UserName> = store.Table(),
  pub sizes: store.Table<Text, AlbumSize> = store.Table(),  // by id
  pub covers: store.Table<Text, Cover> = store.Table(),     // by id
  pub weddings: store.Table<Text, Wedding, store.InMemory, WeddingIndexes> = store.Table(),
  pub guests: store.Table<GuestKey, Part, store.InMemory, GuestIndexes> = store.Table(),
}

pub State is store.Tables

pub fn State.couple_size(self, wedding_id: Str) -> Int {
  @guests.count_by(it => it.couple, wedding_id)
}

pub const database = saved_state.Database<State>.new()

// Users sign in with an email address that they've shown is theirs. Their session is in a cookie.
pub const store_options: saved_state.Options = saved_state.Options {
  members: members.Options {
    token_transport: :cookie,
    names: :confirmed_emails,
    // So that an admin who leaves can be removed by another. Any admin can then demote or disable
    // the rest, so say that in your README.
    top_role: Role.admin.rank(),
  },
}

pub State is saved_state.Stored {
  keeps_members = true
  keeps_jobs = true
  staff_role = Role.staff.rank()  // The lowest rank for an export that takes `Staff`.

  // This runs after every change, whichever mutation, job or sign-up made it. If a rule is broken,
  // nothing is saved. To add a rule, copy one of these, and test it in state.tests.
  fn rules(before: State, after: State, edit tx: saved_state.Tx) {
    // A new table won't compile until it's listed here. Give it a rule, or write `name: _`.
    State { names, sizes, covers, weddings, guests } = after

    only_own_name = names.all_changes(before.names, (member_id, _, _) => member_id == tx.user_id)
    tx.guard_rule(
      "only staff can set someone else's name",
      only_own_name or tx.role >= Role.staff.rank(),
    )

    is_staff = tx.role >= Role.staff.rank()
    same_prices = sizes.all_changes(before.sizes, (_, _, _) => false)
      and covers.all_changes(before.covers, (_, _, _) => false)
    kept_prices = tx.keeps_rule("only the studio changes its price list", is_staff or same_prices)
    proved require kept_prices

    same_weddings = weddings.all_changes(before.weddings, (_, _, _) => false)
    kept_weddings = tx.keeps_rule("only the studio changes a wedding", is_staff or same_weddings)
    proved require kept_weddings

    own_places = guests.all_changes(before.guests, (key, _, part) => {
      if part is none { is_staff } else { key.1 == tx.user_id }
    })

    kept_places =
      tx.keeps_rule("people join by themselves, and the studio removes them", own_places)
    proved require kept_places

    at_most_two = guests.all_changes(before.guests, (key, _, part) => {
      part != :couple or after.couple_size(key.0) <= 2
    })

    tx.guard_rule("a couple is two people at most", at_most_two)
  }
}
