// Whose bill it is. A bill's id is saved as a relative's user id, or as `couples_bill`, and only
// this file tells the two apart. The rules and the proofs do so by themselves, since they check it.
import ../share/orders { Batch, Binding }
import ../share/products { Money }
import ./account { name_of }
import ./state { couples_bill, State }

pub type Payer = couple | relative(user_id: Str)

pub fn Payer.of(bill_id: Str) -> Payer {
  if bill_id == couples_bill { :couple } else { :relative(bill_id) }
}

// The couple's name is only capitalized where it comes first.
pub fn Payer.name(self, db: State, is_first: Bool = true) -> Text {
  match self {
    :couple => if is_first { "The couple" } else { "the couple" }
    :relative(user_id) => name_of(db, user_id)
  }
}

// Whether it's someone who isn't a relative now, as after they're removed or join the couple.
pub fn Payer.has_left(self, db: State, wedding_id: Str) -> Bool {
  self is :relative(user_id) and db.guests.get((wedding_id, user_id)) != :relative
}

pub fn Payer.has_order(self, db: State, wedding_id: Str) -> Bool {
  match self {
    :couple => db.design(wedding_id).album is not none
    :relative(user_id) => db.copies.has((wedding_id, user_id))
  }
}

// This borrows from its print order, since a list of bills needs only the prices.
pub data PrintedLine { quantity: Int, binding: read Binding, price: Money }

// What a print order has for them. A copy that was left out has no line.
pub fn Payer.line_in(self, batch: Batch) -> PrintedLine? {
  match self {
    :couple => PrintedLine { quantity: 1, binding: batch.album.binding, price: batch.album.price() }
    :relative(user_id) => {
      line = try batch.copies.first_where(line => line.buyer_id == user_id)
      PrintedLine { quantity: line.order.quantity, binding: line.order.binding, price: line.price }
    }
  }
}
