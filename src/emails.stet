// What each email to a customer says. notices.stet decides who gets one, and whether it's still
// true.
import ../share/money { dollars }
import ../share/orders { Album, CopyOrder, Standing }
import ./state { Part }
import ./statements { Statement }

pub data Email { subject: Text, body: Text }

// What an email calls its reader's order, in its subject and in its body.
pub data OrderName { short: Text, full: Text }

pub fn OrderName.new(part: Part, couple_names: Str) -> OrderName {
  match part {
    :couple => OrderName { short: "Your album", full: "Your wedding album" }
    :relative => OrderName { short: "Your album copy", full: "Your copy of {couple_names}'s album" }
  }
}

// A copy that's waiting for its buyer's answer, and the album that it would be a copy of.
pub data Hold { order: CopyOrder, album: Album, standing: Standing }

pub fn about_hold(name: OrderName, hold: Hold) -> Email {
  Email { subject: "{name.short} is on hold", body: "{name.full} is on hold. {question(hold)}" }
}

fn question(hold: Hold) -> Text {
  Hold { order, album, standing } = hold
  if standing is :wrong_shape {
    shape = album.binding.size.item.shape()
    return "The album is now {shape.name}. To keep your copy, choose another size."
  }

  price = dollars(order.price(album.pages))
  "At {album.pages} pages it costs {price}, which is over your limit. To keep it, accept that or choose something cheaper."
}

pub fn about_printing(name: OrderName, statement: Statement, how_to_pay: Str) -> Email {
  rest = next_steps(statement, how_to_pay)
  match statement.charge() {
    some(price) => Email {
      subject: "{name.short} has gone to print",
      body: "{name.full} has gone to print, at {dollars(price)}.\n\n{rest}",
    }
    none => Email {
      subject: "{name.short} wasn't printed",
      body: "{name.full} was still on hold when the album went to print. You owe nothing.\n\n{rest}",
    }
  }
}

fn next_steps(statement: Statement, how_to_pay: Str) -> Text {
  Statement { bill, balance, .. } = statement
  var text: Text = "Your balance: {balance.summary()}."
  if balance is :due(_) and not how_to_pay.is_blank() { text.add("\n\nHow to pay:\n{how_to_pay}") }
  if statement.awaits_handover() and bill.delivery is none {
    text.add(
      "\n\nPlease choose a delivery: collect your books, or give an address to mail them to."
    )
  }

  text
}

pub fn about_mailing(name: OrderName, tracking: Str) -> Email {
  number = if tracking.is_blank() { "" } else { "\n\nTracking number: {tracking}" }
  Email { subject: "{name.short} has been mailed", body: "{name.full} has been mailed.{number}" }
}
