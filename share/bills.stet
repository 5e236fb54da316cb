// What a bill comes to, and where its books go. The page and the emails word a balance from here.
import ./money { dollars }
import ./products { Money }

pub type Amount = Money where 0.01 <= it <= 100_000, "Enter an amount from 0.01 to 100,000."
pub type Note = Text where it.char_count() <= 100, "Enter a note of up to 100 characters."
pub type HowToPay = Text where it.char_count() <= 500, "Enter up to 500 characters."

pub type Address = Text
  where not it.is_blank() and it.char_count() <= 300, "Enter an address of up to 300 characters."

pub type Delivery = collect | mail(address: Address)

// It's blank if there's none.
pub type Tracking = Text
  where it.char_count() <= 60, "Enter a tracking number of up to 60 characters."

pub type Way = collected | mailed(tracking: Tracking)
pub data Handover { way: Way, at: Moment }

pub table EntryKind | label: Str {
  payment           | "Payment"
  refund            | "Refund"
}

// This is never saved, so it can't fall behind an order or an entry.
pub type Balance = nothing_paid | deposit(Money) | due(Money) | nothing_due | to_refund(Money)

pub fn Balance.before_printing(paid: Money, has_order: Bool) -> Balance {
  claim result.amount_due() == 0
  claim result.amount_to_refund() == (if has_order { 0 } else { paid })

  if paid == 0 { :nothing_paid } else if has_order { :deposit(paid) } else { :to_refund(paid) }
}

pub fn Balance.after_printing(paid: Money, charge: Money) -> Balance {
  claim result.amount_due().units == max(0, charge.units - paid.units)
  claim result.amount_to_refund().units == max(0, paid.units - charge.units)
  claim (result is :nothing_due) == (paid == charge)

  if charge > paid { return :due(charge - paid) }
  if charge < paid { :to_refund(paid - charge) } else { :nothing_due }
}

pub fn Balance.amount_due(self) -> Money {
  if self is :due(amount) { amount } else { 0 }
}

pub fn Balance.amount_to_refund(self) -> Money {
  if self is :to_refund(amount) { amount } else { 0 }
}

pub fn Balance.summary(self) -> Text {
  match self {
    :nothing_paid => "Nothing paid yet"
    :deposit(amount) => "{dollars(amount)} deposit"
    :due(amount) => "{dollars(amount)} due"
    :nothing_due => "Nothing due"
    :to_refund(amount) => "{dollars(amount)} to refund"
  }
}

expect Balance.before_printing(0, false).summary() == "Nothing paid yet"
expect Balance.before_printing(200, true).summary() == "$200.00 deposit"
expect Balance.before_printing(220, false).summary() == "$220.00 to refund"
expect Balance.after_printing(237.99, 238).summary() == "$0.01 due"
expect Balance.after_printing(238, 238).summary() == "Nothing due"
expect Balance.after_printing(220, 202).summary() == "$18.00 to refund"
