// Amounts are worded here, so that the page, a refusal and an email all agree.
import ./products { Money }

pub fn dollars(amount: Money) -> Text {
  cents = amount.units.abs()
  sign = if amount < 0 { "−" } else { "" }
  "{sign}${(cents / 100).with_commas()}.{(cents % 100).zero_pad(2)}"
}

expect dollars(0) == "$0.00"
expect dollars(1234.05) == "$1,234.05"
expect dollars(-0.50) == "−$0.50"
