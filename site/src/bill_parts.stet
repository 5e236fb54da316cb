// The parts of a bill that a photographer and a customer both see.
import locale
import ../../share/bills { Balance, Delivery, Handover, Way }
import ../../share/money { dollars }
import ../../share/products { Money }
import ../../src/billing { EntryLine }

table tone(balance: Balance) -> Literal {
  :due(_)       => "warning"
  :to_refund(_) => "primary"
  :nothing_due  => "success"
  else          => "neutral"
}

pub view BalanceBadge(balance: Balance) {
  <span class="badge balance {tone(balance)}">{balance.summary()}</span>
}

// For the banner on a customer's order, since on a phone their bill is far below it.
pub view BalanceLine(balance: Balance) {
  <strong class="own-balance">"Your balance: {balance.summary()}"</strong>
}

pub view BillFigures(charge: Money?, paid: Money, balance: Balance) {
  <dl class="stats figures">
    if charge is some(amount) { <div><dt>"Charged"</dt><dd>{dollars(amount)}</dd></div> }
    <div><dt>"Paid"</dt><dd>{dollars(paid)}</dd></div>
    <div><dt>"Balance"</dt><dd>{balance.summary()}</dd></div>
  </dl>
}

pub view Entries(entries: List<EntryLine>) {
  if not entries.is_empty() {
    <ul class="list entries" aria-label="Payments and refunds">
      for i, entry in entries key i {
        <li>
          <div>
            <strong>"{entry.kind.label} of {dollars(entry.amount)}"</strong>
            if not entry.note.is_blank() { <small class="note">{entry.note}</small> }
            <small>"Recorded by {entry.by} on {locale.date_time(entry.at)}"</small>
          </div>
        </li>
      }
    </ul>
  }
}

pub fn choice_label(delivery: Delivery?) -> Str {
  match delivery {
    none => "Not chosen"
    some(:collect) => "To collect"
    some(:mail(_)) => "To mail"
  }
}

pub fn way_label(way: Way) -> Str {
  if way is :collected { "Collected" } else { "Mailed" }
}

pub view HandedOver(handover: Handover, delivery: Delivery?) {
  <p><strong>"{way_label(handover.way)} on {locale.date_time(handover.at)}"</strong></p>
  if handover.way is :mailed(tracking) {
    if delivery is some(:mail(address)) { <p class="address as-typed">{address}</p> }
    if not tracking.is_blank() { <p class="as-typed">"Tracking number: {tracking}"</p> }
  }
}
