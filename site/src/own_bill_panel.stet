// The couple's bill, or a relative's, on the screen where they order.
import ../../src/own_bill { MyBill }
import ./bill_parts { BillFigures, Entries, HandedOver }
import ./delivery_form { DeliveryForm }

pub view OwnBillPanel(wedding_id: Text, bill: MyBill) {
  <div class="columns">
    <section class="stack">
      <h2>"Your bill"</h2>
      <BillFigures charge={bill.charge} paid={bill.paid} balance={bill.balance}/>
      if not bill.how_to_pay.is_blank() {
        <div><strong>"How to pay"</strong><p class="how-to-pay as-typed">{bill.how_to_pay}</p></div>
      }
      <Entries entries={bill.entries}/>
    </section>
    if bill.has_books or bill.delivery is not none {
      <section class="stack delivery">
        <h2>"Delivery"</h2>
        if bill.handover is some(done) {
          <HandedOver handover={done} delivery={bill.delivery}/>
        } else {
          <DeliveryForm wedding_id={wedding_id} delivery={bill.delivery}/>
        }
      </section>
    }
  </div>
}
