// The couple's bill, or a relative's, on the screen where they order.
import ../../src/own_bill { MyBill }
import ./bill_parts { BillFigures, Entries }

pub view OwnBillPanel(bill: MyBill) {
  <div class="columns">
    <section class="stack">
      <h2>"Your bill"</h2>
      <BillFigures charge={bill.charge} paid={bill.paid} balance={bill.balance}/>
      if not bill.how_to_pay.is_blank() {
        <div><strong>"How to pay"</strong><p class="how-to-pay as-typed">{bill.how_to_pay}</p></div>
      }
      <Entries entries={bill.entries}/>
    </section>
  </div>
}
