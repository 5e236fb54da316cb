// Where a photographer tells every customer how to pay.
import editing { Draft }
import widgets/toasts
import ../../share/bills { HowToPay }
import ../../src/billing

pub view HowToPaySection() {
  live saved = Server.billing.how_to_pay()

  <section class="stack">
    <h2>"How to pay"</h2>
    if @saved is some(text) {
      <HowToPayForm text={text}/>
    } else if @saved.failure is some(error) {
      <p class="alert danger">{error.message}</p>
    }
  </section>
}

view HowToPayForm(text: HowToPay) {
  var draft = Draft.of(text)

  <form
    edits={edit @draft}
    key={1}
    on.submit={
      await Server.billing.set_how_to_pay(form)
      toasts.show("Your instructions have been saved.", kind: :success)
    }
  >
    <div>
      <label>
        "Instructions"
        <textarea value={edit @draft} placeholder="Checks to…"></textarea>
      </label>
    </div>
    <p class="muted">"Customers see this beside their bill, and in the email when money is due."</p>
    <footer><button>"Save instructions"</button></footer>
  </form>
}
