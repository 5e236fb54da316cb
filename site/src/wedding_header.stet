// The top of each screen that's about one wedding.
import locale
import ../../src/weddings { Heading }

pub view WeddingHeader(heading: Heading, children: view()) {
  <title>{heading.details.names}</title>
  <header>
    <hgroup>
      <h1>{heading.details.names}</h1>
      <p>{locale.date(heading.details.date, style: :long)}</p>
    </hgroup>
    <div class="row screen-only">children()</div>
  </header>
}
