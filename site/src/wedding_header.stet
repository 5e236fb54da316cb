// The top of each screen that's about one wedding.
import locale
import ../../src/state { Part }
import ../../src/weddings { Heading }

// The screen where someone who has this part sees a wedding.
pub fn address_for(part: Part, id: Str) -> Href {
  if part is :couple { "/weddings/{id}/album" } else { "/weddings/{id}/copy" }
}

pub view WeddingHeader(heading: Heading, children: view()) {
  <title>{heading.details.names}</title>
  <header>
    <hgroup>
      <h1>{heading.details.names}</h1>
      <p>{locale.date(heading.details.date, style: :long)}</p>
    </hgroup>
    <div class="row screen-only">children()</div>
  </header>
}
