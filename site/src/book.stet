// Drawings of albums. They're to scale with each other, and get thicker as pages are added.
import ../../share/orders { Binding }

pub data DrawnBook { binding: Binding, caption: Text = "" }

// Lengths are in hundredths of the shelf's width. An inch is never drawn longer than this, so that
// a small album looks small even by itself.
const longest_inch = 4.3

// Albums that stand side by side, and share one design.
pub view Shelf(books: List<DrawnBook>, title: Str, pages: Int) {
  live widths = books.sum(book => book.binding.size.item.width)
  live tallest = books.map(book => Int(book.binding.size.item.height)).max() else 1
  live inch = min(longest_inch, min(74.0 / F64(max(@widths, 1)), 52.0 / F64(@tallest)))

  <div class="shelf">
    <div class="books">
      for i, book in books key i {
        <figure>
          <Book binding={book.binding} title={title} pages={pages} inch={@inch}/>
          if not book.caption.is_empty() { <figcaption>{book.caption}</figcaption> }
        </figure>
      }
    </div>
  </div>
}

view Book(binding: Binding, title: Str, pages: Int, inch: F64) {
  live size = binding.size.item
  live color = binding.cover.item.color

  <div
    class="book"
    role="img"
    aria-label="{binding.summary()}, {pages} pages"
    style.width="{F64(@size.width) * inch}cqw"
    style.height="{F64(@size.height) * inch}cqw"
    style.font-size="{F64(min(@size.width, @size.height)) * inch / 11.5}cqw"
    style.padding-right="{(0.12 + F64(pages) / 130.0) * inch}cqw"
  >
    <div class="back" style.background-color={@color.css}></div>
    <div class="leaves"></div>
    <div class="front cloth" class.gilt={@color.is_dark} style.background-color={@color.css}>
      <span>{title}</span>
    </div>
  </div>
}
