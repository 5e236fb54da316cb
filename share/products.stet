// What the studio sells. The page and the server both use these types, and a form shows the message
// that follows each `where`.
import json { Json }

pub type Money = Decimal(2)

pub type Price = Money where 0 <= it <= 10_000, "Enter a price from 0 to 10,000."
pub type Inches = Int where 2 <= it <= 30, "Enter a whole number of inches, from 2 to 30."

pub type ProductName = Text
  where not it.is_blank() and it.char_count() <= 40, "Enter a name of up to 40 characters."

// A design can be scaled to another size, but only to one of the same shape.
pub type Shape = square | landscape | portrait

// A main album's pages have to be designed, and a copy's only have to be printed.
pub data AlbumSize {
  name: ProductName,
  width: Inches,
  height: Inches,
  page_price: Price,
  copy_page_price: Price,
} where copy_page_price < page_price, "A copy's page has to cost less than a main album's."

pub AlbumSize is Json

pub fn AlbumSize.shape(self) -> Shape {
  if @width == @height { :square } else if @width > @height { :landscape } else { :portrait }
}

pub fn AlbumSize.dimensions(self) -> Text { "{@width} × {@height} in" }

// A size or a cover, with its id in the price list.
pub data Listed<T> { key id: Text, item: T }

pub data PriceList { sizes: List<Listed<AlbumSize>> }
