// What the studio sells. The page and the server both use these types, and a form shows the message
// that follows each `where`.
import fields { Fields }
import json { Json }
import unicode

pub type Money = Decimal(2)

pub type Price = Money where 0 <= it <= 10_000, "Enter a price from 0 to 10,000."
pub type Inches = Int where 2 <= it <= 30, "Enter a whole number of inches, from 2 to 30."

pub type ProductName = Text
  where not it.is_blank() and it.char_count() <= 40, "Enter a name of up to 40 characters."

// A design can be scaled to another size, but only to one of the same shape.
pub type Shape = square | landscape | portrait

// A main album's pages have to be designed, and a copy's only have to be printed.
pub data AlbumSize {
  name: ProductName,
  width: Inches,
  height: Inches,
  page_price: Price,
  copy_page_price: Price,
} where copy_page_price < page_price, "A copy's page has to cost less than a main album's."

pub AlbumSize is Json, Fields

pub fn AlbumSize.shape(self) -> Shape {
  claim (result is :landscape) == (@width > @height)
  claim (result is :portrait) == (@width < @height)

  if @width == @height { :square } else if @width > @height { :landscape } else { :portrait }
}

pub fn AlbumSize.dimensions(self) -> Text { "{@width} × {@height} in" }

// This goes by what a customer would see, and not by id, since the studio can edit an entry into
// something else, or remove one and add it again.
pub fn AlbumSize.is_same_as(self, other: AlbumSize) -> Bool {
  @name == other.name and @width == other.width and @height == other.height
}

// Takes each of `other`'s prices that's lower, if it's the same size. A copy needs the main album's
// price too, or its buyer would be shown more of a saving than there is.
pub fn AlbumSize.lowered_to(self, other: AlbumSize) -> AlbumSize {
  if not @is_same_as(other) { return self }
  AlbumSize {
    ..self,
    page_price: min(@page_price, other.page_price),
    copy_page_price: min(@copy_page_price, other.copy_page_price),
  }
}

pub table CoverColor | label: Str | css: Literal | is_dark: Bool {
  ivory              | "Ivory"    | "#efe7d6"    | false
  oat                | "Oat"      | "#d3c2a3"    | false
  blush              | "Blush"    | "#e5bfb8"    | false
  sage               | "Sage"     | "#a9b79c"    | false
  mist               | "Mist"     | "#b4c2cc"    | false
  cognac             | "Cognac"   | "#8c5230"    | true
  wine               | "Wine"     | "#6b2437"    | true
  forest             | "Forest"   | "#2f4a3c"    | true
  navy               | "Navy"     | "#26344f"    | true
  charcoal           | "Charcoal" | "#37353a"    | true
}

pub data Cover { name: ProductName, color: CoverColor, price: Price }

pub Cover is Json

// What a cover is called wherever it's shown, since its name alone may not say which color to make.
pub fn Cover.label(self) -> Text {
  starts_with_color = unicode.words(@name).first()?.equals_no_case_ascii(@color.label) else false
  if starts_with_color { @name } else { "{@name} ({@color.label})" }
}

pub fn Cover.is_same_as(self, other: Cover) -> Bool {
  @name == other.name and @color == other.color
}

pub fn Cover.lowered_to(self, other: Cover) -> Cover {
  if @is_same_as(other) { Cover { ..self, price: min(@price, other.price) } } else { self }
}

// A size or a cover, with its id in the price list.
pub data Listed<T> { key id: Text, item: T }

pub Listed<T: Fields> is Fields
pub Listed<T: Json> is Json

pub data PriceList { sizes: List<Listed<AlbumSize>>, covers: List<Listed<Cover>> }
