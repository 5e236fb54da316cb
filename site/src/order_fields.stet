// The parts that the couple's form and a relative's have in common.
import editing { Draft }
import ../../share/money { dollars }
import ../../share/products { AlbumSize, Cover, Listed, Money }

pub view SizePicker(sizes: List<Listed<AlbumSize>>, is_copy: Bool, edit chosen: Draft<Text>) {
  <fieldset>
    <legend>"Size"</legend>
    <div class="choices">
      for size in sizes {
        AlbumSize { name, width, height, page_price, copy_page_price } = size.item
        <label class="choice">
          <input type="radio" aria-label={name} value={size.id} checked={edit @chosen}/>
          <span class="outline">
            <span
              style.width="{min(width, 14) * 2}px"
              style.aspect-ratio="{width} / {height}"
            ></span>
          </span>
          <span>
            <strong>{name}</strong>
            <small>{size.item.dimensions()}</small>
            <small>"{dollars(if is_copy { copy_page_price } else { page_price })} a page"</small>
          </span>
        </label>
      }
    </div>
  </fieldset>
}

pub view CoverPicker(covers: List<Listed<Cover>>, edit chosen: Draft<Text>) {
  <fieldset>
    <legend>"Cover"</legend>
    <div class="choices">
      for cover in covers {
        <label class="choice">
          <input
            type="radio"
            aria-label={cover.item.label()}
            value={cover.id}
            checked={edit @chosen}
          />
          <span class="swatch cloth" style.background-color={cover.item.color.css}></span>
          <span>
            <strong>{cover.item.label()}</strong> <small>{dollars(cover.item.price)}</small>
          </span>
        </label>
      }
    </div>
  </fieldset>
}

// How a price is made up.
pub view PriceBreakdown(
  cover: Cover,
  pages: Int,
  page_price: Money,
  quantity: Int = 1,
  total: Money,
) {
  <dl class="breakdown">
    <div>
      <dt>"{pages} pages at {dollars(page_price)}"</dt><dd>{dollars(page_price * pages)}</dd>
    </div>
    <div><dt>"{cover.label()} cover"</dt><dd>{dollars(cover.price)}</dd></div>
    if quantity > 1 { <div><dt>"Copies"</dt><dd>"× {quantity}"</dd></div> }
    <div class="total"><dt>"Total"</dt><dd>{dollars(total)}</dd></div>
  </dl>
}
