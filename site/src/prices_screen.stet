// The studio's price list. Everyone can read it, and photographers can change it.
import calls
import icons { Icon }
import extra/data_table
import widgets/dialog
import ../../share/money { dollars }
import ../../share/products { AlbumSize, Cover, Listed }
import ../../src/account
import ../../src/catalog
import ../../src/prices
import ./how_to_pay_form { HowToPaySection }
import ./layout { Shell }
import ./price_forms { CoverEditor, NewCover, NewSize, SizeEditor }

view PricesScreen() at "/prices" in Shell {
  live list = await Server.prices.list()
  live is_staff = await Server.account.is_staff()

  <title>"Prices"</title>
  <header>
    <hgroup>
      <h1>"Prices"</h1>
      <p>
        "An album costs its cover plus its pages. An order keeps the prices that it was placed at."
      </p>
    </hgroup>
  </header>
  if @is_staff and @list.sizes.is_empty() and @list.covers.is_empty() {
    <div class="alert row">
      <p>"Add your own sizes and covers, or begin with a typical list and change it to suit."</p>
      <button class="primary end" on.click={await Server.catalog.add_typical()}>
        "Add a typical price list"
      </button>
    </div>
  }
  <Sizes sizes={@list.sizes} may_edit={@is_staff}/>
  <Covers covers={@list.covers} may_edit={@is_staff}/>
  if @is_staff { <HowToPaySection/> }
}

view Sizes(sizes: List<Listed<AlbumSize>>, may_edit: Bool) {
  var is_adding = false
  live columns = [
    data_table.column("item.name", "Size"),
    data_table.column("item.width", "Width × height"),
    data_table.column("item.page_price", "Main album, per page"),
    data_table.column("item.copy_page_price", "Copy, per page"),
    data_table.actions_column("Change", width: 110),
  ].filter(column => may_edit or not column.is_actions)
  live table = data_table.table(sizes, size => size.id, @columns, is_paged: false)

  <section class="stack">
    <header class="row">
      <h2>"Sizes"</h2>
      if may_edit {
        <button class="end" on.click={@is_adding = true}>"Add a size"</button>
      }
    </header>
    <data_table.Table table={@table} label="Sizes" empty="There are no sizes yet.">
      view cell(size, field) {
        match field {
          "item.name" => <strong>{size.item.name}</strong>
          "item.width" => "{size.item.dimensions()}, {size.item.shape().name}"
          "item.page_price" => "{dollars(size.item.page_price)}"
          "item.copy_page_price" => "{dollars(size.item.copy_page_price)}"
          else => <SizeButtons size={size}/>
        }
      }
    </data_table.Table>
    if @is_adding { <NewSize on.close={@is_adding = false}/> }
  </section>
}

view SizeButtons(size: Listed<AlbumSize>) {
  live decision = calls.deciding_on(size)
  var is_editing = false

  <ProductButtons
    name={size.item.name}
    on.edit={@is_editing = true}
    on.remove={await Server.catalog.remove_size(@decision.seen)}
  />
  if @is_editing { <SizeEditor size={size} on.close={@is_editing = false}/> }
}

view Covers(covers: List<Listed<Cover>>, may_edit: Bool) {
  var is_adding = false

  <section class="stack">
    <header class="row">
      <h2>"Covers"</h2>
      if may_edit {
        <button class="end" on.click={@is_adding = true}>"Add a cover"</button>
      }
    </header>
    if covers.is_empty() { <p class="empty">"There are no covers yet."</p> }
    <ul class="cover-samples">
      for cover in covers { <CoverSample cover={cover} may_edit={may_edit}/> }
    </ul>
    if @is_adding { <NewCover on.close={@is_adding = false}/> }
  </section>
}

view CoverSample(cover: Listed<Cover>, may_edit: Bool) {
  live decision = calls.deciding_on(cover)
  var is_editing = false

  <li>
    <div class="cloth" style.background-color={cover.item.color.css}></div>
    <div class="row">
      <p><strong>{cover.item.label()}</strong> <small>{dollars(cover.item.price)}</small></p>
      if may_edit {
        <ProductButtons
          name={cover.item.label()}
          on.edit={@is_editing = true}
          on.remove={await Server.catalog.remove_cover(@decision.seen)}
        />
      }
    </div>
    if @is_editing {
      <CoverEditor cover={cover} on.close={@is_editing = false}/>
    }
  </li>
}

view ProductButtons(name: Str, on.edit, on.remove) {
  <span class="row-buttons end">
    <button class="ghost icon small" aria-label="Edit {name}" on.click={on.edit()}>
      <Icon name={icons.pencil}/>
    </button>
    <button
      class="ghost icon small"
      aria-label="Remove {name}"
      on.click={
        detail = "Orders that already have it will keep it."
        if await dialog.confirm("Remove {name}?", detail, accept: "Remove", is_destructive: true) {
          await on.remove()
        }
      }
    >
      <Icon name={icons.trash}/>
    </button>
  </span>
}
