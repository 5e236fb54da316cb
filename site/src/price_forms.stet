// The dialogs in which a photographer adds or edits a size or a cover.
import editing { Draft }
import ../../share/products { AlbumSize, Cover, CoverColor, Listed }
import ../../src/catalog
import ./layout { Field, FormButtons, FormDialog }

pub view NewSize(on.close) {
  var draft = Draft<AlbumSize>.blank()

  <FormDialog title="Add a size" on.close={on.close()}>
    <form
      edits={edit @draft}
      key={1}
      on.submit={
        await Server.catalog.add_size(form)
        on.close()
      }
    >
      <SizeFields size={edit @draft}/>
      <FormButtons accept="Add" on.cancel={on.close()}/>
    </form>
  </FormDialog>
}

pub view SizeEditor(size: Listed<AlbumSize>, on.close) {
  var draft = Draft.of(size.item)

  <FormDialog title="Edit a size" on.close={on.close()}>
    <form
      edits={edit @draft}
      key={size.id}
      on.submit={
        await Server.catalog.change_size(size.id, form)
        on.close()
      }
    >
      <SizeFields size={edit @draft}/>
      <FormButtons accept="Save" on.cancel={on.close()}/>
    </form>
  </FormDialog>
}

view SizeFields(edit size: Draft<AlbumSize>) {
  <Field label="Name" value={edit @size.name} required autofocus/>
  <div class="pair">
    <Field label="Width (in)" inputmode="numeric" value={edit @size.width} required/>
    <Field label="Height (in)" inputmode="numeric" value={edit @size.height} required/>
    <Field label="Main album page ($)" inputmode="decimal" value={edit @size.page_price} required/>
    <Field label="Copy page ($)" inputmode="decimal" value={edit @size.copy_page_price} required/>
  </div>
}

pub view NewCover(on.close) {
  var draft = Draft<Cover>.blank().preset((edit cover) => cover.color.set(:ivory))

  <FormDialog title="Add a cover" on.close={on.close()}>
    <form
      edits={edit @draft}
      key={1}
      on.submit={
        await Server.catalog.add_cover(form)
        on.close()
      }
    >
      <CoverFields cover={edit @draft}/>
      <FormButtons accept="Add" on.cancel={on.close()}/>
    </form>
  </FormDialog>
}

pub view CoverEditor(cover: Listed<Cover>, on.close) {
  var draft = Draft.of(cover.item)

  <FormDialog title="Edit a cover" on.close={on.close()}>
    <form
      edits={edit @draft}
      key={cover.id}
      on.submit={
        await Server.catalog.change_cover(cover.id, form)
        on.close()
      }
    >
      <CoverFields cover={edit @draft}/>
      <FormButtons accept="Save" on.cancel={on.close()}/>
    </form>
  </FormDialog>
}

view CoverFields(edit cover: Draft<Cover>) {
  <Field label="Name" value={edit @cover.name} required autofocus/>
  <div class="pair">
    <label>
      "Color"
      <select value={edit @cover.color}>
        for color in CoverColor.all { <option value={color.name}>{color.label}</option> }
      </select>
    </label>
    <Field label="Price ($)" inputmode="decimal" value={edit @cover.price} required/>
  </div>
  if @cover.color.value() is some(color) {
    <div class="cloth" style.background-color={color.css}></div>
  }
}
