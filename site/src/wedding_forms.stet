// The dialogs in which a photographer adds or edits a wedding.
import editing { Draft }
import router
import ../../src/weddings { Details, Heading }
import ./layout { Field, FormButtons, FormDialog }

pub view NewWedding(on.close) {
  var draft = Draft<Details>.blank()

  <FormDialog title="Add a wedding" on.close={on.close()}>
    <form
      edits={edit @draft}
      key={1}
      on.submit={
        id = await Server.weddings.add(form)
        router.push("/weddings/{id}")
      }
    >
      <WeddingFields details={edit @draft}/>
      <FormButtons accept="Add" on.cancel={on.close()}/>
    </form>
  </FormDialog>
}

pub view WeddingEditor(heading: Heading, on.close) {
  var draft = Draft.of(heading.details)

  <FormDialog title="Edit this wedding" on.close={on.close()}>
    <form
      edits={edit @draft}
      key={heading.id}
      on.submit={
        await Server.weddings.change(heading.id, form)
        on.close()
      }
    >
      <WeddingFields details={edit @draft}/>
      <FormButtons accept="Save" on.cancel={on.close()}/>
    </form>
  </FormDialog>
}

view WeddingFields(edit details: Draft<Details>) {
  <Field
    label="The couple"
    placeholder="Maya & Tom"
    value={edit @details.names}
    required
    autofocus
  />
  <Field label="Wedding day" type="date" value={edit @details.date} required/>
}
