// Goes inside a customer's form while that differs from what they've saved. A page puts typing back
// after a reload, so without this it would look saved.

pub view UnsavedNotice(children: view()) {
  <div class="alert warning unsaved">
    <p class="consequences" role="status"><strong>"Not saved yet."</strong> children()</p>
    <button type="button" on.click={form.reset()}>"Undo changes"</button>
  </div>
}
