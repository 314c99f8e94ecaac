// The parts that the forms share.
import locale
import page
import widgets/dialog
import ../entries { Hectares }

// A click outside doesn't close it, since that would throw away a form that's half filled.
pub view FormDialog(
  title: Str,
  mistake: Text?,
  children: view(),
  extra_button: view(),
  on.save,
  on.close,
) {
  <dialog.AlertDialog class="form" role="dialog" aria-label={title} on.close={on.close()}>
    <form on.submit={on.save()}>
      <h2>{title}</h2>
      children()
      if mistake is some(message) { <p class="alert danger" role="alert">{message}</p> }
      <footer>
        <span class="aside">extra_button()</span>
        <button type="button" on.click={on.close()}>"Cancel"</button>
        <button class="primary">"Save"</button>
      </footer>
    </form>
  </dialog.AlertDialog>
}

pub view AreaField(label: Str, edit area: Hectares?, hint: Str = "") {
  var id = page.uuid()
  var is_unreadable = false

  // This takes the place of the browser's bubble, which only says that the text isn't valid.
  fn explain() {
    @is_unreadable = true
    Window.focus("area-{@id}")
  }

  <label>
    "{label}, in hectares"
    <input
      id="area-{@id}"
      inputmode="decimal"
      aria-label="{label}, in hectares"
      value={edit @area}
      on.input={@is_unreadable = false}
      on.invalid.prevent={explain()}
    />
    if @is_unreadable {
      <small class="field-error" role="alert">
        "Write just the number, with at most two decimals, as in {locale.number(1.25)}."
      </small>
    }
    if not hint.is_empty() { <small>{hint}</small> }
  </label>
}
