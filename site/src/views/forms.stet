// The parts that the forms share.
import widgets/dialog
import ../entries { Hectares }

// A click outside doesn't close it, since that would throw away a form that's half filled.
pub view FormDialog(
  title: Str,
  mistake: Text?,
  children: view(),
  extra_button: view(),
  on.save,
  on.close,
) {
  <dialog.AlertDialog class="form" role="dialog" aria-label={title} on.close={on.close()}>
    <form on.submit={on.save()}>
      <h2>{title}</h2>
      children()
      if mistake is some(message) { <p class="alert danger" role="alert">{message}</p> }
      <footer>
        <span class="aside">extra_button()</span>
        <button type="button" on.click={on.close()}>"Cancel"</button>
        <button class="primary">"Save"</button>
      </footer>
    </form>
  </dialog.AlertDialog>
}

pub view AreaField(label: Str, edit area: Hectares?, hint: Str = "") {
  <label>
    "{label}, in hectares"
    <input inputmode="decimal" aria-label="{label}, in hectares" value={edit @area}/>
    if not hint.is_empty() { <small>{hint}</small> }
  </label>
}
