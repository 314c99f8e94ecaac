// Starting a new village, and keeping a copy of one in a file, even one that can't be read.
import browser
import icons { Icon }
import json
import router
import uploads
import widgets/dialog
import widgets/toasts
import ../as_seen
import ../desk
import ../entries
import ../rescue
import ../rules/village { Village }
import ./forms { FormDialog }

const years_at_first = 6

fn download() {
  Files.download(File([json.encode(desk.village)], "{desk.village.name}.json"))
}

const unreadable_is_lost = "The saved village that couldn't be read will be lost too."

fn download_unreadable() {
  for text in rescue.texts() { Files.download(File([text], "Unreadable village.json")) }
}

pub view UnreadableWarning() {
  <div class="alert warning unreadable" role="alert">
    <p>
      "The village that was saved in this browser couldn't be read, so the example has taken its place. What was saved is kept until you start a new village, or open a copy from the Village screen."
    </p>
    <button class="screen-only" on.click={download_unreadable()}>
      <Icon name={icons.download}/>"Download what was saved"
    </button>
  </div>
}

// The village in a file that's been read, until she says whether to open it.
var offered: Village? = none

action read_file(file: File) {
  skip if running

  @offered = json.try_decode<Village>(await Files.read_text(file) else "")
  if @offered is none {
    toasts.show("That isn't a village file from this page, so nothing was changed.", kind: :error)
  }
}

// The file button is redrawn after each choice, which would cancel a question asked by its action.
task ask_to_open {
  run while @offered is not none

  (loss, other) = (copy as_seen.at_stake, copy (@offered else return))
  var detail = "It takes the place of {loss.village.name} in this browser."
  if loss.has_unreadable { detail.add(" {unreadable_is_lost}") }
  if await dialog.confirm("Open {other.name}?", detail: detail, accept: "Open") {
    as_seen.replace_village(loss, other)
  }

  @offered = none
}

pub view Keeping() {
  <section class="ledger">
    <header><h2>"Keeping it safe"</h2></header>
    <p class="muted">
      "The village is saved only in this browser. Download a copy to keep it, or to pass it on."
    </p>
    <div class="row">
      <button on.click={download()}><Icon name={icons.download}/>"Download a copy"</button>
      <uploads.FileButton
        accept=".json"
        multiple={false}
        on.files={for file in value { read_file(file) }}
      >
        <Icon name={icons.folder_open}/>"Open a copy"
      </uploads.FileButton>
      <NewVillageButton label="Start a new village"/>
    </div>
  </section>
}

pub view NewVillageButton(label: Str) {
  var is_open = false

  <button class="new-village" on.click={@is_open = true}>{label}</button>
  if @is_open { <NewVillageForm on.close={@is_open = false}/> }
}

view NewVillageForm(on.close) {
  var loss = as_seen.at_stake
  var name = ""
  var first_year: Int? = desk.this_year
  var mistake: Text? = none

  fn save() {
    fresh = Village(
      entries.name(@name, [], "village"),
      entries.year(@first_year),
      years_at_first,
    ) catch found {
      @mistake = found.message
      return
    }

    if not as_seen.replace_village(@loss, fresh) { return }
    on.close()
    router.push("?screen=village")
  }

  <FormDialog title="A new village" mistake={@mistake} on.save={save()} on.close={on.close()}>
    <label>"Name" <input autofocus value={edit @name}/></label>
    <label>"First year to plan" <input inputmode="numeric" value={edit @first_year}/></label>
    <p class="muted">
      "This takes the place of {@loss.village.name}. To keep that, cancel and download a copy from the Village screen."
    </p>
    if @loss.has_unreadable { <p class="alert warning">{unreadable_is_lost}</p> }
  </FormDialog>
}
