import test_tabs { BrowserTab, becomes_true, css, open_blank_tab, open_tab, role, wait }
import ../pages {
  choose_copy, column, drag_to, headlines, open_register, open_village, open_year, saved,
  small_village,
}

with test_tabs

test "a secretary goes from the example to a village of her own" {
  tab = open_tab("/")
  tab.click("Start your own")
  tab.type("Name", "Salinas")
  tab.type("First year to plan", "31")
  tab.click("Save")
  expect tab.is_visible("Write the year in full, as in 2030.")
  tab.type("First year to plan", "2031")
  tab.click("Save")
  expect tab.is_visible("Planned from 2031 to 2036") and tab.is_disabled("Add a plot")
  tab.click("All years")
  expect tab.is_visible("There are no plots yet.")
  tab.click("Plan")
  tab.click("Enter the village")

  tab.click("Add a household")
  tab.type("Name", "Apaza")
  tab.type("Agreed share, in hectares", "1")
  tab.click("Save")
  tab.click("Add a plot")
  tab.type("Name", "Loma")
  tab.type("Held by", "Apaza")
  tab.type("Area, in hectares", "1")
  tab.click("Save")
  tab.click("Plan")
  expect headlines(tab) == ["Apaza has no harvest", "The llamas have nowhere to graze"]
  tab.click("Agree: Sow Loma")
  expect column(tab, "sown") == ["Loma"]
}

test "a downloaded copy opens in another browser" {
  tab = open_register()
  tab.click("Download a copy")
  [file] = tab.downloads() else panic("there's one download")
  other = open_tab("/?screen=village", browser: "phone")
  other.add_file("Llica.json", "application/json", file.body)
  other.type(css("input[type=file]"), "Llica.json")
  expect becomes_true(10s, () => other.is_visible("Open Llica?"))
  other.click("Open")
  other.click("Plan")
  expect column(other, "sown") == ["Alto", "Duna"]
}

test "a file that isn't a sound village is refused" {
  tab = open_register()
  broken = json.encode(small_village()).replace(`"resting",`, "")
  tab.add_file("broken.json", "application/json", broken.bytes)
  tab.type(css("input[type=file]"), "broken.json")
  refusal = "That isn't a village file from this page, so nothing was changed."
  expect becomes_true(10s, () => tab.is_visible(refusal))
  expect tab.is_disabled("Undo")
}

test "a saved village that can't be read is reported" {
  tab = open_blank_tab()
  tab.store(:local, "village", "not a village")
  tab.visit("/")
  expect tab.has_text(css("[role=alert].warning"), "couldn't be read")
}

fn salinas() -> Village {
  var village = small_village()
  village.rename("Salinas")
  village
}

test "a copy takes the village's place only if she says so, and opens at its first year" {
  tab = open_village(small_village())
  open_year(tab, 2032)
  tab.click("Village")
  choose_copy(tab, salinas())
  if each(false, true) {
    tab.click("Open")
    tab.click("Plan")
    expect tab.is_visible("To settle for 2030") and tab.has_text(css("h1"), "Salinas")
  } else {
    tab.click("Cancel")
    expect tab.has_text(css("h1"), "Llica") and tab.is_disabled("Undo")
  }
}

// Opens the question or the form that would put Salinas in the village's place. Returns its button.
fn ask_to_replace(tab: BrowserTab, is_copy: Bool) -> Text {
  if is_copy {
    choose_copy(tab, salinas())
    return "Open"
  }

  tab.click("Start a new village")
  tab.type("Name", "Salinas")
  "Save"
}

test "a village isn't replaced if another tab has changed it since she was asked" {
  tab = open_register()
  is_copy = each(true, false)
  finish = ask_to_replace(tab, is_copy)
  other = open_tab("/?screen=village")
  if each(true, false) {
    other.click("Start a new village")
    other.type("Name", "Nueva")
    other.click("Save")
    other.click("Add a household")
    other.type("Name", "Apaza")
    other.type("Agreed share, in hectares", "1")
    other.click("Save")
  } else {
    other.click("All years")
    other.click("2033: Bajo, resting")
    other.click(role(:menuitemradio, "Graze"))
  }

  theirs = saved(other)
  expect theirs != small_village()
  tab.click(finish)
  expect saved(tab) == theirs and tab.has_text(css("body"), "Another tab has changed this")
  if not is_copy { tab.click("Cancel") }

  tab.click(ask_to_replace(tab, is_copy))
  expect saved(tab)?.name == "Salinas"
}

const warning = css("main > .warning")
const add_a_year = css(".span button:nth-child(2)")
const will_be_lost = "The saved village that couldn't be read will be lost too."

// What the warning's button downloads.
fn rescued(tab: BrowserTab) -> List<Text> {
  earlier = tab.downloads().size
  tab.click("Download what was saved")
  tab.downloads()[earlier..].map(file => file.text())
}

test "a village that can't be read outlasts a drag, and is lost only when she's been told" {
  whole = json.encode(small_village())
  damaged: Text = whole[..whole.size - 1]
  tab = open_blank_tab()
  tab.store(:local, "village", damaged)
  tab.visit("/")
  drag_to(tab, "Chullpa", "resting")
  tab.reload()
  expect tab.is_visible(warning) and rescued(tab) == [damaged]
  expect column(tab, "resting").has("Chullpa")

  tab.click("Start your own")
  expect tab.has_text(css("dialog"), will_be_lost)
  tab.click("Cancel")
  expect rescued(tab) == [damaged]
  tab.click("Start your own")
  tab.type("Name", "Nueva")
  tab.click("Save")
  expect not tab.is_visible(warning)
  tab.reload()
  expect not tab.is_visible(warning) and saved(tab)?.name == "Nueva"
}

test "a new village isn't saved over text that can't be read, if that came after she was asked" {
  tab = open_tab("/?screen=village")
  finish = ask_to_replace(tab, each(false, true))
  tab.store(:local, "village", "not a village", is_heard: each(false, true))
  tab.click(finish)
  expect tab.stored(:local, "village") == "not a village"
}

test "the example can't be changed while there's no room to keep what couldn't be read" {
  tab = open_blank_tab()
  tab.store(:local, "village", "not a village")
  tab.visit("/?screen=village")
  tab.set_storage_full(true)
  tab.click(add_a_year)
  expect tab.has_text(css("body"), "There's no room to keep") and tab.is_disabled("Undo")
  tab.set_storage_full(false)
  tab.click(add_a_year)
  tab.reload()
  expect saved(tab) is not none and rescued(tab) == ["not a village"]
}

// Text that can't be read may be saved at any time, even while this tab is frozen or is asking her.
type Step =
  | damage(is_heard: Bool)
  | change
  | undo
  | redo
  | reload
  | fill_storage(Bool)
  | replace(is_copy: Bool, is_damaged_meanwhile: Bool)

type Steps = List<Step> where it.size <= 8

fn click_if_enabled(tab: BrowserTab, button: Str) {
  if tab.is_enabled(button) { tab.click(button) }
}

test "whatever she does, text that can't be read is kept until she's told that it will be lost" (
  steps: Steps,
) {
  set_time_limit(2m)
  tab = open_register()
  var kept = List<Text>()
  for at, step in steps {
    damaged = " \{\"name\": \"Queñua {at}\"\n"
    match step {
      :damage(is_heard) => if saved(tab) is not none {
        tab.store(:local, "village", damaged, is_heard: is_heard)
        kept.push(damaged)
      }
      :change => tab.click(add_a_year)
      :undo => click_if_enabled(tab, "Undo")
      :redo => click_if_enabled(tab, "Redo")
      :reload => tab.reload()
      :fill_storage(is_full) => tab.set_storage_full(is_full)
      :replace(is_copy, is_damaged_meanwhile) => {
        finish = ask_to_replace(tab, is_copy)
        is_told = tab.has_text(css("dialog"), will_be_lost)
        if is_damaged_meanwhile and kept.is_empty() {
          tab.store(:local, "village", damaged, is_heard: false)
          kept.push(damaged)
        }

        before = tab.stored(:local, "village")
        tab.click(finish)
        if tab.stored(:local, "village") != before and is_told { kept.clear() }
        if tab.count(css("dialog[open]")) > 0 { tab.click("Cancel") }
      }
    }

    wait(10s)
  }

  tab.reload()
  expect tab.is_visible(warning) == (not kept.is_empty())
  if not kept.is_empty() { expect Set.of(rescued(tab)) == Set.of(kept) }
}
