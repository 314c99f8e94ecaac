// Keeps a saved village that can't be read, so that the secretary can still download it. The
// example takes its place on the desk, and would otherwise be saved over it.
import json { Json }
import storage
import widgets/toasts
import ./desk

data Unreadable is Json { texts: List<Text> = [] }

live kept = storage.slot("unreadable", Unreadable {})

pub live is_needed = desk.is_unreadable or not @kept.value.texts.is_empty()

// Each saved text that couldn't be read, just as it was.
pub fn texts() -> List<Text> {
  @kept.read_again()
  var found = copy @kept.value.texts
  if desk.unreadable_text() is some(text) and not found.has(text) { found.push(text) }

  found
}

// Moves any such text out of the way of a save. It returns false, and says so, if there's no room.
pub fn set_aside() -> Bool {
  if desk.unreadable_text() is none { return true }
  @kept.set(Unreadable { texts: texts() })
  if @kept.has_failed {
    toasts.show(
      "There's no room to keep the village that couldn't be read, so nothing was saved.",
      kind: :error,
    )
  }

  not @kept.has_failed
}

pub fn forget() { @kept.set(Unreadable {}) }
