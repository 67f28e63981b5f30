// Saved notes that can't be read. They stay in the browser until the coach discards them.

import page { StorageArea }
import storage
import ./rules/squad { Squad }

// Before the squad's slot saves over a text that it can't read, it copies that text here. It saves
// nothing if it can't.
const spare_key = "squad.unread"

pub var texts = find_texts()

live other_tabs = storage.watch("squad", on.outside_change: @texts = find_texts())

// Earlier versions of the page saved in `:local`.
const areas: List<StorageArea> = [:unsent, :local]

fn find_texts() -> List<Text> {
  all = areas.flat_map(area => Storage.keys(area).filter_map(key => unreadable_at(area, key)))
  Set.of(all).keys().sorted()
}

fn unreadable_at(area: StorageArea, key: Str) -> Text? {
  if key != "squad" and not key.starts_with(spare_key) { return none }
  text = try Storage.get(area, key)
  if key == "squad" and Squad.from_saved(text) is not none { none } else { text }
}

// Runs a save of the squad, unless that would lose a text. Returns whether it ran.
pub fn keep_through(save: fn()) -> Bool {
  if not make_way() { return false }
  save()

  // A tab that was frozen may not have heard of the text that it has just saved over.
  if Storage.get(:unsent, spare_key) is some(text) and not @texts.has(text) {
    @texts = find_texts()
  }

  true
}

// The slot has only one spare key, so a second text would take the place of the first. This moves
// the first out of the way, and returns false if there's no room for that.
fn make_way() -> Bool {
  first = Storage.get(:unsent, spare_key) else return true
  if unreadable_at(:unsent, "squad") is none { return true }
  Storage.set(:unsent, "{spare_key}.{page.uuid()}", first) and Storage.set(:unsent, spare_key, none)
}

pub fn discard(text: Str) {
  for area in areas {
    for key in Storage.keys(area) {
      if unreadable_at(area, key) == text { _ = Storage.set(area, key, none) }
    }
  }

  @texts = find_texts()
}
