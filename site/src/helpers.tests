// What the page tests share.

import json
import test_tabs { BrowserTab, css, open_tab }
import ./rules/checklist { Need }
import ./rules/fixtures { squad_with }

// Opens a squad of Maya, Leo, Sam, Ava and James, with these notes. Maya and Ava are sisters.
pub fn open_with(notes: [Str]) -> BrowserTab {
  tab = open_tab("/")
  tab.store(:unsent, "squad", json.encode(squad_with(notes)))
  tab.reload()
  tab
}

pub fn open_note(tab: BrowserTab, name: Str) { tab.click(css(".player b", text: name)) }

pub fn note_of(tab: BrowserTab, name: Str) -> Text {
  open_note(tab, name)
  tab.value("Note")
}

// Picks each of these words that the page is asking about.
pub fn choose_words(tab: BrowserTab, wanted: [Str]) {
  for word in wanted {
    choice = css(".choices button", text: word)
    if tab.is_visible(choice) { tab.click(choice) }
  }
}

// Answers the question that's asked for this need.
pub fn answer(tab: BrowserTab, need: Need, label: Str) {
  tab.click(css(".checks .need-{need.name} button", text: label))
}
