// What the page tests share.

import json
import test_tabs { BrowserTab, css, open_tab, wait }
import ../rules/bookends { End }
import ../rules/checklist { Need }
import ./fixtures { squad_with }

// Opens a squad of Maya, Leo, Sam, Ava and James, with these notes. Maya and Ava are sisters.
pub fn open_with(notes: [Str]) -> BrowserTab {
  tab = open_tab("/")
  tab.store(:unsent, "squad", json.encode(squad_with(notes)))
  tab.reload()
  tab
}

pub fn open_note(tab: BrowserTab, name: Str) { tab.click(css(".player b", text: name)) }

pub fn note_of(tab: BrowserTab, name: Str) -> Text {
  open_note(tab, name)
  tab.value("Note")
}

// The next sentence moves up under the pointer, where a quick press would count as a double one.
pub fn click_offer(tab: BrowserTab, sentence: Str) {
  tab.click(css(".offer .sentence", text: sentence))
  wait(1s)
}

// Picks each of these words that the page is asking about.
pub fn choose_words(tab: BrowserTab, wanted: [Str]) {
  for word in wanted {
    choice = css(".choices button", text: word)
    if tab.is_visible(choice) { tab.click(choice) }
  }
}

pub fn choices(tab: BrowserTab) -> List<Text> { tab.texts(css(".choices button")) }

// Gives these answers to the questions in turn, and can't finish before the last.
pub fn reply(tab: BrowserTab, answers: [Str], finish: Str = "Use these words") {
  expect tab.count(css(".choices")) == answers.size
  expect tab.count(css(".choices [aria-pressed=true]")) == 0
  for at, word in answers {
    expect tab.is_disabled(finish)
    tab.click(css(".choices:nth-of-type({at + 1}) button", text: word))
  }

  tab.click(finish)
}

// The words that are flagged in the open note, and in its opening and closing.
pub fn flagged_words(tab: BrowserTab) -> List<Text> { tab.texts(css(".slip")) }

// Answers the question that's asked for this need.
pub fn answer(tab: BrowserTab, need: Need, label: Str) {
  tab.click(css(".checks .need-{need.name} button", text: label))
}

// Opens the dialog for the opening or the closing, from the open note, and types this in it.
pub fn draft_bookend(tab: BrowserTab, end: End, text: Str) {
  add = "Add everyone’s {end.name}"
  tab.click(if tab.is_visible(add) { add } else { "Edit the {end.name}" })
  tab.type(end.title, text)
}

pub fn save_bookend(tab: BrowserTab, end: End, text: Str) {
  draft_bookend(tab, end, text)
  tab.click("Save")
}

// The opening and the closing that show round this player's note.
pub fn bookends_of(tab: BrowserTab, name: Str) -> List<Text> {
  open_note(tab, name)
  tab.texts(css(".bookend .text"))
}

pub fn add_players(tab: BrowserTab, list: Str) {
  tab.click("Add players")
  tab.type("Players", list)
  tab.click(css("dialog button.primary"))
}

pub fn start_squad(tab: BrowserTab, list: Str) {
  tab.click("Squad menu")
  tab.click("Start a new squad")
  tab.type("Players", list)
  tab.click(css("dialog button.primary"))
}

pub fn open_file(tab: BrowserTab, text: Str) {
  tab.click("Squad menu")
  tab.click("Backup")
  tab.add_file("squad.json", "application/json", text.bytes)
  tab.type(css("input[type=file]"), "squad.json")
}
