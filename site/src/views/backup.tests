import test_tabs { BrowserTab, css, open_tab }
import ../testing/page_steps { answer, note_of, open_file, open_note, open_with }

with test_tabs

test "a backup carries the notes and their marks to another browser" {
  first = open_with(["Maya found Leo. Sam too."])
  first.click(css(".checks li:first-child .ghost"))
  first.click("Squad menu")
  first.click("Backup")
  first.click("Save a backup")

  second = open_tab("/", browser: "laptop")
  open_file(second, first.downloads()[0].text())
  expect second.value("Note") == "Maya found Leo. Sam too."
  expect second.texts(css(".slip")) == ["Sam"] and second.count(css(".player")) == 5
}

test "a backup carries the coach's answers" {
  first = open_with(["Her save was superb. She should work on her throws."])
  answer(first, :compliment, "Yes")
  answer(first, :advice, "Yes")
  first.click("Squad menu")
  first.click("Backup")
  first.click("Save a backup")

  second = open_tab("/", browser: "laptop")
  open_file(second, first.downloads()[0].text())
  expect second.texts(css(".progress")) == ["1 of 5 ready"]
}

test "any other file is refused" {
  tab = open_with(["Hello."])
  open_file(tab, each("\{}", `{"player_notes":{"notes":"Maya scored."}}`))
  expect tab.is_visible("That file isn’t a backup from this page.")
  tab.click("Close")
  expect tab.value("Note") == "Hello."
}

fn names(tab: BrowserTab) -> List<Text> { tab.texts(css(".player b")) }

fn ask_to_remove(tab: BrowserTab, name: Str) {
  open_note(tab, name)
  tab.click("Edit player")
  tab.click("Remove")
}

test "removing a player who has a note asks first, and offers a backup" {
  tab = open_with(["Maya scored at Oakwood."])
  ask_to_remove(tab, "Ava")
  expect names(tab) == ["Maya", "Leo", "Sam", "James"]
  ask_to_remove(tab, "Maya")
  expect names(tab).has("Maya")
  tab.click(css("[role=alertdialog] button", text: "Cancel"))
  expect names(tab).has("Maya")

  for label in ["Remove", "Save a backup", "Remove Maya"] { tab.click(label) }
  tab.reload()
  expect names(tab) == ["Leo", "Sam", "James"]
  open_file(tab, tab.downloads()[0].text())
  expect note_of(tab, "Maya") == "Maya scored at Oakwood."
}

test "a backup can be saved on the way to a new squad" {
  tab = open_with(["Maya scored at Oakwood."])
  tab.click("Squad menu")
  tab.click("Start a new squad")
  tab.type("Players", "Ben Ito, he")
  tab.click("Save a backup")
  expect tab.texts(css(".preview span")) == ["Ben Ito"]
  tab.click("Start with 1 player")
  open_file(tab, tab.downloads()[0].text())
  expect names(tab).size == 5 and note_of(tab, "Maya") == "Maya scored at Oakwood."
}

// Each way to lose a note that Undo can't bring back after a reload.
type Way = remove_player | start_squad | open_backup

test "before any note is dropped, a backup of it is on offer, and saving one changes nothing" {
  (way, note) = (each(Way.all), each("Maya scored.", " x\n", "🙂", "---"))
  tab = open_with([note])
  squad = tab.stored(:unsent, "squad") else panic("it was just stored")
  if way == :remove_player {
    tab.click("Edit player")
    tab.type("Nickname", "Bee")
    tab.click("Remove")
  } else {
    tab.click("Squad menu")
    tab.click(if way == :start_squad { "Start a new squad" } else { "Backup" })
  }

  if way == :start_squad {
    for field in ["Team", "Sign-off", "Players"] { tab.type(field, "Bee") }
    tab.click("he/him")
  }

  before = tab.screen()
  tab.click("Save a backup")
  expect tab.downloads().map(file => file.text()) == ["\{\"player_notes\":{squad}}"]
  expect tab.screen() == before and tab.stored(:unsent, "squad") == squad
  match way {
    :remove_player => {
      tab.press("escape")
      expect tab.value("Nickname") == "Bee"
    }
    :start_squad => {
      expect ["Team", "Sign-off", "Players"].all(field => tab.value(field) == "Bee")
      expect tab.attribute("he/him", "aria-pressed") == "true"
    }
    :open_backup => {}
  }
}
