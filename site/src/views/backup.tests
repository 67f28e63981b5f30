import test_tabs { BrowserTab, css, open_tab }
import ../helpers { open_with }

with test_tabs

fn open_file(tab: BrowserTab, text: Str) {
  tab.click("Squad menu")
  tab.click("Backup")
  tab.add_file("squad.json", "application/json", text.bytes)
  tab.type(css("input[type=file]"), "squad.json")
}

test "a backup carries the notes and their marks to another browser" {
  first = open_with(["Maya found Leo. Sam too."])
  first.click(css(".checks li:first-child .ghost"))
  first.click("Squad menu")
  first.click("Backup")
  first.click("Save a backup")

  second = open_tab("/", browser: "laptop")
  open_file(second, first.downloads()[0].text())
  expect second.value("Note") == "Maya found Leo. Sam too."
  expect second.texts(css(".slip")) == ["Sam"] and second.count(css(".player")) == 5
}

test "a backup carries the coach's answers" {
  first = open_with(["Her save was superb. She should work on her throws."])
  first.click("Yes")
  first.click("Squad menu")
  first.click("Backup")
  first.click("Save a backup")

  second = open_tab("/", browser: "laptop")
  open_file(second, first.downloads()[0].text())
  expect second.texts(css(".progress")) == ["1 of 5 ready"]
}

test "any other file is refused" {
  tab = open_with(["Hello."])
  open_file(tab, "\{}")
  expect tab.is_visible("That file isn’t a backup from this page.")
  tab.click("Close")
  expect tab.value("Note") == "Hello."
}
