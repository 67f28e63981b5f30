import test_tabs { css, in_row, open_blank_tab, open_tab }
import ./helpers { note_of, open_note, open_with }

with test_tabs

test "a coach pastes a roster in place of the sample" {
  tab = open_tab("/")
  tab.click("Start your own squad")
  expect tab.is_disabled("Start with 0 players")
  tab.type("Team", "Otters")
  tab.type("Players", "Ana Cruz, she\nBen Cruz\nCy")
  tab.click(in_row("Ben Cruz", "he/him"))
  tab.click("Start with 3 players")

  expect tab.texts(css(".who")) == ["Ana sibling of Ben", "Ben sibling of Ana", "Cy"]
  expect tab.is_visible("Otters")
    and tab.is_visible("For Ana Cruz")
    and tab.count(css(".banner")) == 0
  open_note(tab, "Ben")
  expect tab.texts(css(".paper .badge")) == ["he/him"]
}

test "a new squad warns that it replaces the notes, and can be undone" {
  tab = open_with(["Hello."])
  tab.click("Squad menu")
  tab.click("Start a new squad")
  expect tab.is_visible("This replaces the squad that’s here, and all of its notes.")
  tab.type("Players", "Ana")
  tab.click("Start with 1 player")
  expect tab.value("Note") == ""
  tab.click("Undo")
  expect note_of(tab, "Maya") == "Hello."
}

test "a player who joins late is caught in the notes that were already written" {
  tab = open_with(["Nia is quick."])
  tab.click("Add players")
  tab.type("Players", "Zed")
  tab.click("Cancel")
  tab.click("Add players")
  expect tab.value("Players") == ""
  tab.type("Players", "Nia Park, she")
  tab.click("Add 1 player")
  expect tab.texts(css(".who")).last() == "Nia sibling of Leo"
  expect tab.texts(css(".slip")) == ["Nia"]
}

test "the team can be renamed" {
  tab = open_with([])
  tab.click("Squad menu")
  tab.click("Team and sign-off")
  tab.type("Team", " Herons ")
  tab.click("Save")
  expect tab.texts(css(".title p")) == ["Herons"]
}

test "saved notes that can't be read aren't passed over in silence" {
  tab = open_blank_tab()
  tab.store(:local, "squad", "\{broken")
  tab.visit("/")
  expect tab.has_text(css(".banner"), "can’t be read")
}
