import test_tabs { BrowserTab, TabStorageArea, css, in_row, open_blank_tab, open_tab }
import ./testing/page_steps { answer, choose_words, note_of, open_note, open_with }

with test_tabs

test "a coach pastes a roster in place of the sample" {
  tab = open_tab("/")
  tab.click("Start your own squad")
  expect tab.is_disabled("Start with 0 players") and tab.is_focused("Team")
  tab.type("Team", "Otters")
  tab.type("Players", "Ana Cruz, she\nBen Cruz\nCy")
  tab.click(in_row("Ben Cruz", "he/him"))
  tab.click("Start with 3 players")

  expect tab.texts(css(".who")) == ["Ana sibling of Ben", "Ben sibling of Ana", "Cy"]
  expect tab.is_visible("Otters")
    and tab.is_visible("For Ana Cruz")
    and tab.count(css(".banner")) == 0
  open_note(tab, "Ben")
  expect tab.texts(css(".paper .badge")) == ["he/him"]
}

fn pick_pronouns(tab: BrowserTab, row: Int, label: Str) {
  tab.click(css(".preview li:nth-child({row}) button", text: label))
}

fn picked_pronouns(tab: BrowserTab) -> List<Text> { tab.texts(css(".preview [aria-pressed=true]")) }

test "two players with the same name can have different pronouns" {
  tab = open_with([])
  tab.click("Add players")
  tab.type("Players", "Kim, she\nKim")
  pick_pronouns(tab, 2, "he/him")
  expect picked_pronouns(tab) == ["she/her", "he/him"]
}

test "pronouns that are picked go to that row alone, and stay as the list grows" {
  for list in ["Kim\nKim\nKim", "Kim\nJo\nKim", "Kim Ito\nKim \"K\" Ito\nKim"] {
    for row in 1..=3 {
      tab = open_with([])
      tab.click("Add players")
      tab.type("Players", list)
      pick_pronouns(tab, row, "he/him")
      tab.type("Players", "Ana\n{list}\nKim")
      expect picked_pronouns(tab)
        == List.filled_by(5, at => Text(if at == row { "he/him" } else { "they/them" }))
      tab.close()
    }
  }
}

test "a new squad warns that it replaces the notes, and can be undone" {
  tab = open_with(["Hello."])
  tab.click("Squad menu")
  tab.click("Start a new squad")
  expect tab.is_visible("This replaces the squad that’s here, and all of its notes.")
  tab.type("Players", "Ana")
  tab.click("Start with 1 player")
  expect tab.value("Note") == ""
  tab.click("Undo")
  expect note_of(tab, "Maya") == "Hello."
}

test "a player who joins late is caught in the notes that were already written" {
  tab = open_with(["Nia is quick."])
  tab.click("Add players")
  tab.type("Players", "Zed")
  tab.click("Cancel")
  tab.click("Add players")
  expect tab.value("Players") == ""
  tab.type("Players", "Nia Park, she")
  tab.click("Add 1 player")
  expect tab.texts(css(".who")).last() == "Nia sibling of Leo"
  expect tab.texts(css(".slip")) == ["Nia"]
}

test "the team can be renamed" {
  tab = open_with([])
  tab.click("Squad menu")
  tab.click("Team and sign-off")
  tab.type("Team", " Herons ")
  tab.click("Save")
  expect tab.texts(css(".title p")) == ["Herons"]
}

test "saved notes that can't be read aren't passed over in silence" {
  for area in [TabStorageArea.local, :unsent] {
    tab = open_tab("/", browser: area.name)
    tab.store(area, "squad", "\{broken")
    tab.reload()
    expect tab.has_text(css(".unreadable"), "can’t be read")
  }
}

test "new pronouns and a new name reach the player's own note and every mention" {
  tab = open_with([
    "Maya is quick. She finds Leo when he runs.",
    "Leo trusts Maya, and she trusts him.",
  ])
  tab.click("Edit player")
  tab.type("First name", "May")
  tab.click("they/them")
  expect tab.is_visible("2 notes will be rewritten to match.")
  tab.click("Save")
  expect tab.value("Note") == "May is quick. They find Leo when he runs."
  expect note_of(tab, "Leo") == "Leo trusts May, and they trust him."
  tab.click("Undo")
  expect tab.value("Note") == "Maya is quick. She finds Leo when he runs."
}

test "a teammate keeps their pronouns when a player takes the same ones and changes again" {
  tab = open_with(["Maya finds Leo when he runs, and she smiles."])
  tab.click("It’s on purpose")
  for pronouns in ["he/him", "they/them"] {
    tab.click("Edit player")
    tab.click(pronouns)
    if pronouns == "they/them" { tab.click("they (Maya)") }
    tab.click("Save")
  }

  expect tab.value("Note") == "Maya finds Leo when he runs, and they smile."
  expect tab.count(css(".slip")) == 0
}

test "a player needs a name, and Cancel changes nothing" {
  tab = open_with(["Maya is quick."])
  tab.click("Edit player")
  tab.type("First name", " ")
  expect tab.is_disabled("Save")
  tab.type("First name", "Mia")
  tab.click("Cancel")
  expect tab.value("Note") == "Maya is quick." and tab.is_disabled("Undo")
}

test "the shading follows who's a sibling" {
  tab = open_with(["She sings.", "He sings."])
  expect tab.count(css(".backdrop .shade-sibling")) == 0
  tab.click("Edit player")
  tab.type("Sibling on the squad", "Leo Park")
  tab.click("Save")
  expect tab.texts(css(".backdrop .shade-sibling")) == ["She sings."]
  expect tab.texts(css(".who"))
    == ["Maya sibling of Leo", "Leo sibling of Maya", "Sam", "Ava", "James"]
}

test "a removed player's name is still caught, and the squad can be emptied" {
  tab = open_with(["", "Maya is quick."])
  for left in reverse 0..5 {
    tab.click("Edit player")
    tab.click("Remove")
    if left == 3 { tab.click("Remove Leo") }
    expect tab.count(css(".player")) == left
    if left == 4 { expect tab.texts(css(".slip")) == ["Maya"] }
  }

  expect tab.is_visible("There’s nobody on the squad yet. Add your players to begin.")
}

test "a name that's pasted with a no-break space is still found" {
  tab = open_with(["Maya is quick.", "Mia is too."])
  tab.click("Edit player")
  tab.type("First name", "\u{a0}Mia")
  tab.click("Save")
  expect tab.value("Note") == "Mia is quick."
  open_note(tab, "Leo")
  expect tab.texts(css(".slip")) == ["Mia"]
}

test "a new name changes nothing but names" {
  tab = open_with(["I suggest to Maya that she practice daily."])
  tab.click("Edit player")
  tab.type("First name", "Mia")
  tab.click("Save")
  expect tab.value("Note") == "I suggest to Mia that she practice daily."
}

test "an answer outlasts a surname that was also a word of its sentence" {
  tab = open_with(["Her goal at the park was superb. She should look up."])
  answer(tab, :compliment, "Yes")
  answer(tab, :advice, "Yes")
  open_note(tab, "Leo")
  tab.click("Edit player")
  tab.type("Surname", "Parker")
  tab.click("Save")
  expect tab.texts(css(".progress")) == ["1 of 5 ready"]
}

test "no new name changes what a sentence counts as" {
  set_time_limit(2m)
  for field in ["First name", "Nickname", "Players"] {
    for name in ["Chase", "Down", "Wing", "Nia", "Mary-Jo", "T.J.", "Zed"] {
      tab = open_with([
        "Maya chases down every ball for Nia. She was on the wing with Mary-Jo. Thanks, Maya. Bye.",
      ])
      tab.click("Sentence by sentence")
      tab.type("Sentence 1 counts as", "Compliment and advice")
      tab.type("Sentence 2 counts as", "Something to work on")
      tab.click(if field == "Players" { "Add players" } else { "Edit player" })
      tab.type(field, name)
      tab.click(if field == "Players" { "Add 1 player" } else { "Save" })
      expect [1, 2, 3, 4].map(number => tab.value("Sentence {number} counts as"))
        == ["both", "advice", "general", "general"]
      tab.close()
    }
  }
}

fn start_another_squad(tab: BrowserTab) {
  tab.click("Squad menu")
  tab.click("Start a new squad")
  tab.type("Team", "Otters")
  tab.type("Players", "Ben Ito, he")
  tab.click("Start with 1 player")
  tab.type("Note", "Ben runs and he smiles.")
}

test "a dialog that was left open doesn't turn one child into another" {
  first = open_with([])
  first.click("Edit player")
  second = open_tab("/")
  start_another_squad(second)
  first.click("Save")
  expect second.value("Note") == "Ben runs and he smiles."
}

type Form = player | team
type Elsewhere = name | pronouns | sibling | team | squad

fn open_form(tab: BrowserTab, form: Form) {
  if form == :team { tab.click("Squad menu") }
  tab.click(if form == :team { "Team and sign-off" } else { "Edit player" })
}

fn change_in(tab: BrowserTab, change: Elsewhere) {
  if change != :squad {
    open_form(tab, if change == :team { :team } else { :player })
  }

  match change {
    :name => tab.type("First name", "Mia")
    :pronouns => tab.click("they/them")
    :sibling => tab.type("Sibling on the squad", "Leo Park")
    :team => tab.type("Sign-off", "Coach Dan")
    :squad => return start_another_squad(tab)
  }

  tab.click("Save")
}

test "saving a dialog that nobody touched undoes nothing that another tab has done" {
  set_time_limit(2m)
  for form in Form.all {
    for change in Elsewhere.all {
      first = open_with(["Maya runs and she smiles."])
      open_form(first, form)
      second = open_tab("/")
      change_in(second, change)
      saved = second.stored(:unsent, "squad")
      first.click("Save")
      expect saved is not none and second.stored(:unsent, "squad") == saved
      first.close()
      second.close()
    }
  }
}

test "new pronouns can't be saved until each note's question has an answer" {
  tab = open_with(["She is kind and cares about everyone.", "Maya found Ava and she scored."])
  tab.click("Edit player")
  tab.click("they/them")
  expect tab.count(css(".choices [aria-pressed=true]")) == 0 and tab.is_disabled("Save")
  tab.click("care")
  tab.press_in("First name", "enter")
  expect tab.is_disabled("Save") and tab.value("Note") == "She is kind and cares about everyone."
  tab.click("they (Maya)")
  tab.click("Save")
  expect tab.value("Note") == "They are kind and care about everyone."
}
