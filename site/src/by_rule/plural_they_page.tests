// Rule 2, on the page. A "they" that could be more than one is asked about, and can be kept.

import test_tabs { css }
import ../testing/page_steps { choose_words, note_of, open_note, open_with }

with test_tabs

test "pasting asks about a they that could be more than one" {
  (theirs, choice, hers) = each(
    ("They all love Sam.", "They (more than one)", "They all love Maya."),
    ("Sam passes to both of them.", "them (more than one)", "Maya passes to both of them."),
    ("They both pass and shoot well.", "She (Maya)", "She both passes and shoots well."),
    (
      "Sam works well with Leo. They are a great pair.",
      "They (more than one)",
      "Maya works well with Leo. They are a great pair.",
    ),
  )
  tab = open_with(["", "", theirs])
  tab.paste("Note", theirs)
  expect tab.value("Note") == ""
  tab.click(choice)
  tab.click("Use these words")
  expect tab.value("Note") == hers and not tab.is_visible("Use she/her")
}

test "it doesn't ask about their all" {
  tab = open_with(["", "", "They give their all."])
  tab.paste("Note", "They give their all.")
  expect tab.value("Note") == "She gives her all."
}

test "mending asks about a they that may be plural, and one that's kept is no longer a slip" {
  tab = open_with(["Maya works well with Leo. They are a great pair."])
  tab.click(css(".checks li:first-child .ghost"))
  expect tab.texts(css(".slip")) == ["They"]
  for label in ["Use she/her", "They (more than one)", "Use these words"] { tab.click(label) }
  expect tab.value("Note") == "Maya works well with Leo. They are a great pair."
  expect tab.count(css(".slip")) == 0
}

test "new pronouns can leave a they that means the player and a teammate" {
  tab = open_with(["", "", "Sam works well with Leo. They are a great pair."])
  open_note(tab, "Sam")
  for label in ["It’s on purpose", "Edit player", "she/her", "They (more than one)", "Save"] {
    tab.click(label)
  }

  expect tab.value("Note") == "Sam works well with Leo. They are a great pair."
  expect tab.texts(css(".paper .badge")) == ["she/her"] and tab.count(css(".slip")) == 0
}
