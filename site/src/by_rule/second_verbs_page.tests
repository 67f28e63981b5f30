// Rule 1, on the page. A second verb is either made to agree or asked about.

import test_tabs { css }
import ../testing/page_steps { choose_words, note_of, open_note, open_with }

with test_tabs

test "an unfamiliar second verb is asked about for they, but not between she and he" {
  tab = open_with(["She has a great attitude and contributes in every game."])
  open_note(tab, "Sam")
  tab.click(css(".offer"))
  expect tab.texts(css(".choices button")) == ["contribute", "contributes"]
  tab.click("contribute")
  tab.click("Use these words")
  expect tab.value("Note") == "They have a great attitude and contribute in every game."
  open_note(tab, "Leo")
  tab.click(css(".offer"))
  expect tab.value("Note") == "He has a great attitude and contributes in every game."
}

test "pasting asks about unfamiliar second verbs too" {
  for (theirs, his) in [
    (
      "They get the ball and zigzag past defenders.",
      "He gets the ball and zigzags past defenders.",
    ),
    (
      "They mark tightly, tackle cleanly and rarely foul.",
      "He marks tightly, tackles cleanly and rarely fouls.",
    ),
  ] {
    tab = open_with(["", "", theirs])
    open_note(tab, "Leo")
    tab.paste("Note", theirs)
    choose_words(tab, ["zigzags", "fouls"])
    tab.click("Use these words")
    expect tab.value("Note") == his
    tab.close()
  }
}

test "mending a pronoun asks about an unfamiliar second verb" {
  tab = open_with(["They catch high balls with confidence and distribute quickly."])
  tab.click("Use she/her")
  expect tab.texts(css(".choices button")) == ["distribute", "distributes"]
  tab.click("distributes")
  tab.click("Use these words")
  expect tab.value("Note") == "She catches high balls with confidence and distributes quickly."
}

test "new pronouns reach every verb in a list" {
  tab = open_with(["She presses high, forces mistakes and pounces on them."])
  tab.click("Edit player")
  tab.click("they/them")
  choose_words(tab, ["force", "pounce"])
  tab.click("Save")
  expect tab.value("Note") == "They press high, force mistakes and pounce on them."
}
