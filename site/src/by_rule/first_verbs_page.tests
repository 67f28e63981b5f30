// Rule 1, on the page. The word after a pronoun only changes unasked if the page knows that it's a
// verb in the present.

import test_tabs { css }
import ../testing/page_steps { choices, flagged_words, note_of, open_note, open_with, reply }

with test_tabs

test "an adverb or a past tense stays, and the verb after an adverb agrees" {
  (hers, theirs) = each(
    ("She single-handedly won the final.", "They single-handedly won the final."),
    ("She snuck behind the defense twice.", "They snuck behind the defense twice."),
    ("She very much deserves this.", "They very much deserve this."),
    ("She single-handedly keeps us in games.", "They single-handedly keep us in games."),
    ("She most certainly deserves this.", "They most certainly deserve this."),
    ("She high fives everyone.", "They high five everyone."),
    ("She runs hard.", "They run hard."),
  )
  tab = open_with(["", "", theirs])
  tab.click(css(".offer"))
  expect tab.value("Note") == hers and flagged_words(tab).is_empty()

  open_note(tab, "Sam")
  tab.type("Note", "")
  tab.click(css(".offer"))
  expect tab.value("Note") == theirs and flagged_words(tab).is_empty()
}

test "new pronouns put no ending on an adverb" {
  tab = open_with(["", "", "They far exceeded my hopes."])
  open_note(tab, "Sam")
  for label in ["Edit player", "he/him", "Save"] { tab.click(label) }
  expect note_of(tab, "Sam") == "He far exceeded my hopes."
}

test "an unfamiliar word is asked about, and so is a verb that it could hide" {
  tab = open_with(["", "", "They lowkey run the team."])
  tab.click(css(".offer"))
  expect choices(tab) == ["lowkey", "lowkeys", "run", "runs"]
  reply(tab, ["lowkey", "runs"])
  expect tab.value("Note") == "She lowkey runs the team." and flagged_words(tab).is_empty()
}

test "a verb that could be in the past is asked about" {
  tab = open_with(["", "", "They hurt their ankle in May but never complained."])
  tab.click(css(".offer"))
  reply(tab, ["hurt"])
  expect tab.value("Note") == "She hurt her ankle in May but never complained."
}

test "put and quit are only asked about where nothing shows their tense" {
  tab = open_with([
    "",
    "",
    "They put the team first, which is rare. They work hard and put the team first, which is rare. They never quit.",
  ])
  expect tab.texts(css(".offer .sentence")) == [
    "She puts the team first, which is rare.",
    "She works hard and puts the team first, which is rare.",
    "She never quits.",
  ]
  expect tab.texts(css(".offer small"))
    == ["Written for Sam · has a question", "Written for Sam", "Written for Sam"]
  tab.click(css(".offer", showing: "She puts"))
  expect choices(tab) == ["put", "puts"]
}
