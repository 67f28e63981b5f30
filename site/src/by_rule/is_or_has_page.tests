// Rule 1, on the page. "She's" becomes either "they're" or "they've", and the page asks which
// before a past participle.

import test_tabs { css }
import ../testing/page_steps {
  bookends_of, choices, draft_bookend, flagged_words, note_of, open_note, open_with, reply,
}

with test_tabs

test "it's asked about for a they, and not for a he" {
  (hers, word, theirs) = each(
    ("She's outdone herself.", "They've", "They've outdone themselves."),
    ("She's always loved playing in goal.", "They've", "They've always loved playing in goal."),
    ("She's seen as a leader.", "They're", "They're seen as a leader."),
  )
  tab = open_with([hers])
  open_note(tab, "Leo")
  expect tab.texts(css(".offer small")) == ["Written for Maya"]
  open_note(tab, "Sam")
  tab.click(css(".offer"))
  expect choices(tab) == ["They're", "They've"]
  reply(tab, [word])
  expect tab.value("Note") == theirs and flagged_words(tab).is_empty()
}

test "nothing is asked before been, or a word that's no participle" {
  hers = "She's been a joy. She's a leader. She's improving fast. She's got pace."
  (name, right) = each(
    ("Sam", "They've been a joy. They're a leader. They're improving fast. They've got pace."),
    ("Leo", "He's been a joy. He's a leader. He's improving fast. He's got pace."),
  )
  tab = open_with([hers])
  open_note(tab, name)
  tab.paste("Note", hers)
  expect tab.value("Note") == right
}

test "new pronouns can't be saved until it's settled" {
  tab = open_with(["She’s accomplished so much."])
  for label in ["Edit player", "they/them"] { tab.click(label) }
  reply(tab, ["They’ve"], finish: "Save")
  expect note_of(tab, "Maya") == "They’ve accomplished so much."
}

test "an opening asks once" {
  tab = open_with([])
  draft_bookend(tab, :opening, "She's meant so much to this team.")
  reply(tab, ["They've"], finish: "Save")
  expect bookends_of(tab, "Sam") == ["They've meant so much to this team."]
  expect bookends_of(tab, "Leo") == ["He's meant so much to this team."]
}
