// Rule 2, on the page. A pronoun that could be somebody else's is asked about, and can be kept.

import test_tabs { BrowserTab, css }
import ../testing/page_steps {
  bookends_of, choices, click_offer, draft_bookend, flagged_words, note_of, open_note, open_with,
  reply,
}

with test_tabs

const hurt = "Ava got hurt in the final. Maya stayed with her."

// This is Maya's note, with Ava's name on purpose.
fn open_about_ava(text: Str) -> BrowserTab {
  tab = open_with([text])
  tab.click("It’s on purpose")
  tab
}

test "pasting asks about a teammate's pronoun, though the child is named before it" {
  tab = open_about_ava(hurt)
  open_note(tab, "Leo")
  tab.paste("Note", hurt)
  expect choices(tab) == ["her (Ava)", "him (Leo)"]
  reply(tab, ["her (Ava)"])
  expect tab.value("Note") == "Ava got hurt in the final. Leo stayed with her."
  expect flagged_words(tab).is_empty()
}

test "so does borrowing its sentence alone, and the list says so" {
  tab = open_about_ava(hurt)
  open_note(tab, "Leo")
  expect tab.texts(css(".offer small")) == ["Written for Maya", "Written for Maya · has a question"]
  tab.click(css(".offer", showing: "Leo stayed"))
  reply(tab, ["her (Ava)"])
  expect tab.value("Note") == "Leo stayed with her." and flagged_words(tab).is_empty()
}

test "so does editing either player" {
  (name, pronouns, word, right) = each(
    ("Maya", "he/him", "her (Ava)", "Ava got hurt in the final. Maya stayed with her."),
    ("Ava", "they/them", "them (Ava)", "Ava got hurt in the final. Maya stayed with them."),
  )
  tab = open_about_ava(hurt)
  open_note(tab, name)
  for label in ["Edit player", pronouns] { tab.click(label) }
  reply(tab, [word], finish: "Save")
  expect note_of(tab, "Maya") == right and flagged_words(tab).is_empty()
}

test "it's asked about whatever its role, and if the teammate is named after it" {
  text = each(
    "Ava was new this year. Maya made her feel welcome.",
    "Maya cheered for her, and Ava never forgot it.",
  )
  tab = open_about_ava(text)
  open_note(tab, "Leo")
  tab.paste("Note", text)
  expect choices(tab).has("him (Leo)")
  reply(tab, ["her (Ava)"])
  expect tab.value("Note") == text.replace("Maya", "Leo") and flagged_words(tab).is_empty()
}

test "a pronoun after a stranger's name is asked about, but not one after a month" {
  tab = open_with([
    "",
    "His coach Dan says he is ready. Leo is tall. In September he hid from the ball.",
  ])
  tab.click(css(".offer", showing: "Dan"))
  expect choices(tab) == ["he (someone else)", "she (Maya)"]
  reply(tab, ["he (someone else)"])
  expect tab.value("Note") == "Her coach Dan says he is ready." and flagged_words(tab).is_empty()

  tab.type("Note", "")
  tab.click(css(".offer", showing: "September"))
  expect tab.value("Note") == "In September she hid from the ball."
}

test "a closing asks once, and what's kept is no slip for anyone" {
  tab = open_with(["", ""])
  open_note(tab, "Leo")
  draft_bookend(tab, :closing, "His coach Dan says he is ready.")
  reply(tab, ["he (someone else)"], finish: "Save")
  expect bookends_of(tab, "Maya") == ["Her coach Dan says he is ready."]
    and flagged_words(tab).is_empty()
  expect bookends_of(tab, "Sam") == ["Their coach Dan says he is ready."]
    and flagged_words(tab).is_empty()
}

test "what a closing has kept isn't asked about again when its writer is edited" {
  tab = open_with([])
  open_note(tab, "Leo")
  draft_bookend(tab, :closing, "His coach Dan says he is ready.")
  reply(tab, ["he (someone else)"], finish: "Save")
  for label in ["Edit player", "they/them"] { tab.click(label) }
  reply(tab, [], finish: "Save")
  for (name, pronoun) in [("Leo", "Their"), ("Maya", "Her")] {
    expect bookends_of(tab, name) == ["{pronoun} coach Dan says he is ready."]
    expect flagged_words(tab).is_empty()
  }
}

test "a holiday is familiar, but a place could be somebody's name" {
  tab = open_with(["", "At Thanksgiving he scored. At Hillcrest he scored."])
  tab.paste("Note", "At Thanksgiving he scored.")
  expect tab.count(css("dialog")) == 0 and tab.value("Note") == "At Thanksgiving she scored."
  tab.click(css(".offer", showing: "Hillcrest"))
  expect choices(tab) == ["he (someone else)", "she (Maya)"]
}

test "the page asks whom a pronoun means, and remembers a teammate's" {
  tab = open_with(["Maya found Ava and she scores."])
  tab.click("It’s on purpose")
  open_note(tab, "Sam")
  click_offer(tab, "Sam found Ava and they score.")
  tab.click("Cancel")
  expect tab.value("Note") == ""

  click_offer(tab, "Sam found Ava and they score.")
  expect tab.texts(css(".choices button")) == ["she (Ava)", "they (Sam)"]
  tab.click("she (Ava)")
  tab.click("Use these words")
  expect tab.value("Note") == "Sam found Ava and she scores."
  expect tab.count(css(".slip")) == 0
}

test "mending a name asks about a pronoun that could be another teammate's" {
  tab = open_with(["James found Leo and he scored."])
  tab.click(css(".checks li:first-child button", text: "Make it Maya"))
  tab.click("he (Leo)")
  tab.click("Use these words")
  expect tab.value("Note") == "Maya found Leo and he scored."
}

test "a pronoun that could be a teammate's is asked about before it's changed" {
  tab = open_with(["Maya found Ava and she scores."])
  tab.click("Edit player")
  tab.click("he/him")
  tab.click("she (Ava)")
  tab.click("Save")
  expect tab.value("Note") == "Maya found Ava and she scores."
  expect tab.texts(css(".paper .badge")) == ["he/him"]
}
