// Rule 9, on the page. "Her" becomes either "him" or "his", and the page asks which wherever the
// words leave it open.

import test_tabs { css }
import ../testing/page_steps {
  bookends_of, choices, draft_bookend, note_of, open_note, open_with, reply, save_bookend,
}

with test_tabs

test "a closing asks about each her, once for the whole squad" {
  tab = open_with([])
  hers = "Please let her rest over the winter. I wish her every success."
  his = "Please let him rest over the winter. I wish him every success."
  draft_bookend(tab, :closing, hers)
  expect choices(tab) == ["their", "them", "their", "them"]
  reply(tab, ["them", "them"], finish: "Save")
  expect bookends_of(tab, "Leo") == [his]
  expect bookends_of(tab, "Sam")
    == ["Please let them rest over the winter. I wish them every success."]
  expect bookends_of(tab, "Ava") == [hers]

  save_bookend(tab, :closing, "{hers} Go Comets!")
  expect tab.count(css("dialog")) == 0 and bookends_of(tab, "Leo") == ["{his} Go Comets!"]
}

test "borrowing offers him and his, and either is the same sentence" {
  word = each("him", "his")
  tab = open_with(["It was wonderful to see her gain confidence."])
  open_note(tab, "Ava")
  expect tab.texts(css(".offer small")) == ["Written for Maya · a sibling has it"]
  open_note(tab, "Leo")
  expect tab.texts(css(".offer small")) == ["Written for Maya · has a question"]
  tab.click(css(".offer"))
  expect choices(tab) == ["him", "his"]
  reply(tab, [word])
  expect tab.value("Note") == "It was wonderful to see {word} gain confidence."
  tab.click("Compare")
  expect tab.texts(css(".verdict h2")) == ["100% alike: too much"]
}

test "pasting asks about each her" {
  hers = "I can count on her week after week. I love her energy."
  tab = open_with([hers])
  open_note(tab, "Sam")
  tab.paste("Note", hers)
  reply(tab, ["them", "their"])
  expect tab.value("Note") == "I can count on them week after week. I love their energy."
}

test "a sentence that reads either way can be borrowed rightly" {
  (hers, name, word, right) = each(
    ("She should improve her through balls.", "Leo", "his", "He should improve his through balls."),
    ("Please label her away jersey.", "Sam", "their", "Please label their away jersey."),
    (
      "She had defenders chasing her everywhere.",
      "Leo",
      "him",
      "He had defenders chasing him everywhere.",
    ),
    ("She asked me to let her rest.", "Leo", "him", "He asked me to let him rest."),
  )
  tab = open_with([hers])
  open_note(tab, name)
  tab.click(css(".offer"))
  reply(tab, [word])
  expect tab.value("Note") == right
}

test "new pronouns can't be saved until each her is settled" {
  tab = open_with(["The team voted her most improved."])
  for label in ["Edit player", "they/them"] { tab.click(label) }
  reply(tab, ["them"], finish: "Save")
  expect note_of(tab, "Maya") == "The team voted them most improved."
}

test "mending a her that was left behind asks" {
  tab = open_with([])
  open_note(tab, "Leo")
  tab.type("Note", "It was fun having her join us.")
  expect tab.texts(css(".slip")) == ["her"]
  tab.click("Use he/him")
  reply(tab, ["him"])
  expect tab.value("Note") == "It was fun having him join us."
}

test "pasting asks nothing where the words settle it" {
  (hers, name, right) = each(
    (
      "Her first touch is excellent, and her passing is too. She keeps her head up. Maya should work on her left foot. What I remember is her smile.",
      "Leo",
      "His first touch is excellent, and his passing is too. He keeps his head up. Leo should work on his left foot. What I remember is his smile.",
    ),
    (
      "I asked her to play defense. Give her the ball. We will miss her.",
      "Sam",
      "I asked them to play defense. Give them the ball. We will miss them.",
    ),
  )
  tab = open_with([hers])
  open_note(tab, name)
  tab.paste("Note", hers)
  expect tab.count(css("dialog")) == 0 and tab.value("Note") == right
}

test "his is asked about where it may or may not stand alone" {
  (his, word, hers) = each(
    ("He should improve his through balls.", "her", "She should improve her through balls."),
    ("He gives his all.", "her", "She gives her all."),
    ("The credit is his alone.", "hers", "The credit is hers alone."),
  )
  tab = open_with(["", his])
  tab.click(css(".offer"))
  reply(tab, [word])
  expect tab.value("Note") == hers
}

test "three choices for one word fit on a phone" {
  tab = open_with([])
  draft_bookend(tab, :closing, "Her mom came and let her rest.")
  tab.resize(390, 800)
  expect choices(tab) == ["her (someone else)", "their (each player)", "them (each player)"]
  last = tab.bounding_box(css(".choices button", text: "them (each player)"))
  passage = tab.bounding_box(css(".passage"))
  expect last.x + last.width <= passage.x + passage.width
}
