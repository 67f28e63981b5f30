import ../english/words
import ../testing/examples { maya }
import ../testing/fixtures { mark_slips, squad_with, written }
import ../testing/picking { picked_text }

fn squad_of(notes: [Str]) -> Squad {
  var squad = squad_with(notes)
  squad.bookends.opening.template = written("Thanks for Maya. She works hard.", maya)
  squad.bookends.closing.template = written("---\nRest well", maya)
  squad
}

fn tidied(text: Str) -> Text {
  var squad = squad_of(["", "", text])
  take_out(edit squad)
  squad.players[2].note.text
}

test "a repeat goes with one of its gaps, and paragraphs stay apart" {
  expect tidied("They work hard! We won.") == "We won."
  expect tidied("We won. They work hard. Thanks for Sam.\n") == "We won."
  expect tidied("We won. They work hard.\n\nWe sang.") == "We won.\n\nWe sang."
  expect tidied("We won\nRest well. We sang.") == "We won\nWe sang."
  expect tidied("We won.\n\nThanks for Sam.\n\nRest well.\n\nWe sang.") == "We won.\n\nWe sang."
  expect tidied("Wait... Rest well. we sang.") == "Wait...\nwe sang."
  expect tidied("We ran, etc. Rest well. ---") == "We ran, etc.\n---"
  expect tidied(" Rest well.") == ""
}

test "a note with no repeat stays as it is" {
  for text in [" They work hard too.\n", "---", ""] { expect tidied(text) == text }
}

test "a mention on purpose stays one" {
  var squad = squad_of(["She works hard. Maya found Leo."])
  mark_slips(edit squad, 1)
  take_out(edit squad)
  expect squad.players[0].note.text == "Maya found Leo."
    and Review(squad).drafts[0].slips.is_empty()
}

const parts: List<Text> = [
  "She works hard.",
  "Thanks for Maya!",
  "Rest well",
  "Rest well.",
  "We won.",
  "we sang",
  "Wait...",
  "\"Mine!\"",
  "Maya ran, etc.",
  "Olé…",
  "---",
  "Mr.",
  "8 a.m.",
  "At",
  "P.S.",
  " ",
  " ",
  "\n",
  "\n\n",
  "\u{a0}",
]

type Picks = List<u8> where it.size <= 12

fn said(squad: Squad) -> List<Text> {
  Review(squad).drafts[0].sentences
    .filter(sentence => sentence.is_spoken())
    .map(sentence => unicode.trim(sentence.text()))
}

test "the other sentences are as they were" (picks: Picks) {
  var squad = squad_of([picked_text(parts, picks)])
  repeated: List<Text> = ["she works hard", "thanks for maya", "rest well"]
  wanted = said(squad).filter(
    text => not repeated.has(
      words.split(text).filter(word => word.is_spoken()).map(word => word.key).join(" ")
    )
  )
  take_out(edit squad)
  expect said(squad) == wanted
}
