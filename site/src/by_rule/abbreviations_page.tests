// Rule 3, on the page. The period of "a.m.", "No. 7", "Oct. 3" or "P.S." doesn't cut a sentence in
// two.

import test_tabs { css }
import ../testing/page_steps { open_note, open_with, save_bookend }

with test_tabs

test "a borrowed sentence goes after the whole of the one that the caret is in" {
  tab = open_with(["Maya is the calmest passer we have."])
  open_note(tab, "Leo")
  tab.type("Note", "Leo never missed an 8 a.m. practice.")
  tab.press_in("Note", "ctrl+home")
  for _ in 0..6 { tab.press("right") }
  tab.click(css(".offer"))
  expect tab.value("Note")
    == "Leo never missed an 8 a.m. practice. He is the calmest passer we have."
}

test "the list offers each sentence whole, with its verbs agreeing" {
  tab = open_with([
    "She scored on Oct. 3 against Oakwood. Maya wears No. 7 with pride. She arrives at 8 a.m. and never complains. Practice is at 8 a.m. We start on time.",
  ])
  open_note(tab, "Sam")
  expect tab.texts(css(".offer .sentence")) == [
    "They scored on Oct. 3 against Oakwood.",
    "Sam wears No. 7 with pride.",
    "They arrive at 8 a.m. and never complain.",
    "Practice is at 8 a.m.",
    "We start on time.",
  ]
}

test "a name and a pronoun after one still count as the same" {
  tab = open_with(["At 8 a.m. she is ready.", "At 8 a.m. Leo is ready."])
  tab.click("Compare")
  expect tab.texts(css(".verdict h2")) == ["100% alike: too much"]
}

test "a postscript is only a repeat if its words are, and then its P.S. goes too" {
  tab = open_with(["Maya scored twice.\nP.S. Say hi to the dog."])
  save_bookend(tab, :closing, "P.S. Please return the jersey.")
  expect tab.count(css(".repeat")) == 0

  tab.type("Note", "Maya scored twice.\nP.S. Please return the jersey.")
  expect tab.texts(css(".repeat")) == ["P.S. Please return the jersey."]
  tab.click("Take the repeats out of every note")
  expect tab.value("Note") == "Maya scored twice."
}
