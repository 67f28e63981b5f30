import test_tabs { BrowserTab, css, open_tab }
import ./testing/page_steps {
  add_players, choose_words, click_offer, flagged_words, note_of, open_note, open_with,
}

with test_tabs

fn offers(tab: BrowserTab) -> List<Text> { tab.texts(css(".offer .sentence")) }

test "a borrowed sentence suits its new player, and is shaded in both notes" {
  tab = open_with(["Maya is quick, and she never gives up.", "", "Hello."])
  open_note(tab, "Sam")
  expect tab.texts(css(".offer em")) == ["Sam", "they", "give"]
  click_offer(tab, "Sam is quick, and they never give up.")
  expect tab.value("Note") == "Hello. Sam is quick, and they never give up."
  expect tab.texts(css(".backdrop .shade-one_note")) == ["Sam is quick, and they never give up."]
  expect offers(tab).is_empty() and tab.is_focused("Note")
  open_note(tab, "Maya")
  expect tab.texts(css(".backdrop .shade-one_note")) == ["Maya is quick, and she never gives up."]
  tab.click("Undo")
  expect tab.value("Note") == "Hello."
}

test "the sentences can be narrowed down, and say who has them" {
  tab = open_with(["", "He scored twice. He should rest. He sings.", "", "She sings."])
  expect tab.texts(css(".offer small"))
    == ["Written for Leo", "Written for Leo", "Written for Leo and Ava · a sibling has it"]
  tab.click("Compliments")
  expect offers(tab) == ["She scored twice."]
  tab.click("To work on")
  expect offers(tab) == ["She should rest."]
  tab.type("Search the sentences", "SING")
  expect tab.is_visible("No sentence matches.")
  tab.click("All")
  expect offers(tab) == ["She sings."]
}

test "a sentence goes in after the one that the caret is in" {
  tab = open_with(["Olé olé olé olé.\nSecond.", "He sings. He hums."])
  tab.press_in("Note", "ctrl+home")
  tab.press("down")
  click_offer(tab, "She sings.")
  click_offer(tab, "She hums.")
  expect tab.value("Note") == "Olé olé olé olé.\nShe sings. She hums. Second."
}

test "a double click borrows one sentence" {
  tab = open_with(["", "He sings. He hums."])
  tab.double_click(css(".offer .sentence", text: "She sings."))
  expect tab.value("Note") == "She sings."
}

test "an answer isn't put into a note that another tab has changed" {
  first = open_with(["She makes runs and passes.", "", "A long start."])
  open_note(first, "Sam")
  click_offer(first, "They make runs and passes.")
  second = open_tab("/")
  open_note(second, "Sam")
  second.type("Note", "Hi")
  first.click("passes")
  first.click("Use these words")
  expect first.value("Note") == "Hi"
  expect first.is_visible("This note was changed in another tab, so it was left as it is.")
}

test "text that's pasted from another note is adapted, and other text isn't" {
  tab = open_with(["Maya is quick. She never gives up."])
  open_note(tab, "Sam")
  tab.paste("Note", "Maya is quick. She never gives up.")
  expect tab.value("Note") == "Sam is quick. They never give up."
  expect tab.is_visible("Adapted from Maya’s note.")
  tab.paste("Note", " Leo is tall.")
  expect tab.value("Note") == "Sam is quick. They never give up. Leo is tall."
  expect tab.texts(css(".slip")) == ["Leo"]
}

test "text that's pasted with Windows line endings is adapted" {
  tab = open_with(["Maya is quick.\nShe never gives up."])
  open_note(tab, "Sam")
  tab.paste("Note", "Maya is quick.\r\nShe never gives up.")
  expect tab.value("Note") == "Sam is quick.\nThey never give up."
  expect tab.is_visible("Adapted from Maya’s note.")
}

test "pasting replaces what's selected, as one step for Undo" {
  tab = open_with(["Maya found Leo.", "", "Old words. Well done."])
  tab.click("It’s on purpose")
  open_note(tab, "Sam")
  tab.press_in("Note", "ctrl+a")
  tab.paste("Note", "Maya found Leo.")
  expect tab.value("Note") == "Sam found Leo." and flagged_words(tab).is_empty()
  tab.click("Undo")
  expect tab.value("Note") == "Old words. Well done."
}

test "text that was cut from another note is adapted too" {
  tab = open_with(["She never gives up."])
  tab.fire_event("Note", "cut")
  tab.type("Note", "")
  open_note(tab, "Leo")
  tab.paste("Note", "She never gives up.")
  expect tab.value("Note") == "He never gives up."
}

test "a verb that's there on purpose is lent as it is" {
  tab = open_with(["I suggest that she practice daily."])
  tab.click("It’s on purpose")
  open_note(tab, "Leo")
  tab.click(css(".offer"))
  expect tab.value("Note") == "I suggest that he practice daily." and tab.count(css(".slip")) == 0
}

test "a borrowed sentence doesn't run on from one that has no period" {
  tab = open_with(["Great save at Oakwood", "He scored twice today."])
  click_offer(tab, "She scored twice today.")
  expect tab.texts(css(".backdrop .shade-one_note")) == ["She scored twice today."]
}

fn chosen_words(tab: BrowserTab) -> List<Text> { tab.texts(css(".choices [aria-pressed=true]")) }

test "a question starts with nothing chosen, and Enter writes nothing" {
  tab = open_with(["She is kind and cares about everyone."])
  open_note(tab, "Leo")
  expect tab.texts(css(".offer small")) == ["Written for Maya"]
  open_note(tab, "Sam")
  expect tab.texts(css(".offer small")) == ["Written for Maya · has a question"]
  tab.click(css(".offer"))
  tab.press("enter")
  tab.press("enter")
  expect tab.texts(css(".choices button")) == ["care", "cares"] and chosen_words(tab).is_empty()
  expect tab.is_disabled("Use these words") and tab.value("Note") == ""
  tab.click("care")
  expect chosen_words(tab) == ["care"]
  tab.click("Use these words")
  expect tab.value("Note") == "They are kind and care about everyone."
}

test "each question needs its own answer, including one that another answer raises" {
  tab = open_with(["Ava found Maya and she is kind and cares about everyone."])
  open_note(tab, "Sam")
  tab.paste("Note", "Ava found Maya and she is kind and cares about everyone.")
  expect tab.texts(css(".choices button")) == ["she (Ava)", "they (Sam)"]
  tab.click("they (Sam)")
  expect chosen_words(tab) == ["they (Sam)"] and tab.is_disabled("Use these words")
  tab.click("care")
  tab.click("Use these words")
  expect tab.value("Note") == "Ava found Sam and they are kind and care about everyone."
}

test "a chosen name shows as chosen, though it loses its period to the sentence" {
  tab = open_with(["Well done, maya."])
  add_players(tab, "T.J., he")
  open_note(tab, "T.J.")
  tab.click(css(".offer"))
  tab.click(css(".choices button", text: "T.J."))
  expect chosen_words(tab) == ["T.J."]
}
