// Rule 10, on the page. A borrowed sentence doesn't start with the child's name directly after
// another that does.

import test_tabs { BrowserTab, css, open_tab, wait }
import ../testing/page_steps { click_offer, note_of, open_note, open_with, save_bookend }

with test_tabs

const mayas = "Maya is the calmest passer we have."
const leos = "Leo is the calmest passer we have."
const season = "Leo had a great season."

fn open_leos(notes: [Str]) -> BrowserTab {
  tab = open_with(notes)
  open_note(tab, "Leo")
  tab
}

test "the list shows the name, and a click writes the pronoun as one step for Undo" {
  tab = open_leos([mayas, season])
  expect tab.texts(css(".offer .sentence")) == [leos]
  click_offer(tab, leos)
  expect tab.count(css("dialog")) == 0
  expect tab.value("Note") == "Leo had a great season. He is the calmest passer we have."
  expect tab.texts(css(".backdrop .shade-one_note")) == ["He is the calmest passer we have."]
  expect note_of(tab, "Maya") == mayas
  tab.click("Undo")
  expect tab.value("Note") == season and tab.is_disabled("Undo")
}

test "the list still shows the name once an earlier note has the pronoun" {
  tab = open_leos(["", season, "Sam is the calmest passer we have."])
  click_offer(tab, leos)
  open_note(tab, "James")
  expect tab.texts(css(".offer .sentence"))
    == ["James had a great season.", "James is the calmest passer we have."]
  expect tab.texts(css(".offer small")) == ["Written for Leo", "Written for Leo and Sam"]
}

test "the name comes back after a pronoun, and stays later in a sentence" {
  tab = open_leos([
    "{mayas} Maya never gives up. Maya should work on her left foot, and I told Maya so.",
    season,
  ])
  click_offer(tab, leos)
  click_offer(tab, "Leo never gives up.")
  click_offer(tab, "Leo should work on his left foot, and I told Leo so.")
  expect tab.value("Note")
    == "Leo had a great season. He is the calmest passer we have. Leo never gives up. He should work on his left foot, and I told Leo so."
}

test "a full name gives way, and the name before may be a possessive" {
  tab = open_with([
    "",
    "Leo Park scored twice at Oakwood.",
    "Sam had a great season.",
    "Ava's first goal was a beauty.",
  ])
  open_note(tab, "Ava")
  click_offer(tab, "Ava Okafor scored twice at Oakwood.")
  expect tab.value("Note") == "Ava's first goal was a beauty. She scored twice at Oakwood."
  open_note(tab, "Sam")
  click_offer(tab, "Sam scored twice at Oakwood.")
  expect tab.value("Note") == "Sam had a great season. They scored twice at Oakwood."
}

test "a they gets plural verbs, or else keeps the name, and isn't asked either way" {
  (rest, after) = each(
    ("is calm and never gives up.", "They are calm and never give up."),
    ("makes runs and passes.", "Sam makes runs and passes."),
  )
  tab = open_with(["Maya {rest}", "", "Sam had a great season."])
  open_note(tab, "Sam")
  click_offer(tab, "Sam {rest}")
  expect tab.value("Note") == "Sam had a great season. {after}" and tab.count(css(".slip")) == 0
}

test "the name stays before an apostrophe, a comma or and" {
  tab = open_leos([
    "Maya's passing is superb. Maya, thank you for everything. Maya and I talked about corners.",
    season,
  ])
  click_offer(tab, "Leo's passing is superb.")
  click_offer(tab, "Leo, thank you for everything.")
  click_offer(tab, "Leo and I talked about corners.")
  expect tab.value("Note")
    == "Leo had a great season. Leo's passing is superb. Leo, thank you for everything. Leo and I talked about corners."
}

test "it stays after a line break, even one that the page adds" {
  (before, after) = each(
    ("{season}\n", "{season}\n{leos}"),
    ("Leo had a great season", "Leo had a great season\n{leos}"),
  )
  tab = open_leos([mayas, before])
  click_offer(tab, leos)
  expect tab.value("Note") == after
}

test "the opening isn't a sentence before" {
  tab = open_leos([mayas])
  save_bookend(tab, :opening, "Leo was a joy to coach.")
  click_offer(tab, leos)
  expect tab.value("Note") == leos
}

test "it goes by the sentence that the caret puts it after" {
  (steps, after) = each(
    (some(12), "{season} He is the calmest passer we have. We won six games."),
    (some(0), "{leos} {season} We won six games."),
    (none, "{season} We won six games. {leos}"),
  )
  tab = open_leos([mayas, "{season} We won six games."])
  tab.press_in("Note", if steps is none { "ctrl+end" } else { "ctrl+home" })
  for _ in 0..(steps else 0) { tab.press("right") }
  click_offer(tab, leos)
  expect tab.value("Note") == after
}

test "a question shows the pronoun, and doesn't ask about it" {
  tab = open_leos(["Maya asked me to let her rest.", season])
  tab.click(css(".offer"))
  expect tab.texts(css(".passage"))[0].starts_with("He asked me to let ")
  expect tab.texts(css(".passage em")) == ["He"]
  expect tab.texts(css(".choices button")) == ["him", "his"]
  tab.click("Cancel")
  expect tab.value("Note") == season

  tab.click(css(".offer"))
  tab.click("him")
  tab.click("Use these words")
  expect tab.value("Note") == "Leo had a great season. He asked me to let him rest."
}

test "pasting keeps the name" {
  tab = open_leos([mayas, "{season} "])
  tab.paste("Note", mayas)
  expect tab.value("Note") == "{season} {leos}"
}

test "mending a slip keeps the name" {
  tab = open_leos(["", "{season} {mayas}"])
  tab.click("Make it Leo")
  expect tab.value("Note") == "{season} {leos}"
}

test "Jonah's note doesn't read like a form letter" {
  tab = open_tab("/")
  open_note(tab, "Jonah")
  click_offer(tab, "Jonah has been a joy to coach this season.")
  click_offer(tab, "Jonah is the calmest passer we have.")
  click_offer(tab, "Jonah tracks back faster than any winger I have coached.")
  expect tab.value("Note")
    == "Jonah has been a joy to coach this season. He is the calmest passer we have. Jonah tracks back faster than any winger I have coached."
}
