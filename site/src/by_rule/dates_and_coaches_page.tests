// Rule 2, on the page. A date, or the coach's name, is asked about before it's taken for the
// child's, and can be kept.

import test_tabs { BrowserTab, css }
import ../testing/page_steps {
  add_players, bookends_of, choices, draft_bookend, flagged_words, open_note, open_with, reply,
}

with test_tabs

fn open_with_june(notes: [Str]) -> BrowserTab {
  tab = open_with(notes)
  add_players(tab, "June Ito, she")
  open_note(tab, "June")
  tab
}

test "an opening and a closing ask, and keep both on every card" {
  (opening, closing) = ("Coach Park and I thank you.", "The team party is on June 5.")
  tab = open_with_june([])
  draft_bookend(tab, :closing, closing)
  expect choices(tab) == ["June", "[player]"]
  reply(tab, ["June"], finish: "Save")
  open_note(tab, "Leo")
  draft_bookend(tab, :opening, opening)
  reply(tab, ["Park"], finish: "Save")

  for name in ["Maya", "Leo", "Sam", "Ava", "James", "June"] {
    expect bookends_of(tab, name) == [opening, closing] and flagged_words(tab).is_empty()
  }
}

test "borrowing asks about the date alone, which is then on purpose" {
  tab = open_with_june([])
  tab.type("Note", "June scored twice on June 5.")
  open_note(tab, "Leo")
  tab.click(css(".offer"))
  expect choices(tab) == ["June", "Leo"]
  reply(tab, ["June"])
  expect tab.value("Note") == "Leo scored twice on June 5." and flagged_words(tab).is_empty()
}

test "so does mending it" {
  tab = open_with_june(["", "Leo scored twice on June 5."])
  open_note(tab, "Leo")
  tab.click("Make it Leo")
  reply(tab, ["June"])
  expect tab.value("Note") == "Leo scored twice on June 5." and flagged_words(tab).is_empty()
}

test "the parents' surname still changes with no question" {
  tab = open_with(["Please thank Mr. and Mrs. Okafor for the oranges."])
  open_note(tab, "Leo")
  tab.click(css(".offer"))
  expect tab.value("Note") == "Please thank Mr. and Mrs. Park for the oranges."
}

test "a season is asked about beside a number, and nowhere else" {
  tab = open_with([])
  add_players(tab, "Summer Ito, she")
  open_note(tab, "Summer")
  tab.type("Note", "Summer 2027 will be fun. Summer scored 3 goals.")
  open_note(tab, "Leo")
  tab.paste("Note", "Summer 2027 will be fun.")
  expect choices(tab) == ["Leo", "Summer"]
  tab.click("Cancel")
  tab.paste("Note", "Summer scored 3 goals.")
  expect tab.count(css("dialog")) == 0 and tab.value("Note") == "Leo scored 3 goals."
}
