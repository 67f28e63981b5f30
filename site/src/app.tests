import json
import test_tabs { css, open_blank_tab, open_tab, wait }
import ./testing/fixtures { squad_with }
import ./testing/page_steps {
  answer, bookends_of, click_offer, note_of, open_note, open_with, start_squad,
}

with test_tabs

test "a first visit shows a sample squad of sixteen" {
  tab = open_tab("/")
  expect tab.count(css(".player")) == 16
  expect tab.is_visible("For Maya Okafor")
  expect tab.texts(css(".player:has(.ready) b")) == ["Leo", "Sam", "Grace"]
  expect bookends_of(tab, "Sam") == [
    "Thank you for sharing Sam with us this fall. We finished with six wins, three draws and a great many muddy socks.",
    "Training starts again on March 14, and I hope they come back for it.",
  ]
}

test "the example in README.md runs as shown" {
  hers = "She times her tackles beautifully and is always the first to help an opponent up."
  theirs = "They time their tackles beautifully and are always the first to help an opponent up."
  tab = open_tab("/")
  open_note(tab, "Kai")
  tab.type("Search the sentences", "tackles")
  expect tab.value("Note") == "" and tab.texts(css(".offer small")) == ["Written for Priya"]
  click_offer(tab, theirs)
  expect tab.value("Note") == theirs and tab.texts(css(".backdrop .shade-one_note")) == [theirs]
  expect tab.is_visible("Too much like Priya’s note: 100%")
  tab.click("Side by side")
  expect tab.texts(css(".verdict h2")) == ["100% alike: too much"]
  expect tab.texts(css(".letter .shade-one_note")) == [theirs, hers]
  tab.click("Undo")
  expect tab.is_visible("Nothing is written yet.")
}

test "what's typed goes in the open note, and lasts through a reload" {
  tab = open_with([])
  open_note(tab, "Leo")
  tab.type("Note", "Leo was brave.")
  tab.reload()
  expect tab.is_visible("For Leo Park") and tab.value("Note") == "Leo was brave."
  expect note_of(tab, "Maya") == ""
}

test "what's typed is kept where it outlasts a browser that's killed" {
  tab = open_with(["", "Leo was brave."])
  tab.type("Note", "Maya was quick.")
  kept = tab.stored(:unsent, "squad") else ""
  expect kept.contains("Maya was quick.") and kept.contains("Leo was brave.")
}

test "a squad that an earlier version saved still opens, and none of it is lost by a change" {
  tab = open_blank_tab()
  tab.store(:local, "squad", json.encode(squad_with(["Hello.", "Leo was brave."])))
  tab.visit("/")
  expect tab.value("Note") == "Hello."
  tab.type("Note", "Maya was quick.")
  tab.reload()
  expect [note_of(tab, "Maya"), note_of(tab, "Leo")] == ["Maya was quick.", "Leo was brave."]
}

test "shared passages are shaded as they're typed, most strongly for a sibling" {
  tab = open_with(["", "He runs. He jumps.", "They jump.", "Ava sings."])
  tab.type("Note", "She runs. She jumps. She sings. She hums.")
  expect tab.texts(css(".backdrop .shade-one_note")) == ["She runs."]
  expect tab.texts(css(".backdrop .shade-several_notes")) == ["She jumps."]
  expect tab.texts(css(".backdrop .shade-sibling")) == ["She sings."]
}

test "the squad list shows who lacks a compliment or advice" {
  tab = open_with([
    "Maya's passing is superb. She should use her left foot.",
    "Leo is a great kid. He should smile more.",
    "Sam scored twice, like Leo.",
  ])
  for name in ["Maya", "Sam"] {
    open_note(tab, name)
    answer(tab, :compliment, "Yes")
  }

  for name in ["Maya", "Leo"] {
    open_note(tab, name)
    answer(tab, :advice, "Yes")
  }

  expect tab.texts(css(".progress")) == ["1 of 5 ready"]
  expect tab.attribute(css("progress"), "value") == "1"
    and tab.attribute(css("progress"), "max") == "5"
  expect tab.texts(css(".filters b")) == ["3", "3", "1", "0"]
  expect [tab.count(css(".needs .need-compliment")), tab.count(css(".needs .ready"))] == [3, 1]
  tab.click(css(".filters .need-compliment"))
  expect tab.texts(css(".player b")) == ["Leo", "Ava", "James"]
  tab.click(css(".filters .need-advice"))
  expect tab.texts(css(".player b")) == ["Sam", "Ava", "James"]
  tab.click(css(".filters .need-rewording"))
  expect tab.is_visible("Nobody is left on this list.")
  tab.click(css(".filters .need-rewording"))
  expect tab.count(css(".player")) == 5
}

test "Undo takes back a burst of typing, in the note where it was typed" {
  tab = open_with(["Hello."])
  expect tab.is_disabled("Undo")
  tab.type("Note", "One.")
  wait(2s)
  tab.type("Note", "Two.")
  tab.press("ctrl+z")
  expect tab.value("Note") == "One."
  open_note(tab, "Leo")
  tab.click("Undo")
  expect tab.is_visible("For Maya Okafor") and tab.value("Note") == "Hello."
  tab.click("Redo")
  expect note_of(tab, "Maya") == "One."
}

test "the keys undo and redo a borrowing, except in the field for searching" {
  redo = each("ctrl+y", "ctrl+shift+z")
  tab = open_with(["She never gives up."])
  open_note(tab, "Leo")
  tab.click(css(".offer"))
  tab.press("ctrl+z")
  expect tab.value("Note") == ""
  tab.press(redo)
  expect tab.value("Note") == "He never gives up."
  tab.press_in("Search the sentences", "ctrl+z")
  expect tab.value("Note") == "He never gives up."
}

test "a squad of one can be finished and handed out, but not compared" {
  tab = open_tab("/")
  start_squad(tab, "Ben Ito, he")
  tab.type("Note", "His penalty save was superb. He should work on his throws.")
  answer(tab, :compliment, "Yes")
  answer(tab, :advice, "Yes")
  expect tab.texts(css(".progress")) == ["1 of 1 ready"]
  tab.click("Compare")
  expect tab.is_visible("Comparing takes two players.")
  tab.click("Hand out")
  expect tab.is_visible("1 note to hand out")
  expect tab.is_visible("Every one is ready. Well played, coach.")
}

test "two tabs keep each other's work, and Undo can't erase it" {
  first = open_with([])
  second = open_tab("/")
  open_note(second, "Leo")
  first.type("Note", "From the first.")
  second.type("Note", "From the second.")
  expect first.is_disabled("Undo")
  expect note_of(first, "Leo") == "From the second."
    and note_of(second, "Maya") == "From the first."
}

test "every screen fits a phone" {
  tab = open_tab("/")
  tab.resize(360, 740)
  for screen in ["Compare", "Hand out", "Write"] {
    tab.click(screen)
    expect not tab.overflows_horizontally(css("html"))
  }
}

test "the shading lies exactly under the text that's typed" {
  tab = open_tab("/")
  expect tab.bounding_box(css(".backdrop")) == tab.bounding_box("Note")
}

test "the page survives being used at random" {
  set_time_limit(3m)
  open_tab("/").run_random_steps(120)
}
