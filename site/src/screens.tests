import test_tabs { BrowserTab, css }
import ./testing/page_steps { open_note, open_with }

with test_tabs

// Each note has ten counted words. All share three, and Leo and Sam share four more.
fn open_overlapping() -> BrowserTab {
  open_with([
    "She never gives up. Maya scored twice in our very last match.",
    "He never gives up. Leo is a good sport. Well done indeed.",
    "They never give up. Sam is a good sport. What a year.",
    "Ava never gives up. She learned to head a high ball safely.",
  ])
}

test "every overlapping pair is listed, with those that are too alike first" {
  tab = open_overlapping()
  tab.click("Compare")
  expect tab.texts(css(".pairs .names")) == [
    "Maya and Ava siblings too alike",
    "Leo and Sam too alike",
    "Maya and Leo",
    "Maya and Sam",
    "Leo and Ava",
    "Sam and Ava",
  ]
  expect tab.texts(css(".pairs b")) == ["30%", "70%", "30%", "30%", "30%", "30%"]
  expect (tab.attribute(css(".pairs li:nth-child(2) .bar span"), "style") else "").contains("70%")
  expect tab.texts(css(".verdict h2")) == ["30% alike: too much"]
  expect tab.has_text(css(".verdict"), "For siblings, keep it under 20%.")
  expect tab.texts(css(".letter .shade-sibling")) == ["She never gives up.", "Ava never gives up."]
}

test "a line on the pitch joins the right two players" {
  tab = open_overlapping()
  tab.click("Compare")
  expect [
    tab.count(css("svg > path[stroke-width]")),
    tab.count(css("path.too-alike")),
    tab.count(css(".marker.blank")),
  ] == [6, 2, 1]

  // Of five players, the first is at the top, and the fourth is 216 degrees round.
  line = tab.attribute(css("path.siblings"), "d") else ""
  expect line.starts_with("M 0.0 -150.0 ") and line.ends_with(" -88.2 121.4")
  expect tab.texts(css(".marker.chosen")) == ["Maya", "Ava"]
  expect tab.attribute(css(".marker.chosen + .marker.blank circle"), "cx")?.starts_with("-142.")
    == true
  expect tab.attribute(css("path.too-alike:not(.siblings)"), "stroke-width") == "10.25"
}

test "two notes side by side shade only what they share with each other" {
  tab = open_overlapping()
  tab.click("Compare")
  tab.click(css(".pairs .names", text: "Maya and Leo"))
  expect tab.texts(css(".verdict h2")) == ["30% alike"]
  expect tab.texts(css(".letter .shade-one_note")) == ["She never gives up.", "He never gives up."]
  tab.type("Second note", "James")
  expect tab.texts(css(".verdict h2")) == ["0% alike"] and tab.is_visible("Nothing is written yet.")
}

test "rewording a note clears its warning" {
  tab = open_overlapping()
  open_note(tab, "Sam")
  tab.click("Side by side")
  expect tab.texts(css(".verdict h2")) == ["70% alike: too much"]
  tab.click("Edit Leo’s note")
  tab.type("Note", "Leo is one of a kind.")
  tab.click("Compare")
  expect tab.texts(css(".pairs .names"))
    == ["Maya and Ava siblings too alike", "Maya and Sam", "Sam and Ava"]
}

test "a squad with no notes has nothing to compare" {
  tab = open_with([])
  tab.click("Compare")
  expect tab.is_visible("No two notes have a passage in common.")
}

test "two long notes that share one short sentence are listed" {
  tab = open_with(["Go, Maya! {"One more. ".repeat(60)}", "Go, Leo! {"Two less. ".repeat(60)}"])
  tab.click("Compare")
  expect tab.texts(css(".pairs .names")) == ["Maya and Leo"]
  expect tab.texts(css(".verdict h2")) == ["1% alike"]
}
