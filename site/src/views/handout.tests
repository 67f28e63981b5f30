import test_tabs { BrowserTab, css, in_row }
import ../testing/page_steps { answer, open_with }

with test_tabs

fn open_handout() -> BrowserTab {
  tab = open_with([
    "Maya's passing is superb.\nShe should use her left foot.\n",
    " ",
    "Sam is like Leo.",
  ])
  answer(tab, :compliment, "Yes")
  answer(tab, :advice, "Yes")
  tab.click("Squad menu")
  tab.click("Team and sign-off")
  tab.type("Sign-off", "Coach Jo")
  tab.click("Save")
  tab.click("Hand out")
  tab
}

test "each written note gets a card, which says what it still needs" {
  tab = open_handout()
  expect tab.texts(css(".cards h3")) == ["For Maya Okafor", "For Sam"]
  expect tab.texts(css(".summary h2")) == ["2 notes to hand out"]
  expect tab.texts(css(".summary p"))
    == ["1 could use another look. Nothing is written for Leo, Ava and James."]
  expect tab.texts(css(".cards .needs span"))
    == ["Needs a compliment", "Needs something to work on", "Has a slip to check"]
  tab.click("Edit Sam’s note")
  expect tab.value("Note") == "Sam is like Leo."
}

test "a note can be copied, and all of them downloaded" {
  tab = open_handout()
  tab.click("Copy Sam’s note")
  expect tab.copied() == "For Sam\n\nSam is like Leo.\n\nCoach Jo"
  tab.click("Download as text")
  expect tab.downloads()[0].text() == """
    For Maya Okafor

    Maya's passing is superb.
    She should use her left foot.

    Coach Jo

    * * *

    For Sam

    Sam is like Leo.

    Coach Jo

    """
}

test "a printout has the notes, and none of the warnings" {
  tab = open_handout()
  expect tab.is_visible("Has a slip to check") and tab.is_visible("Print")
  tab.set_printing(true)
  expect tab.is_visible("Sam is like Leo.")
  expect not tab.is_visible("Has a slip to check") and not tab.is_visible("Print")
}

test "there's nothing to print before anything is written" {
  tab = open_with([])
  tab.click("Hand out")
  expect tab.is_disabled("Print") and tab.is_disabled("Download as text")
  expect tab.texts(css(".summary p")) == ["Nothing is written for Maya, Leo and 3 others."]
}
