import test_tabs { BrowserTab, css, open_tab }

with test_tabs

const broken = "\{broken notes of mine"

fn warning_count(tab: BrowserTab) -> Int {
  tab.texts(css("[role=alert]")).count(text => text.contains("can’t be read"))
}

// Presses each warning's button.
fn downloaded(tab: BrowserTab) -> List<Text> {
  before = tab.downloads().size
  for row in 1..=warning_count(tab) {
    tab.click(css(".unreadable:nth-child({row}) button", text: "Download them"))
  }

  tab.downloads()[before..].map(file => file.text())
}

fn ask_to_discard(tab: BrowserTab) {
  tab.click(css(".unreadable:first-child button", text: "Discard them"))
}

test "notes that can't be read are kept, with a warning, until they're discarded" {
  tab = open_tab("/")
  tab.store(:unsent, "squad", broken)
  tab.reload()
  expect warning_count(tab) == 1
  tab.type("Note", "x")
  expect warning_count(tab) == 1
  tab.click("Start your own squad")
  tab.type("Players", "Ben Ito, he")
  tab.click("Start with 1 player")
  tab.type("Note", "Great save.")
  tab.reload()
  expect tab.value("Note") == "Great save." and downloaded(tab) == [broken]

  ask_to_discard(tab)
  tab.click("Discard")
  tab.reload()
  expect tab.value("Note") == "Great save." and warning_count(tab) == 0
}
