import test_tabs { BrowserTab, TabStorageArea, css, open_tab }
import ./helpers { open_with }

with test_tabs

const broken = "\{broken notes of mine"

fn warning_count(tab: BrowserTab) -> Int {
  tab.texts(css("[role=alert]")).count(text => text.contains("can’t be read"))
}

// Presses each warning's button.
fn downloaded(tab: BrowserTab) -> List<Text> {
  before = tab.downloads().size
  for row in 1..=warning_count(tab) {
    tab.click(css(".unreadable:nth-child({row}) button", text: "Download them"))
  }

  tab.downloads()[before..].map(file => file.text())
}

fn ask_to_discard(tab: BrowserTab) {
  tab.click(css(".unreadable:first-child button", text: "Discard them"))
}

test "notes that can't be read are kept, with a warning, until they're discarded" {
  tab = open_tab("/")
  tab.store(:unsent, "squad", broken)
  tab.reload()
  expect warning_count(tab) == 1
  tab.type("Note", "x")
  expect warning_count(tab) == 1
  tab.click("Start your own squad")
  tab.type("Players", "Ben Ito, he")
  tab.click("Start with 1 player")
  tab.type("Note", "Great save.")
  tab.reload()
  expect tab.value("Note") == "Great save." and downloaded(tab) == [broken]

  ask_to_discard(tab)
  tab.click("Discard")
  tab.reload()
  expect tab.value("Note") == "Great save." and warning_count(tab) == 0
}

// `spoil` is some other program's write, which a tab that's frozen doesn't hear of.
type Step =
  | spoil(is_heard: Bool)
  | write
  | undo
  | rename_team
  | reload
  | discard(is_confirmed: Bool)

type Steps = List<Step> where it.size <= 8

// Where earlier versions of the page may have left such a text.
const old_places: List<(TabStorageArea, Text)> = [
  (:local, "squad"),
  (:local, "squad.unread"),
  (:unsent, "squad.unread"),
]

test "whatever happens, each text that can't be read is on offer until it's discarded" (
  is_left: (Bool, Bool, Bool),
  steps: Steps,
) {
  set_time_limit(3m)
  tab = open_with([])
  var kept = List<Text>()
  for at, (area, key) in old_places {
    if not [is_left.0, is_left.1, is_left.2][at] { continue }
    kept.push("old notes {at}")
    tab.store(area, key, kept[kept.size - 1])
  }

  tab.reload()
  for at, step in steps {
    match step {
      :spoil(is_heard) => {
        // The page can't answer for a text that the other program itself writes over.
        if kept.has(tab.stored(:unsent, "squad") else "") { continue }
        kept.push(" \{Lucía’s\r\nnotes {at}\n")
        tab.store(:unsent, "squad", kept[kept.size - 1], is_heard: is_heard)
        if not is_heard { tab.type("Note", "Unaware {at}.") }
      }
      :write => {
        tab.type("Note", "Note {at}.")
        expect (tab.stored(:unsent, "squad") else "").contains("Note {at}.")
      }
      :undo => tab.press_in("Note", "ctrl+z")
      :rename_team => {
        for label in ["Squad menu", "Team and sign-off"] { tab.click(label) }
        tab.type("Team", "Team {at}")
        tab.click("Save")
      }
      :reload => tab.reload()
      :discard(is_confirmed) => {
        first = downloaded(tab).first() else continue
        ask_to_discard(tab)
        tab.click(if is_confirmed { "Discard" } else { "Cancel" })
        if is_confirmed { kept.retain(text => text != first) }
      }
    }

    expect downloaded(tab).sorted() == kept.sorted()
  }

  tab.reload()
  expect downloaded(tab).sorted() == kept.sorted()
}
