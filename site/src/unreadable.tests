import random
import test_tabs { BrowserTab, TabStorageArea, css, open_tab, wait }
import ./testing/page_steps { open_with, start_squad }

with test_tabs

const broken = "\{broken notes of mine"

fn warning_count(tab: BrowserTab) -> Int {
  tab.texts(css("[role=alert]")).count(text => text.contains("can’t be read"))
}

// Presses each warning's button, after a pause, since a browser drops downloads that come too fast.
fn downloaded(tab: BrowserTab) -> List<Text> {
  wait(2s)
  before = tab.downloads().size
  for row in 1..=warning_count(tab) {
    tab.click(css(".unreadable:nth-child({row}) button", text: "Download them"))
  }

  tab.downloads()[before..].map(file => file.text())
}

fn ask_to_discard(tab: BrowserTab) {
  tab.click(css(".unreadable:first-child button", text: "Discard them"))
}

test "notes that can't be read are kept, with a warning, until they're discarded" {
  tab = open_tab("/")
  tab.store(:unsent, "squad", broken)
  tab.reload()
  expect warning_count(tab) == 1
  tab.type("Note", "x")
  expect warning_count(tab) == 1
  tab.click("Start your own squad")
  tab.type("Players", "Ben Ito, he")
  tab.click("Start with 1 player")
  tab.type("Note", "Great save.")
  tab.reload()
  expect tab.value("Note") == "Great save." and downloaded(tab) == [broken]

  ask_to_discard(tab)
  tab.click("Discard")
  tab.reload()
  expect tab.value("Note") == "Great save." and warning_count(tab) == 0
}

test "so is a text that has no list of players" {
  other = `{"notes":"Maya scored at Oakwood."}`
  tab = open_tab("/")
  tab.store(:unsent, "squad", other)
  tab.reload()
  expect warning_count(tab) == 1
  start_squad(tab, "Ben Ito, he")
  tab.type("Note", "Great save.")
  tab.reload()
  expect tab.value("Note") == "Great save." and downloaded(tab) == [other]
}

test "a squad that's empty, or older than the opening and closing, has no warning" {
  tab = open_tab("/")
  start_squad(tab, "Ben Ito, he")
  for label in ["Edit player", "Remove"] { tab.click(label) }
  tab.reload()
  expect tab.count(css(".player")) == 0 and warning_count(tab) == 0

  tab.store(
    :unsent,
    "squad",
    `{"players":[{"person":{"id":1,"name":"Maya","pronouns":"she"},"family":1,"note":{"text":"Hello."}}],"next_id":2}`,
  )
  tab.reload()
  expect tab.value("Note") == "Hello." and warning_count(tab) == 0
}

// `spoil` is some other program's write, which a tab that's frozen doesn't hear of.
type Step =
  | spoil(is_heard: Bool)
  | write
  | undo
  | rename_team
  | reload
  | discard(is_confirmed: Bool)

const all_steps: List<Step> = [
  :spoil(true), :spoil(false), :write, :undo, :rename_team, :reload, :discard(true),
  :discard(false),
]

// Where earlier versions of the page may have left such a text.
const old_places: List<(TabStorageArea, Text)> = [
  (:local, "squad"),
  (:local, "squad.unread"),
  (:unsent, "squad.unread"),
]

test "whatever happens, each text that can't be read is on offer until it's discarded" {
  set_time_limit(2m)
  seed = each(0..16)
  var dice = random.new(seed)
  tab = open_with([])
  var kept = List<Text>()
  for at, (area, key) in old_places {
    if (seed >> at) & 1 == 0 { continue }
    kept.push("old notes {at}")
    tab.store(area, key, kept[kept.size - 1])
  }

  tab.reload()
  for at in 0..10 {
    match all_steps[dice.below(all_steps.size)] {
      :spoil(is_heard) => {
        // The page can't answer for a text that the other program itself writes over.
        if kept.has(tab.stored(:unsent, "squad") else "") { continue }
        kept.push(if at % 2 == 0 { " \{Lucía’s\r\nnotes {at}\n" } else { "\{\"notes\": {at}}" })
        tab.store(:unsent, "squad", kept[kept.size - 1], is_heard: is_heard)
        if not is_heard { tab.type("Note", "Unaware {at}.") }
      }
      :write => {
        tab.type("Note", "Note {at}.")
        expect (tab.stored(:unsent, "squad") else "").contains("Note {at}.")
      }
      :undo => tab.press_in("Note", "ctrl+z")
      :rename_team => {
        for label in ["Squad menu", "Team and sign-off"] { tab.click(label) }
        tab.type("Team", "Team {at}")
        tab.click("Save")
      }
      :reload => tab.reload()
      :discard(is_confirmed) => {
        first = downloaded(tab).first() else continue
        ask_to_discard(tab)
        tab.click(if is_confirmed { "Discard" } else { "Cancel" })
        if is_confirmed { kept.retain(text => text != first) }
      }
    }

    expect downloaded(tab).sorted() == kept.sorted()
  }

  tab.reload()
  expect downloaded(tab).sorted() == kept.sorted()
}

test "with no room to keep two texts, neither is saved over" {
  tab = open_with([])
  tab.store(:unsent, "squad.unread", "first")
  tab.store(:unsent, "squad", "second")
  tab.set_storage_full(true)
  tab.type("Note", "x")
  expect tab.is_visible("There’s no room to save that beside the notes that can’t be read.")
  tab.reload()
  expect downloaded(tab) == ["first", "second"]
}

test "a yes discards the text that was asked about, whatever another tab has done meanwhile" {
  first = open_with([])
  first.store(:unsent, "squad", broken)
  ask_to_discard(first)
  second = open_tab("/")
  second.type("Note", "Great save.")
  second.store(:unsent, "squad", "another")
  second.type("Note", "Great pass.")
  first.click("Discard")
  expect downloaded(first) == ["another"] and downloaded(second) == ["another"]
  expect first.value("Note") == "Great pass."
}
