import test_tabs { BrowserTab, css, open_tab }
import ../rules/checklist { Need }
import ../testing/page_steps {
  add_players, answer, bookends_of, draft_bookend, note_of, open_file, open_note, open_with,
  save_bookend, start_squad,
}

with test_tabs

fn open_thanked(notes: [Str]) -> BrowserTab {
  tab = open_with(notes)
  save_bookend(tab, :opening, "Thank you for sharing Maya with us. She works hard.")
  save_bookend(tab, :closing, "I hope she comes back in the spring.")
  tab
}

test "they suit every player, whoever joins, leaves or is edited" {
  tab = open_thanked([])
  sams: List<Text> = [
    "Thank you for sharing Sam with us. They work hard.",
    "I hope they come back in the spring.",
  ]
  expect bookends_of(tab, "Sam") == sams
  open_note(tab, "Maya")
  for label in ["Edit player", "Remove"] { tab.click(label) }
  add_players(tab, "Ben Ito, he")
  tab.reload()
  expect bookends_of(tab, "Sam") == sams
  expect bookends_of(tab, "Ben")[0] == "Thank you for sharing Ben with us. He works hard."
  for label in ["Edit player", "they/them", "Save"] { tab.click(label) }
  expect bookends_of(tab, "Ben")[0] == "Thank you for sharing Ben with us. They work hard."
}

fn copies(tab: BrowserTab) -> List<Text> {
  tab.click("Hand out")
  var all = List<Text>()
  for name in ["Maya", "Ava"] {
    tab.click("Copy {name}’s note")
    all.push(tab.copied() else "")
  }

  all
}

test "they're handed out and backed up, can be left off, and make no notes alike" {
  tab = open_thanked(["She scored at Oakwood.", "", "", "She tackles cleanly."])
  for label in ["Squad menu", "Team and sign-off"] { tab.click(label) }
  tab.type("Sign-off", "Coach Dan")
  tab.click("Save")
  tab.click("Compare")
  expect tab.is_visible("No two notes have a passage in common.")
  tab.click("Write")
  open_note(tab, "Ava")
  tab.click("Leave the opening off")
  expect tab.is_visible("Left off for Ava.")

  mayas: List<Text> = [
    "Thank you for sharing Maya with us. She works hard.",
    "She scored at Oakwood.",
    "I hope she comes back in the spring.",
  ]
  avas: List<Text> = ["She tackles cleanly.", "I hope she comes back in the spring."]
  letters: List<Text> = [
    "For Maya Okafor\n\n{mayas.join("\n\n")}\n\nCoach Dan",
    "For Ava Okafor\n\n{avas.join("\n\n")}\n\nCoach Dan",
  ]
  expect copies(tab) == letters
  expect tab.texts(css(".cards h3")) == ["For Maya Okafor", "For Ava Okafor"]
  expect tab.texts(css(".cards .text")) == mayas + avas

  for label in ["Squad menu", "Backup", "Save a backup", "Close", "Write"] { tab.click(label) }
  start_squad(tab, "Ben Ito, he")
  expect bookends_of(tab, "Ben").is_empty() and tab.is_visible("Add everyone’s opening")
  open_file(tab, tab.downloads()[0].text())
  expect copies(tab) == letters
}

const daughter =
  "Thank you for sharing your daughter with us. She is kind and cares about everyone."

test "the questions are asked once, even for pronouns that nobody has yet" {
  tab = open_with([])
  start_squad(tab, "Maya Okafor, she\nAva Okafor, she")
  draft_bookend(tab, :opening, daughter)
  expect tab.is_visible("Does “daughter” mean the player?")
  expect tab.texts(css(".choices button")) == ["care", "cares"]
  expect tab.count(css("dialog [aria-pressed=true]")) == 0 and tab.is_disabled("Save")
  tab.click("care")
  expect tab.is_disabled("Save")
  tab.click("Cancel")
  expect bookends_of(tab, "Maya").is_empty()

  draft_bookend(tab, :opening, daughter)
  tab.click("Yes: daughter, son or child")
  expect tab.is_disabled("Save")
  for label in ["care", "Save"] { tab.click(label) }
  add_players(tab, "Leo, he\nSam, they")
  expect tab.count(css("dialog")) == 0
  expect bookends_of(tab, "Leo")
    == ["Thank you for sharing your son with us. He is kind and cares about everyone."]
  expect bookends_of(tab, "Sam")
    == ["Thank you for sharing your child with us. They are kind and care about everyone."]
}

test "anyone's version can be read before saving, and an answer lasts while its sentence does" {
  tab = open_with([])
  draft_bookend(tab, :opening, daughter)
  for label in ["Yes: daughter, son or child", "care"] { tab.click(label) }
  tab.press_in("Opening", "ctrl+end")
  tab.paste("Opening", " She sings.")
  expect tab.texts(css(".version"))
    == ["Thank you for sharing your son with us. He is kind and cares about everyone. He sings."]
  tab.type("Read it as", "Sam")
  expect tab.has_text(css(".version"), "They are kind and care about everyone. They sing.")
  for _ in 0..". She sings.".size { tab.press_in("Opening", "backspace") }
  expect tab.count(css("dialog [aria-pressed=true]")) == 1 and tab.is_disabled("Save")
}

test "each change is one step for Undo" {
  tab = open_with([])
  save_bookend(tab, :closing, "Bye, Maya.\n\nRest well.")
  for label in ["Leave the closing off", "Put the closing back"] { tab.click(label) }
  save_bookend(tab, :closing, " ")
  for count in [0, 1, 0, 1] {
    expect tab.count(css(".bookend .text")) == count
    tab.click("Undo")
  }

  expect tab.is_disabled("Undo") and tab.is_visible("Add everyone’s closing")
}

test "a dialog that's left open starts over on another tab's opening" {
  first = open_with([])
  draft_bookend(first, :opening, "Hello.")
  second = open_tab("/")
  open_note(second, "Leo")
  save_bookend(second, :opening, "He shone.")
  expect first.value("Opening") == "She shone."
  first.click("Save")
  expect bookends_of(second, "Sam") == ["They shone."]
}

test "a squad that was saved before there were any has neither, and keeps its figures and ticks" {
  tab = open_tab("/")
  tab.store(
    :unsent,
    "squad",
    `{"is_sample":true,"players":[{"person":{"id":1,"name":"Maya","pronouns":"she"},"family":1,"note":{"text":"Maya brought the oranges. She should look up."}},{"person":{"id":2,"name":"Leo","pronouns":"he"},"family":2,"note":{"text":"He should look up. He sang on the bus."}}],"labels":{"brought th orang":"compliment","should look up":"advice"},"next_id":3}`,
  )
  tab.reload()
  expect bookends_of(tab, "Maya").is_empty()
  expect tab.value("Note") == "Maya brought the oranges. She should look up."
  expect tab.texts(css(".checks b"))
    == ["Too much like Leo’s note: 50%", "A specific compliment", "Something to work on"]
}

fn players_with_slips(tab: BrowserTab) -> List<Text> {
  tab.texts(css(".player:has(.need-mending) b"))
}

test "one answer clears a slip for everyone, and the mention lasts through edits" {
  tab = open_with([])
  save_bookend(tab, :closing, "Thanks to Leo's dad for the oranges. Maya should rest now.")
  expect players_with_slips(tab) == ["Maya", "Sam", "Ava", "James"]
  expect tab.texts(css(".bookend .slip")) == ["Leo"]
  expect tab.texts(css(".checks .need-mending q")) == ["Thanks to Leo's dad for the oranges."]
  tab.click("It’s on purpose")
  expect players_with_slips(tab).is_empty()
  expect bookends_of(tab, "Leo") == ["Thanks to Leo's dad for the oranges. Leo should rest now."]
  save_bookend(tab, :closing, "Thanks to Leo's dad for the apples. Leo should rest now.")
  expect bookends_of(tab, "Ava") == ["Thanks to Leo's dad for the apples. Ava should rest now."]
  expect players_with_slips(tab).is_empty()

  open_note(tab, "Leo")
  tab.click("Edit player")
  tab.type("First name", "Leon")
  expect tab.is_visible("Everyone’s closing will be rewritten to match.")
  tab.click("Save")
  expect bookends_of(tab, "Ava") == ["Thanks to Leon's dad for the apples. Ava should rest now."]
  expect players_with_slips(tab).is_empty()
}

test "a they that's on purpose stays so when a they player's version is edited" {
  tab = open_with([])
  save_bookend(tab, :opening, "We beat Oakwood twice. They are a fine team.")
  tab.click("It’s on purpose")
  open_note(tab, "Sam")
  save_bookend(tab, :opening, "We beat Oakwood twice. They are a fine team. Sam played well.")
  expect bookends_of(tab, "Maya")
    == ["We beat Oakwood twice. They are a fine team. Maya played well."]
  expect players_with_slips(tab).is_empty()
}

test "a slip keeps a player from being ready, even a name that joins later, unless it's left off" {
  tab = open_with(["Her save was superb. She should work on her throws."])
  for need in [Need.compliment, :advice] { answer(tab, need, "Yes") }
  save_bookend(tab, :opening, "Nia brought the oranges.")
  expect tab.texts(css(".progress")) == ["1 of 5 ready"]
  add_players(tab, "Nia, she")
  expect tab.texts(css(".progress")) == ["0 of 6 ready"] and not players_with_slips(tab).has("Nia")
  tab.click("Leave the opening off")
  expect tab.texts(css(".progress")) == ["1 of 6 ready"]
}

test "a removed player's name is still a slip, and can be mended for everyone" {
  tab = open_with([])
  save_bookend(tab, :closing, "Thanks to Leo for the oranges.")
  open_note(tab, "Leo")
  for label in ["Edit player", "Remove"] { tab.click(label) }
  tab.reload()
  expect tab.texts(css(".player b")) == ["Maya", "Sam", "Ava", "James"]
  expect bookends_of(tab, "Maya") == ["Thanks to Leo for the oranges."]
  expect tab.texts(css(".bookend .slip")) == ["Leo"]
  tab.click("Make it Maya")
  expect bookends_of(tab, "Sam") == ["Thanks to Sam for the oranges."]
    and players_with_slips(tab).is_empty()
}

test "a mend waits for its answers, goes for everyone, and is one step for Undo" {
  tab = open_with([])
  save_bookend(tab, :opening, "Leo shone. He is kind and cares about everyone.")
  tab.click("Make it Maya")
  tab.press("enter")
  expect tab.count(css("dialog [aria-pressed=true]")) == 0 and tab.is_disabled("Use these words")
  for label in ["care", "Use these words"] { tab.click(label) }
  expect bookends_of(tab, "Sam") == ["Sam shone. They are kind and care about everyone."]
  expect players_with_slips(tab).is_empty()
  tab.click("Undo")
  expect bookends_of(tab, "Sam") == ["Leo shone. He is kind and cares about everyone."]
}

test "a mend isn't put into an opening that another tab has changed" {
  first = open_with([])
  save_bookend(first, :opening, "He is kind and cares about everyone.")
  first.click("Use she/her")
  save_bookend(open_tab("/"), :opening, "Hello.")
  for label in ["care", "Use these words"] { first.click(label) }
  expect bookends_of(first, "Maya") == ["Hello."]
  expect first.is_visible("The opening was changed in another tab, so it was left as it is.")
}

test "editing a player who's mentioned asks first, and is one step for Undo" {
  tab = open_with([])
  text = "Our captain was Leo. He is kind and cares about everyone."
  save_bookend(tab, :opening, text)
  tab.click("It’s on purpose")
  open_note(tab, "Leo")
  for label in ["Edit player", "they/them"] { tab.click(label) }
  expect tab.is_visible("Which did you mean, in the opening?") and tab.is_disabled("Save")
  for label in ["care", "Save"] { tab.click(label) }
  expect bookends_of(tab, "James")
    == ["Our captain was Leo. They are kind and care about everyone."]
  expect players_with_slips(tab).is_empty()
  tab.click("Undo")
  expect bookends_of(tab, "James") == [Text(text)]
}

fn figures(tab: BrowserTab) -> List<Text> {
  tab.click("Compare")
  found = tab.texts(css(".pairs li:has(.siblings) b")) + tab.texts(css(".pairs .names"))
  tab.click("Write")
  found
}

test "one button takes the repeats out of every note, and one Undo brings them back" {
  notes: List<Str> = [
    "Thank you for sharing Maya with us. She scored at Oakwood.",
    "Thank you for sharing Leo with us. He made a brave save against Hillcrest in the rain.",
    "",
    "Thank you for sharing Ava with us! She tackles cleanly.",
  ]
  tab = open_with(notes)
  before = figures(tab)
  save_bookend(tab, :opening, "Thank you for sharing Maya with us.")
  open_note(tab, "Leo")
  tab.click("Leave the opening off")
  expect figures(tab) == before and before[..2] == ["75%", "Maya and Ava siblings too alike"]
  expect players_with_slips(tab) == ["Maya", "Ava"]

  open_note(tab, "Ava")
  expect tab.texts(css(".checks .need-mending q")) == ["Thank you for sharing Ava with us!"]
  expect tab.texts(css(".backdrop .slip")) == ["Thank you for sharing Ava with us!"]
  expect tab.texts(css(".checks .need-mending button")) == ["Take the repeats out of every note"]
  expect tab.count(css(".bookend span:not(.shade-clear)")) == 0
  tab.click("Take the repeats out of every note")
  expect ["Maya", "Leo", "Ava"].map(name => note_of(tab, name))
    == ["She scored at Oakwood.", Text(notes[1]), "She tackles cleanly."]
  expect figures(tab).is_empty() and players_with_slips(tab).is_empty()
  tab.click("Undo")
  expect note_of(tab, "Maya") == notes[0] and note_of(tab, "Ava") == notes[3]
}

test "a closing earns nobody a tick, and costs nobody one" {
  tab = open_with(["She scored at Oakwood.", "He should work on his left foot."])
  answer(tab, :compliment, "Yes")
  open_note(tab, "Leo")
  answer(tab, :advice, "Yes")
  open_note(tab, "Maya")
  save_bookend(tab, :closing, "She should work on her left foot.")
  expect tab.texts(css(".checks b")) == ["A specific compliment", "Nothing to work on yet"]
  open_note(tab, "Leo")
  expect tab.texts(css(".checks b")) == [
    "A sentence repeats the opening or closing",
    "No specific compliment yet",
    "Something to work on",
  ]
}

test "neither is offered to borrow, and nor is a sentence that is or would be a repeat" {
  tab = open_with(["", "He sings. He hums."])
  save_bookend(tab, :opening, "She sings. She claps.")
  expect tab.texts(css(".offer .sentence")) == ["She hums."]
  tab.click("Leave the opening off")
  expect tab.texts(css(".offer .sentence")) == ["She hums."]
  open_note(tab, "Leo")
  tab.click("Leave the opening off")
  open_note(tab, "Sam")
  expect tab.texts(css(".offer .sentence")) == ["They hum."]
  open_note(tab, "Maya")
  expect tab.texts(css(".offer .sentence")) == ["She sings.", "She hums."]
}
