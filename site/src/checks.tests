import test_tabs { BrowserTab, css, open_blank_tab, wait }
import ./testing/page_steps { answer, open_note, open_with }

with test_tabs

fn titles(tab: BrowserTab) -> List<Text> { tab.texts(css(".checks b")) }
fn asked_about(tab: BrowserTab) -> List<Text> { tab.texts(css(".checks .need-compliment q")) }
fn ready(tab: BrowserTab) -> List<Text> { tab.texts(css(".player:has(.ready) b")) }

test "a name left behind is caught, and one press mends its pronouns and verbs too" {
  tab = open_with([])
  open_note(tab, "Sam")
  tab.type("Note", "Hello. Leo is brave, and he never hides.")
  expect tab.texts(css(".backdrop .slip")) == ["Leo"]
  expect tab.texts(css(".checks .need-mending q")) == ["Leo is brave, and he never hides."]
  tab.click("Make it Sam")
  expect tab.value("Note") == "Hello. Sam is brave, and they never hide."
  expect tab.count(css(".slip")) == 0
}

test "a name that's on purpose stays so, but the next one is caught" {
  tab = open_with(["Maya found Leo."])
  tab.click("It’s on purpose")
  tab.reload()
  expect tab.count(css(".slip")) == 0
  tab.press_in("Note", "end")
  tab.paste("Note", " Leo is quick.")
  expect tab.value("Note") == "Maya found Leo. Leo is quick."
  expect tab.texts(css(".checks .need-mending q")) == ["Leo is quick."]
}

test "a stray pronoun and a verb that disagrees are caught" {
  tab = open_with(["", "", "They runs hard. I admire her."])
  open_note(tab, "Sam")
  expect titles(tab)[..2]
    == ["“runs” doesn’t agree with its pronoun", "“her” isn’t one of Sam’s pronouns"]
  tab.click("Make it “run”")
  tab.click("Use they/them")
  expect tab.value("Note") == "They run hard. I admire them."
}

test "the checks say how alike two notes are, and whose compliment is shared" {
  // Three of Maya's nine words are in both other notes.
  tab = open_with([
    "She passes so well. Maya should work on her long range shots.",
    "He passes so well. Leo sang on the bus all day.",
    "",
    "Ava passes so well. She has been with us for two years now.",
  ])
  expect titles(tab) == [
    "Too much like Ava’s note: 33%",
    "The only specific compliment is shared",
    "Is this something for Maya to work on?",
  ]
  expect tab.is_visible("Siblings’ notes are read side by side. Get it under 20%.")
  expect tab.is_visible("It also goes to Leo and Ava. Add one that fits nobody else.")
  tab.click("Sentence by sentence")
  expect tab.texts(css(".sharing")) == ["Same sentence for Leo and Ava.", "Only in this note."]
}

test "the coach can say what a sentence counts as" {
  tab = open_with(["Maya brought the oranges."])
  expect titles(tab) == ["No specific compliment yet", "Nothing to work on yet"]
  tab.click("Sentence by sentence")
  tab.type("Sentence 1 counts as", "Specific compliment")
  expect titles(tab) == ["A specific compliment", "Nothing to work on yet"]
}

test "a word isn't called a slip while it's still being typed" {
  tab = open_with([])
  tab.type("Note", "Thanks to Sam")
  expect tab.count(css(".slip")) == 0
  wait(2s)
  expect tab.texts(css(".slip")) == ["Sam"]
}

test "a sentence with a word changed is only nearly the same" {
  tab = open_with([
    "She has the best touch on the team.",
    "He has the best touch on the squad.",
    "They have the best touch on the team.",
  ])
  tab.click("Sentence by sentence")
  expect tab.texts(css(".sharing")) == ["Same sentence for Sam. Nearly the same for Leo."]
}

test "a note that's like several others gets one warning, for the sibling first" {
  tab = open_with(["She sings.", "He sings.", "They sing.", "Ava sings."])
  expect tab.texts(css(".checks .need-rewording b")) == ["Too much like Ava’s note: 100%"]
  expect tab.has_text(
    css(".checks .need-rewording"),
    "It’s also too close to what Leo and Sam will read.",
  )
}

test "criticism that's taken for a compliment doesn't make a note ready" {
  tab = open_with([
    "Maya has been a pleasure to coach. An area for growth is her positioning on goal kicks. She should look up before she crosses.",
  ])
  expect tab.texts(css(".progress")) == ["0 of 5 ready"]
  expect tab.count(css(".needs .need-compliment")) == 5
  expect titles(tab)
    == ["Is this Maya’s specific compliment?", "Is this something for Maya to work on?"]
  expect asked_about(tab) == ["An area for growth is her positioning on goal kicks."]
  tab.click("It’s something to work on")
  expect titles(tab) == ["No specific compliment yet", "Something to work on"]
  expect tab.texts(css(".done q")) == ["An area for growth is her positioning on goal kicks."]
  expect ready(tab).is_empty()
}

const leos_note = "His penalty save at Oakwood was superb. He should work on his throws."

test "a yes earns the tick, and holds until the sentence is reworded" {
  tab = open_with(["", leos_note])
  open_note(tab, "Leo")
  answer(tab, :advice, "Yes")
  tab.click("Hand out")
  expect tab.texts(css(".cards .needs span")) == ["Needs a compliment"]
  tab.click("Edit Leo’s note")
  expect asked_about(tab) == ["His penalty save at Oakwood was superb."] and ready(tab).is_empty()
  tab.click("Yes")
  expect asked_about(tab).is_empty() and ready(tab) == ["Leo"]
  tab.click("Undo")
  expect asked_about(tab).size == 1 and ready(tab).is_empty()

  tab.click("Yes")
  tab.reload()
  expect ready(tab) == ["Leo"]
  tab.click("Edit player")
  tab.click("they/them")
  tab.click("Save")
  expect ready(tab) == ["Leo"]
  tab.type("Note", tab.value("Note").replace("Oakwood", "Hillcrest"))
  expect asked_about(tab) == ["Their penalty save at Hillcrest was superb."]
    and ready(tab).is_empty()
}

test "lending a confirmed compliment costs both notes their tick, until it's deleted" {
  tab = open_with(["", leos_note])
  open_note(tab, "Leo")
  answer(tab, :compliment, "Yes")
  answer(tab, :advice, "Yes")
  open_note(tab, "Ava")
  tab.click(css(".offer .sentence", text: "Her penalty save at Oakwood was superb."))
  expect tab.count(css(".needs .need-compliment")) == 5
  for name in ["Leo", "Ava"] {
    open_note(tab, name)
    expect tab.texts(css(".checks .need-compliment b"))
      == ["The only specific compliment is shared"]
  }

  tab.type("Note", "")
  open_note(tab, "Leo")
  expect asked_about(tab).is_empty() and ready(tab) == ["Leo"]
}

test "the page asks about each guess of the note's own in turn" {
  tab = open_with([
    "She passes so well. She was at the final. Her shot is great, but she needs to look up. Her tackles are clean.",
    "He passes so well.",
  ])
  expect asked_about(tab) == ["She was at the final."]
  answer(tab, :compliment, "Neither")
  expect asked_about(tab) == ["Her shot is great, but she needs to look up."]
  tab.click("Both")
  expect asked_about(tab).is_empty()
  expect tab.texts(css(".done b")) == ["A specific compliment", "Something to work on"]
  tab.click("Sentence by sentence")
  expect [1, 2, 3, 4].map(number => tab.value("Sentence {number} counts as"))
    == ["guess", "general", "both", "guess"]
}

test "a double click answers for one sentence" {
  tab = open_with(["Her save was superb. Her pass was superb."])
  tab.double_click("Neither")
  expect asked_about(tab) == ["Her pass was superb."]
}

test "a guess can be confirmed sentence by sentence, and an answer changed there" {
  tab = open_with(["Her save was superb. Her pass was superb."])
  tab.click("Sentence by sentence")
  tab.type("Sentence 2 counts as", "Specific compliment")
  expect tab.texts(css(".done q")) == ["Her pass was superb."] and asked_about(tab).is_empty()
  expect tab.value("Sentence 2 counts as") == "compliment"
  tab.type("Sentence 2 counts as", "General")
  expect asked_about(tab) == ["Her save was superb."]
  tab.click("Undo")
  tab.click("Undo")
  expect tab.value("Sentence 2 counts as") == "guess"
}

test "a note whose confirmed compliment is shared says so, and asks about another" {
  tab = open_with(["Her save was superb. Her pass was superb."])
  tab.click("Yes")
  open_note(tab, "Leo")
  tab.type("Note", "His save was superb.")
  open_note(tab, "Maya")
  expect tab.texts(css(".checks .need-compliment b"))
    == ["The only specific compliment is shared", "Is this Maya’s specific compliment?"]
  expect asked_about(tab) == ["Her pass was superb."]
}

test "a choice in a squad that's already saved counts as a yes" {
  tab = open_blank_tab()
  tab.store(
    :local,
    "squad",
    `{"players":[{"person":{"id":1,"name":"Maya","pronouns":"she"},"family":1,"note":{"text":"Maya brought the oranges. She should look up."}}],"labels":{"brought th orang":"compliment","should look up":"advice"},"next_id":2}`,
  )
  tab.visit("/")
  expect ready(tab) == ["Maya"]
}

test "a name stays on purpose when text is typed before it" {
  tab = open_with(["Maya found Leo."])
  tab.click("It’s on purpose")
  tab.press_in("Note", "ctrl+home")
  tab.paste("Note", "Leo ran. ")
  expect tab.value("Note") == "Leo ran. Maya found Leo."
  expect tab.texts(css(".checks .need-mending q")) == ["Leo ran."]
}

test "typing in one note holds back no slip in the next that's opened" {
  tab = open_with(["", "Thanks to Ava"])
  tab.type("Note", "Thanks to Sam")
  open_note(tab, "Leo")
  expect tab.texts(css(".slip")) == ["Ava"]
}

fn asked_as_advice(tab: BrowserTab) -> List<Text> { tab.texts(css(".checks .need-advice q")) }

const mayas_note = "Maya scored a great goal against Oakwood. You should see her smile. She should work on her left foot."

test "only a yes earns the tick for something to work on" {
  tab = open_with([mayas_note])
  answer(tab, :compliment, "Yes")
  expect ready(tab).is_empty() and tab.count(css(".needs .need-advice")) == 5
  tab.click("Hand out")
  expect tab.texts(css(".cards .needs span")) == ["Needs something to work on"]
  tab.click("Write")
  expect asked_as_advice(tab) == ["You should see her smile."]
  answer(tab, :advice, "No")
  expect asked_as_advice(tab) == ["She should work on her left foot."] and ready(tab).is_empty()
  answer(tab, :advice, "Yes")
  expect asked_as_advice(tab).is_empty() and ready(tab) == ["Maya"]
  tab.click("Undo")
  expect asked_as_advice(tab) == ["She should work on her left foot."] and ready(tab).is_empty()

  answer(tab, :advice, "Yes")
  tab.reload()
  expect ready(tab) == ["Maya"]
  for label in ["Edit player", "they/them", "them", "Save"] { tab.click(label) }
  expect tab.value("Note").ends_with("They should work on their left foot.")
  expect ready(tab) == ["Maya"]
}

test "advice that's lent counts in both notes, with no new question" {
  tab = open_with([mayas_note])
  answer(tab, :compliment, "Yes")
  answer(tab, :advice, "No")
  answer(tab, :advice, "Yes")
  open_note(tab, "Leo")
  tab.click(css(".offer .sentence", text: "He should work on his left foot."))
  expect tab.texts(css(".done q")) == ["He should work on his left foot."]
  expect asked_as_advice(tab).is_empty()
  open_note(tab, "Maya")
  expect tab.texts(css(".done b")) == ["A specific compliment", "Something to work on"]
}

test "guessed advice can be confirmed sentence by sentence" {
  tab = open_with(["Remember to return your jersey. She should look up."])
  tab.click("Sentence by sentence")
  expect [1, 2].map(number => tab.value("Sentence {number} counts as")) == ["guess", "guess"]
  tab.type("Sentence 2 counts as", "Something to work on")
  expect tab.texts(css(".done q")) == ["She should look up."] and asked_as_advice(tab).is_empty()
}

const two_in_one = "His shot is great, but he needs to look up."
const four_answers: List<Text> = ["Compliment", "Something to work on", "Both", "Neither"]

test "a sentence that's guessed to be both gets one question, with four answers" {
  (label, ticks) = each(
    ("Compliment", "A specific compliment"),
    ("Something to work on", "Something to work on"),
    ("Both", "A specific compliment, Something to work on"),
    ("Neither", ""),
  )
  tab = open_with(["", two_in_one])
  open_note(tab, "Leo")
  expect tab.texts(css(".checks q")) == [two_in_one]
  expect tab.texts(css(".checks button")) == four_answers
  tab.click(label)
  expect tab.texts(css(".done b")).join(", ") == ticks and tab.count(css(".checks button")) == 0
  expect ready(tab).has("Leo") == (label == "Both")
}

test "it has the four answers even when the note only needs its advice" {
  tab = open_with(["Her save was superb. Her shot is great, but she needs to look up."])
  answer(tab, :compliment, "Yes")
  expect tab.texts(css(".checks button")) == four_answers
}

test "a sentence that was saved as a compliment and advice still counts as both" {
  tab = open_blank_tab()
  tab.store(
    :local,
    "squad",
    `{"players":[{"person":{"id":1,"name":"Leo","pronouns":"he"},"family":1,"note":{"text":"His shot is great, but he needs to look up."}}],"labels":{"shot are great but need to look up":"both"},"next_id":2}`,
  )
  tab.visit("/")
  expect ready(tab) == ["Leo"]
}

// Whether the checks of the compliment and of the advice each point there.
fn points_to_breakdown(tab: BrowserTab) -> List<Bool> {
  ["compliment", "advice"].map(
    need => tab.texts(css(".checks .need-{need}"))
      .any(text => text.contains("Sentence by sentence"))
  )
}

test "a missing tick with nothing to ask points to Sentence by sentence" {
  tab = open_with(["Maya brought the oranges.", two_in_one, "They pass well.", "She passes well."])
  expect points_to_breakdown(tab) == [true, true]
  open_note(tab, "Sam")
  expect titles(tab).has("The only specific compliment is shared")
  expect points_to_breakdown(tab) == [true, true]
  open_note(tab, "Leo")
  expect points_to_breakdown(tab) == [false, false]
  tab.click("Compliment")
  expect points_to_breakdown(tab) == [false, true]
}

test "she quizzes and they quiz are the same sentence" {
  tab = open_with(["She quizzes a lot.", "", "They quiz a lot."])
  expect tab.texts(css(".checks .need-rewording b")) == ["Too much like Sam’s note: 100%"]
}
