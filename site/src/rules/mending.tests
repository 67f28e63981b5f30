import ../testing/examples { cast, leo, maya, sam }
import ../testing/fixtures { mark_slips, rewritten, slips_of, squad_with }
import ../testing/picking { picked_text }

fn mended(note: Note, owner: Person) -> Text {
  mending = mending_of(slips_of(note, owner)[0], note.sentences(owner, cast()), owner)
    else panic("there's a slip")
  note.spliced(mending.start, mending.end, mending.rewrite.note()).text
}

fn mend_first(text: Str, owner: Person) -> Text { mended(Note { text }, owner) }

test "mending a name mends its pronouns and verbs, and no other mention" {
  expect mend_first("Hi. Leo is quick, and he knows it. He smiles. Leo agrees.", sam)
    == "Hi. Sam is quick, and they know it. They smile. Leo agrees."
  expect mend_first("Leo is quick. Leo knows he is.", sam) == "Sam is quick. Leo knows he is."
}

test "a pronoun, a noun and a verb can be mended" {
  expect mend_first("Sam is quick. She loves her team.", sam)
    == "Sam is quick. They love their team."
  expect mend_first("Your daughter shone.", sam) == "Your child shone."
  expect mend_first("They runs hard.", sam) == "They run hard."
}

test "marking one mention as on purpose leaves the next one caught" {
  note = Note { text: "Maya found Leo. Leo is quick." }
  [first, second] = slips_of(note, maya) else panic("both names are caught")
  expect slips_of(marked_on_purpose(note, first), maya) == [second]
}

test "mending leaves a mention that's on purpose, and somebody else's pronoun" {
  note = Note { text: "Leo passed to Leo." }
  expect mended(marked_on_purpose(note, slips_of(note, maya)[1]), maya) == "Maya passed to Leo."
  expect mend_first("He shot and they cheered.", maya) == "She shot and they cheered."
}

test "a name that could be a word isn't asked about again when the coach says to mend it" {
  note = Note { text: "I am proud of April." }
  mending = mending_of(slips_of(note, maya)[0], note.sentences(maya, cast()), maya)
  expect mending?.rewrite.doubts() == [] and mended(note, maya) == "I am proud of Maya."
}

const pieces: List<Text> = [
  " she", " she", " Maya", " and", " are", " don't", " practice", " have", "'re", " never", " Do",
  " runs", ",", "?", ".",
]

type Picks = List<u8> where it.size <= 10

test "once every slip is on purpose, going from she to he changes only names and pronouns" (
  picks: Picks,
) {
  var squad = squad_with([picked_text(pieces, picks)])
  mark_slips(edit squad, maya.id)
  note = squad.players[0].note
  adapted = rewritten(note.sentences(maya, cast()).flatten(), maya, leo, leo)
  expect adapted.text == note.text.replace("she", "he").replace("Maya", "Leo")
  expect slips_of(adapted, leo).is_empty()
}
