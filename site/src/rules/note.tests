import ../testing/examples { cast, hope, james, leo, maya, sam, tj }
import ../testing/fixtures { rewritten }

const leo_on_purpose = Note { text: "Hi Leo!", on_purpose: [Mark { start: 3, key: "leo" }] }

fn marked(note: Note, owner: Person = maya) -> List<(Int, Text)> {
  note.sentences(owner, cast())
    .flatten()
    .filter(word => word.is_on_purpose)
    .map(word => (word.start, word.text))
}

test "a mark follows its word as text is typed around it" {
  expect marked(leo_on_purpose.typed("Oh, é, Hi Leo!", 8)) == [(11, "Leo")]
  expect marked(leo_on_purpose.typed("Hi Leo, Leo!", 11)) == [(3, "Leo")]
  expect marked(leo_on_purpose.typed("Hi Leo Leo!", 7)) == [(7, "Leo")]
  expect marked(Note { text: "Well done. Bye." }.spliced(11, 15, leo_on_purpose)) == [(14, "Leo")]
}

test "a mark goes when its word is changed" {
  expect marked(leo_on_purpose.typed("Hi Ava!", 6)).is_empty()
  expect marked(leo_on_purpose.typed("Hi Leon!", 7)).is_empty()
  expect leo_on_purpose.typed("", 0) == Note {}
}

test "an edit leaves exactly the text that was typed" (before: Text, after: Text, caret: u8) {
  expect Note { text: before }.typed(after, caret).text == after
}

test "a teammate's pronoun is still theirs in the note of someone who shares it" {
  passage =
    Note { text: "Maya set up Leo for his goal, and she smiled." }.sentences(maya, cast()).flatten()
  for_james = rewritten(passage, maya, james, james)
  expect for_james.text == "James set up Leo for his goal, and he smiled."

  for_sam = rewritten(for_james.sentences(james, cast()).flatten(), james, sam, sam)
  expect for_sam.text == "Sam set up Leo for his goal, and they smiled."
}

test "a mark stays on a name that ends in a period, whether or not the sentence goes on" {
  note = Note { text: "Hi T.J.", on_purpose: [Mark { start: 3, key: "t.j" }] }
  expect marked(note) == [(3, "T.J")]
  expect marked(note.typed("Hi T.J. and all", 15)) == [(3, "T.J.")]

  passage = leo_on_purpose.typed("Hi Leo.", 7).sentences(maya, cast()).flatten()
  expect marked(rewritten(passage, leo, tj, maya)) == [(3, "T.J")]
}

test "a pronoun that's only guessed to be a teammate's isn't marked as theirs" {
  passage = Note { text: "Ava found Maya and she scored." }.sentences(maya, cast()).flatten()
  expect rewritten(passage, maya, hope, hope) == Note { text: "Ava found Hope and she scored." }
}
