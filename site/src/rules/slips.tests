import ../english/examples { cast, maya, sam }

fn slips_of(note: Note, owner: Person) -> List<Slip> {
  note.sentences(owner, cast()).flat_map(sentence => slips_in(sentence, owner))
}

fn caught(text: Str, owner: Person = maya) -> Text {
  slips_of(Note { text }, owner).map(slip => slip.text).join(" ")
}

fn mend_first(text: Str, owner: Person) -> Text {
  note = Note { text }
  mended(note.sentences(owner, cast()), slips_of(note, owner)[0], owner).text
}

test "names, pronouns and verbs that were left behind are caught" {
  expect caught("Maya is quick. Leo's pace helps, and he knows it.") == "Leo"
  expect caught("Maya is quick. He never tires.") == "He"
  expect caught("They runs hard and they is brave.", owner: sam) == "runs is"
  expect caught("Maya beats defenders before they move, and her dad knows he taught her.") == ""
}

test "mending a name mends its pronouns and verbs, and no other mention" {
  expect mend_first("Hi. Leo is quick, and he knows it. He smiles. Leo agrees.", sam)
    == "Hi. Sam is quick, and they know it. They smile. Leo agrees."
}

test "a pronoun and a verb can be mended" {
  expect mend_first("Sam is quick. She loves her team.", sam)
    == "Sam is quick. They love their team."
  expect mend_first("They runs hard.", sam) == "They run hard."
}

test "excusing one mention leaves the next one caught" {
  note = Note { text: "Maya found Leo. Leo is quick." }
  [first, second] = slips_of(note, maya) else panic("both names are caught")
  expect slips_of(excused(note, first), maya) == [second]
}
