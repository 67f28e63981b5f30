import ../testing/examples { cast, maya, sam }
import ../testing/fixtures { slips_of }
import ./note { Note }

fn caught(text: Str, owner: Person = maya) -> Text {
  slips_of(Note { text }, owner).map(slip => slip.text).join(" ")
}

test "names, pronouns and verbs that were left behind are caught" {
  expect caught("Maya is quick. Leo's pace helps, and he knows it.") == "Leo"
  expect caught("Maya is quick. He never tires.") == "He"
  expect caught("They runs hard and they is brave.", owner: sam) == "runs is"
  expect caught("Maya beats defenders before they move, and her dad knows he taught her.") == ""
}

test "a word for a girl or a boy is caught when it doesn't suit" {
  expect caught("Your son is a fine young man.") == "son man"
  expect caught("Your daughter is a fine young lady.") == ""
  expect caught("Boy, they were the man of the match, and a great girl.", owner: sam) == "girl"
}
