// When a borrowed sentence starts with a pronoun in place of the child's name.

import ../english/examples { ava, everyone, hope, james, leo, sam, tj }
import ../english/person { Person }
import ./borrowing
import ./note { Note }
import ./review { Review }
import ./squad { Squad }

// The child's note after borrowing Maya's first sentence, with the caret at the "|" or at the end.
fn borrowed(child: Person, note: Str, mayas: Str = "Maya sings.") -> Text {
  var squad = Squad()
  for person in everyone { squad.add(person) }
  text = note.replace("|", "")
  squad.write(1, Note { text: mayas })
  squad.write(child.id, Note { text })

  review = Review(squad)
  draft = review.drafts[child.id - 1]
  place = borrowing.place_for(draft, note.find('|') else note.size)
  offered = borrowing.offers_for(draft, review)[0].rewrite
  sentence = borrowing.placed(offered, draft, place, review.cast).note()
  draft.player.note.spliced(place, place, borrowing.padded(sentence, text, place, review.cast)).text
}

test "the sentence before may start with any of the child's own names" {
  (child, note, pronoun) = each(
    (leo, "Leo Park ran.", "He"),
    (leo, "LEO ran!", "He"),
    (leo, "  Leo’s shot flew.", "He"),
    (leo, "Leo, thank you.", "He"),
    (leo, "We won.\nLeo ran.", "He"),
    (leo, "Leo set up Ava.", "He"),
    (james, "Jimmy ran.", "He"),
    (james, "James' shot flew.", "He"),
    (tj, "T.J. ran.", "He"),
    (hope, "Hope ran.", "She"),
  )
  expect borrowed(child, note) == "{note} {pronoun} sings."
}

test "the name stays after any other start" {
  (child, note) = each(
    (leo, "He ran."),
    (leo, "Well done, Leo."),
    (leo, "Leo ran. We won."),
    (leo, "Leo ran. 🙂"),
    (leo, "Ava ran."),
    (ava, "Okafor ran."),
    (hope, "Hope you rest."),
  )
  expect borrowed(child, note) == "{note} {child.name} sings."
}

test "it stays where the pronoun could be taken for somebody else" {
  (child, note) = each(
    (leo, "Leo set up James."),
    (leo, "Leo's dad came."),
    (leo, "Leo thanked the referee, and he smiled."),
    (ava, "Ava and Hope ran."),
    (sam, "Sam set up Leo."),
    (sam, "Sam's passes are crisp."),
  )
  expect borrowed(child, note) == "{note} {child.name} sings."
}

test "only a line break before the new sentence counts" {
  expect borrowed(leo, "Leo r|an.\n\nWe won.") == "Leo ran. He sings.\n\nWe won."
  expect borrowed(leo, "Leo ran. |\nWe won.") == "Leo ran. He sings.\nWe won."
  expect borrowed(leo, "Leo ran.\n|We won.") == "Leo ran.\nLeo sings. We won."
  expect borrowed(leo, "Leo ran.\n  ") == "Leo ran.\n  Leo sings."
  expect borrowed(leo, "Leo ran ") == "Leo ran \nLeo sings."
  expect borrowed(leo, "Leo ran...") == "Leo ran...\nLeo sings."
}

test "the sentence after keeps its name" {
  expect borrowed(leo, "Leo ran. |Leo won.") == "Leo ran. He sings. Leo won."
  expect borrowed(leo, "We ran. |Leo won.") == "We ran. Leo sings. Leo won."
}
