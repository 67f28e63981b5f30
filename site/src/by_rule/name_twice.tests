// Rule 10. When a borrowed sentence starts with a pronoun in place of the child's name.

import ../english/person { Person }
import ../english/words
import ../rules/borrowing
import ../rules/mending
import ../rules/note { Note }
import ../rules/review { Review }
import ../rules/rewrite { Rewrite }
import ../rules/squad { Squad }
import ../testing/examples { ava, everyone, hope, james, leo, sam, tj }
import ../testing/fixtures { mark_slips }
import ../testing/picking { pick, picked_text }

fn squad_of(child: Person, note: Str, mayas: Str) -> Squad {
  var squad = Squad()
  for person in everyone { squad.add(person) }
  squad.write(1, Note { text: mayas })
  squad.write(child.id, Note { text: note })
  squad
}

// The child's note after borrowing Maya's sentence, with the caret at the "|" or at the end.
fn borrowed(child: Person, note: Str, mayas: Str = "Maya sings.") -> Text {
  text = note.replace("|", "")
  review = Review(squad_of(child, text, mayas))
  draft = review.drafts[child.id - 1]
  place = borrowing.place_for(draft, note.find('|') else note.size)
  offered = borrowing.offers_for(draft, review)[0].rewrite
  sentence = borrowing.placed(offered, draft, place, review.cast).note()
  draft.player.note.spliced(place, place, borrowing.padded(sentence, text, place, review.cast)).text
}

test "the sentence before may start with any of the child's own names" {
  (child, note, pronoun) = each(
    (leo, "Leo Park ran.", "He"),
    (leo, "LEO ran!", "He"),
    (leo, "  Leo’s shot flew.", "He"),
    (leo, "Leo, thank you.", "He"),
    (leo, "We won.\nLeo ran.", "He"),
    (leo, "Leo set up Ava.", "He"),
    (james, "Jimmy ran.", "He"),
    (james, "James' shot flew.", "He"),
    (tj, "T.J. ran.", "He"),
    (hope, "Hope ran.", "She"),
  )
  expect borrowed(child, note) == "{note} {pronoun} sings."
}

test "the name stays after any other start" {
  (child, note) = each(
    (leo, "He ran."),
    (leo, "Well done, Leo."),
    (leo, "Leo ran. We won."),
    (leo, "Leo ran. 🙂"),
    (leo, "Ava ran."),
    (ava, "Okafor ran."),
    (hope, "Hope you rest."),
  )
  expect borrowed(child, note) == "{note} {child.name} sings."
}

test "it stays where the pronoun could be taken for somebody else" {
  (child, note) = each(
    (leo, "Leo set up James."),
    (leo, "Leo's dad came."),
    (leo, "Leo thanked the referee, and he smiled."),
    (ava, "Ava and Hope ran."),
    (sam, "Sam set up Leo."),
    (sam, "Sam's passes are crisp."),
  )
  expect borrowed(child, note) == "{note} {child.name} sings."
}

test "it stays if the pronoun would get another word flagged" {
  expect borrowed(leo, "Leo ran.", mayas: "Maya is calm and tries hard, and they love it.")
    == "Leo ran. Leo is calm and tries hard, and they love it."
}

test "only a line break before the new sentence counts" {
  expect borrowed(leo, "Leo r|an.\n\nWe won.") == "Leo ran. He sings.\n\nWe won."
  expect borrowed(leo, "Leo ran. |\nWe won.") == "Leo ran. He sings.\nWe won."
  expect borrowed(leo, "Leo ran.\n|We won.") == "Leo ran.\nLeo sings. We won."
  expect borrowed(leo, "Leo ran.\n  ") == "Leo ran.\n  Leo sings."
  expect borrowed(leo, "Leo ran ") == "Leo ran \nLeo sings."
  expect borrowed(leo, "Leo ran...") == "Leo ran...\nLeo sings."
}

test "the sentence after keeps its name" {
  expect borrowed(leo, "Leo ran. |Leo won.") == "Leo ran. He sings. Leo won."
  expect borrowed(leo, "We ran. |Leo won.") == "We ran. Leo sings. Leo won."
}

// A sentence's start, with "@" for the child's name, and whether it's that name.
const starts: List<(Text, Bool)> = [
  ("@ ran", true), ("@’s shot flew", true), ("@, thank you", true), ("@ and I ran", true),
  ("We ran", false), ("Well done, @", false), ("Olé", false),
]

const ends: List<Text> = [". ", "! ", ".\u{a0}", ".\n", ". \n\n", "\n"]

type Picks = List<(u8, u8)> where it.size <= 4

// The model knows where each sentence is, and how it starts, from having built the note.
test "only the sentence before counts, and the note's own text stays, wherever the caret is" (
  picks: Picks,
  who: u8,
) {
  (child, with_pronoun) = pick([(leo, "He sings."), (sam, "They sing."), (tj, "He sings.")], who)
  texts = picks.map(((start, _)) => pick(starts, start).0.replace("@", child.name))
  parts = List.filled_by(picks.size, at => "{texts[at]}{pick(ends, picks[at].1)}")
  for count in 0..=parts.size {
    (before, after) = (parts[..count].join(""), parts[count..].join(""))
    follows_name =
      count > 0 and pick(starts, picks[count - 1].0).1 and not parts[count - 1].has('\n')
    written = borrowed(child, "{before}|{after}")
    added = written.strip_prefix(before)?.strip_suffix(after) else panic("the note was changed")
    expect added.trim() == if follows_name { with_pronoun } else { "{child.name} sings." }
  }
}

// Each question, once these are all answered in the same way, and the words that are then written.
fn asked_and_written(take rewrite: Rewrite, answer: Int) -> (List<(Int, List<Text>)>, Note) {
  var asked = List<(Int, List<Text>)>()
  while rewrite.doubts().first_where(doubt => not rewrite.answered.has(doubt.start))
      is some(doubt) {
    asked.push((doubt.start, doubt.choices.map(choice => choice.text)))
    rewrite.choose(doubt.start, pick(doubt.choices, answer).sense)
  }

  (asked, rewrite.note())
}

// Each has a word after its verb, or else an "is" next would make that verb seem a noun.
const first_verbs: List<Text> = ["is calm", "never gives up", "zorks us", "won it", "should rest"]

const pieces: List<Text> = [
  " and", " and", ",", " but", " when", " never", " she", " she", " they", " her", " Maya", " Ava",
  " is", " isn't", " has", " tries", " passes", " zorks", " put", " the ball", " everyone", " well",
]

type Words = List<u8> where it.size <= 9

test "the pronoun changes no question, no other name and no wording, and adds no slip" (
  verb: u8,
  picks: Words,
  who: u8,
  answer: u8,
) {
  child = pick([sam, sam, leo, hope], who)
  rest = picked_text(pieces, picks)
  var squad = squad_of(child, "{child.name} ran.", "Maya {pick(first_verbs, verb)}{rest}.")
  mark_slips(edit squad, 1)

  review = Review(squad)
  draft = review.drafts[child.id - 1]
  offer = borrowing.offers_for(draft, review).first() else return
  placed = borrowing.placed(offer.rewrite, draft, draft.player.note.text.size, review.cast)
  (asked, written) = asked_and_written(placed, answer)
  (asked_before, with_name) = asked_and_written(offer.rewrite, answer)
  expect asked == asked_before

  squad.write(child.id, with_name)
  slips_before = Review(squad).drafts[child.id - 1].slips

  // A she or a he gets the same words after the pronoun, unless typing those would add a slip, or
  // the pronoun would fit Ava.
  if child.pronouns != :they {
    pronoun = Note { text: if child.pronouns == :he { "He" } else { "She" } }
    typed = with_name.spliced(0, child.name.size, pronoun)
    squad.write(child.id, typed)
    adds_slip = Review(squad).drafts[child.id - 1].slips.size > slips_before.size
    fits_ava = child.pronouns == :she and rest.contains("Ava")
    expect written == if adds_slip or fits_ava { with_name } else { typed }
  }

  for name in [child.name[..], "Ava"] {
    expect names_after_first(written.text, name) == names_after_first(with_name.text, name)
  }

  squad.write(child.id, written)
  read_back = Review(squad).drafts[child.id - 1]
  expect read_back.sentences.map(sentence => sentence.outline.whole) == [offer.wording]
  expect read_back.slips.map(slip => slip.text) == slips_before.map(slip => slip.text)
}

fn names_after_first(text: Str, name: Str) -> Int {
  words.split(text)[1..].count(word => word.text == name)
}
