import ../testing/examples { cast, everyone, sam }
import ../testing/fixtures { mark_slips, squad_with }
import ../testing/picking { pick, picked_text }
import ./squad { Squad }

// What's offered to Maya.
fn offered(notes: [Str]) -> List<Text> {
  review = Review(squad_with(notes))
  offers_for(review.drafts[0], review).map(offer => offer.rewrite.note().text)
}

test "each sentence is offered once, unless the note has it, and a sister's come last" {
  expect offered([
    "She runs.",
    " He runs. He sings.\nLeo jumps.",
    "They jump. They hum.",
    "Ava sings.",
  ]) == ["Maya jumps.", "She hums.", "She sings."]
}

test "a sentence that may have lost its name is offered with it, if another note has that" {
  expect offered(["", "Leo ran. He sings. He hums.", "They sing. Sam hums.", "", " James sings."])
    == ["Maya ran.", "Maya sings.", "She hums."]
  expect offered(["", "Leo ran. He sings.", "They sing."]) == ["Maya ran.", "She sings."]
  expect offered(["", "Leo ran.\nHe sings.", "Sam sings."]) == ["Maya ran.", "She sings."]
}

test "a sentence that would go wrong isn't offered" {
  expect offered(["", "Leo found Maya. Sam is quick. They laugh a lot. Leo waved."])
    == ["Maya waved."]
}

test "a teammate who's there on purpose stays so in the borrower's note" {
  var squad = squad_with(["", "Leo helps Sam, and they thank him."])
  mark_slips(edit squad, 2)
  review = Review(squad)
  squad.write(1, offers_for(review.drafts[0], review)[0].rewrite.note())

  borrower = Review(squad).drafts[0]
  expect borrower.player.note.text == "Maya helps Sam, and they thank her."
  expect borrower.slips.is_empty()
}

fn with_sentence_at(text: Str, caret: Int, new: Str = "New.") -> Text {
  place = place_for(Review(squad_with([text])).drafts[0], caret)
  Note { text }.spliced(place, place, padded(Note { text: new }, text, place, cast())).text
}

test "a borrowed sentence never lands inside another" {
  expect with_sentence_at("", 0) == "New."
  expect with_sentence_at("One two. Three.", 0) == "New. One two. Three."
  expect with_sentence_at("One two. Three.", 2) == "One two. New. Three."
  expect with_sentence_at("One two. Three.", 9) == "One two. New. Three."
  expect with_sentence_at("One two. Three.", 99) == "One two. Three. New."
  expect with_sentence_at("One.\n\n", 6) == "One.\n\nNew."
  expect with_sentence_at("Dear Maya,", 10) == "Dear Maya,\nNew."
  expect with_sentence_at("One. \u{a0}Two.", 6) == "One. New. \u{a0}Two."
  expect with_sentence_at("At 8 a.m. she ran.", 0, new: "Well done")
    == "Well done\nAt 8 a.m. she ran."
}

const written: List<Text> = [
  "One two.", "One two", "Dear Maya,", "\"Go!\"", "Wait...", "Shots etc.", "Us vs.", "and so on!",
  "Olé 🙂", "At 8 a.m.", "We met at 8 a.m.", "7 is No.", "P.S.", "P.S. One two.", "she ran.",
]

const gaps: List<Text> = ["", " ", "\u{a0}", "\n", " \n\n"]

fn sentences_of(text: Str) -> List<Text> {
  Review(squad_with([text])).drafts[0].sentences
    .filter(sentence => sentence.is_spoken())
    .map(sentence => sentence.outline.whole)
}

test "borrowing adds one sentence and leaves the others as they were, wherever the caret is" (
  picks: (u8, u8, u8),
  spaces: (u8, u8),
  caret: u8,
) {
  (first, second) = (pick(written, picks.0), pick(written, picks.1))
  text = "{first} {pick(gaps, spaces.0)}{second}{pick(gaps, spaces.1)}"
  new = pick(written, picks.2).replace("One", "Maya")
  after = sentences_of(with_sentence_at(text, Int(caret) % (text.size + 2), new: new))
  before = sentences_of(text)
  expect any at in 0..=before.size { after == before[..at] + sentences_of(new) + before[at..] }
}

fn pasted(text: Str) -> Text? {
  lender = Review(squad_with([
    "Maya is quick. She never gives up.\nMaya found Sam, and she smiled.",
  ])).drafts[0]
  pasted_from(lender, text, sam)?.note().text
}

test "a pasted passage is adapted as it was meant in its own note" {
  expect pasted(" quick. She never gives up.\n") == " quick. They never give up.\n"
  expect pasted("never gives up") == "never gives up"
  expect pasted("She never gives up.\nMaya found Sam, and she smiled.")
    == "They never give up.\nMaya found Sam, and she smiled."
  expect pasted("Maya") is none
    and pasted("he never gives") is none
    and pasted("She is slow.") is none
  expect pasted(" ") is none
}

test "a pasted sentence that has the borrower's pronoun is left as it is" {
  lender = Review(squad_with(["Sam is quick. They know she is too. Maya runs."])).drafts[0]
  expect pasted_from(lender, "They know she is too. Maya runs.", sam)?.note().text
    == "They know she is too. Sam runs."
}

test "a teammate's name isn't lent to a player who has the same one" {
  var squad = squad_with(["", "Leo helps Sam. Leo waves."])
  squad.add(Person { ..sam, surname: "Ito" })
  mark_slips(edit squad, 2)
  review = Review(squad)
  expect offers_for(review.drafts[5], review).map(offer => offer.rewrite.note().text)
    == ["Sam waves."]
}

test "a teammate's name that gains a surname is a new mention" {
  var squad = squad_with(["", "Maya Park won."])
  mark_slips(edit squad, 2)
  review = Review(squad)
  var rewrite = copy offers_for(review.drafts[3], review)[0].rewrite
  [doubt] = rewrite.doubts() else panic("the surname is in doubt")
  rewrite.choose(doubt.start, doubt.choices[0].sense)
  squad.write(4, rewrite.note())
  expect Review(squad).drafts[3].slips.map(slip => slip.text) == ["Maya Okafor"]
}

const awkward: List<Person> = [
  Person { id: 0, name: "Ana", surname: "de la Cruz", pronouns: :they },
  Person { id: 0, name: "G", surname: "O’Neil", pronouns: :she },
  Person { id: 0, name: "Mary Jo", nickname: "JR", pronouns: :she },
]

// They're put together at random, with the lender's name in place of "Maya" and "Okafor".
const pieces: List<Text> = [
  " Maya", " MAYA", " Maya’s", " Maya'", " the Okafor family", " Maya Okafor", " Leo", " Hope",
  " Okafor", " the Okafors",
  " she", " She", " HER", " her", " he", " his", " they", " They", " them", " she’s", " they've",
  " is", " aren’t", " DOESN’T", " has", " tries", " chase", " hi", " zorks", " put", " grown",
  " never", " and", " etc", " the", " ball", " We", ",", ".", "!", "...", " '", "'", "\n",
  " 8 a.m.", " U.S.", " No.", " Oct.", " P.S.", " At", " 5", " Coach", " Dan", "-", " kinda",
]

fn teammates_named(sentence: [Word], owner: Int) -> List<Text> {
  sentence.filter_map(word => if word.sense is :name(id, _) and id != owner {
    Text(word.text.trim_suffix("."))
  } else {
    none
  })
}

type Picks = List<u8> where it.size <= 14

test "a borrowed sentence reads back as its source, with its teammates still on purpose" (
  picks: Picks,
  from: u8,
  to: u8,
  answer: u8,
) {
  var squad = Squad()
  for person in everyone + awkward { squad.add(person) }
  (lender, borrower) = (pick(squad.players, from).person, pick(squad.players, to).person)
  text = picked_text(pieces, picks)
    .replace("Maya", lender.name)
    .replace("Okafor", lender.called(:surname))
  squad.write(lender.id, Note { text })
  mark_slips(edit squad, lender.id)  // Or else a sentence would stay home for having one.
  review = Review(squad)
  for offer in offers_for(review.drafts[borrower.id - 1], review) {
    var rewrite = copy offer.rewrite
    for doubt in offer.rewrite.doubts() {
      rewrite.choose(doubt.start, pick(doubt.choices, answer).sense)
    }

    squad.write(borrower.id, rewrite.note())
    draft = Review(squad).drafts[borrower.id - 1]
    wordings = draft.sentences.map(sentence => sentence.outline.whole)
    expect wordings.filter(wording => not wording.is_empty()).join(" ") == offer.wording

    teammates = teammates_named(offer.rewrite.passage, lender.id)
    expect teammates.all(name => draft.player.note.text.contains(name))

    // The only name that's flagged is the lender's, where the answer was to keep it as a word, or a
    // teammate's that the borrower's surname has just made into a full name.
    kept = rewrite.passage.filter(word => word.sense == :plain and word.could_be_name())
    expect draft.slips.all(
      slip => slip.fault is not :name(id)
        or (id == lender.id and kept.any(word => word.text == slip.text))
        or (not text.contains(slip.text)
          and teammates.any(name => slip.text == "{name} {borrower.surname}"))
    )

    // "I gave T.J. Player of the Match" could be two sentences.
    if not borrower.name.ends_with(".") { expect wordings.size == 1 }
  }
}
