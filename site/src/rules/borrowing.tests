import ../english/examples { sam }
import ./fixtures { squad_with }
import ./mending

// What's offered to Maya.
fn offered(notes: [Str]) -> List<Text> {
  review = Review(squad_with(notes))
  offers_for(review.drafts[0], review).map(offer => offer.rewrite.note().text)
}

test "each sentence is offered once, unless the note has it, and a sister's come last" {
  expect offered([
    "She runs.",
    " He runs. He sings.\nLeo jumps.",
    "They jump. They hum.",
    "Ava sings.",
  ]) == ["Maya jumps.", "She hums.", "She sings."]
}

test "a sentence that would go wrong isn't offered" {
  expect offered(["", "Leo found Maya. Sam is quick. They laugh a lot. Leo waved."])
    == ["Maya waved."]
}

test "a teammate who's there on purpose stays so in the borrower's note" {
  var squad = squad_with(["", "Leo helps Sam, and they thank him."])
  lender = Review(squad).drafts[1]
  squad.write(2, mending.excused(lender.player.note, lender.slips[0]))
  review = Review(squad)
  squad.write(1, offers_for(review.drafts[0], review)[0].rewrite.note())

  borrower = Review(squad).drafts[0]
  expect borrower.player.note.text == "Maya helps Sam, and they thank her."
  expect borrower.slips.is_empty()
}

fn with_sentence_at(text: Str, caret: Int) -> Text {
  place = place_for(Review(squad_with([text])).drafts[0], caret)
  Note { text }.spliced(place, place, padded(Note { text: "New." }, text, place)).text
}

test "a borrowed sentence never lands inside another" {
  expect with_sentence_at("", 0) == "New."
  expect with_sentence_at("One two. Three.", 0) == "New. One two. Three."
  expect with_sentence_at("One two. Three.", 2) == "One two. New. Three."
  expect with_sentence_at("One two. Three.", 9) == "One two. New. Three."
  expect with_sentence_at("One two. Three.", 99) == "One two. Three. New."
  expect with_sentence_at("One.\n\n", 6) == "One.\n\nNew."
}

fn pasted(text: Str) -> Text? {
  lender = Review(squad_with([
    "Maya is quick. She never gives up.\nMaya found Sam, and she smiled.",
  ])).drafts[0]
  pasted_from(lender, text, sam)?.note().text
}

test "a pasted passage is adapted as it was meant in its own note" {
  expect pasted(" quick. She never gives up.\n") == " quick. They never give up.\n"
  expect pasted("never gives up") == "never gives up"
  expect pasted("She never gives up.\nMaya found Sam, and she smiled.")
    == "They never give up.\nMaya found Sam, and she smiled."
  expect pasted("Maya") is none
    and pasted("he never gives") is none
    and pasted("She is slow.") is none
  expect pasted(" ") is none
}

test "a teammate's name isn't lent to a player who has the same one" {
  var squad = squad_with(["", "Leo helps Sam. Leo waves."])
  squad.add(Person { ..sam, surname: "Ito" })
  lender = Review(squad).drafts[1]
  squad.write(2, mending.excused(lender.player.note, lender.slips[0]))
  review = Review(squad)
  expect offers_for(review.drafts[5], review).map(offer => offer.rewrite.note().text)
    == ["Sam waves."]
}
