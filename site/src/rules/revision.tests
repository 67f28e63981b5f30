import ../english/corpus
import ../english/reading
import ../testing/examples { ava, cast, everyone, hope, james, leo, maya, sam, tj, zoe }
import ../testing/fixtures { written }
import ./redrafting { redraft }

// The versions for a she, a he and a they.
fn versions(saved: Template) -> List<Text> { [ava, leo, sam].map(child => saved.text_for(child)) }

fn asked(text: Str, child: Person) -> List<Text> {
  revision = redraft(Template {}, text, child, cast())
  revision.nouns.map(noun => noun.text)
    + revision.rewrite.doubts().map(doubt => doubt.choices.map(choice => choice.text).join("/"))
}

test "it comes out the same whoever it's written for" {
  wording = written("Thanks, Maya. She works hard.\n\nI hope she keeps Maya's smile.", maya)

  // "They" could be the thanks, for all that the page knows.
  author = each(everyone)
  expect versions(written(wording.text_for(author), author, picks: ["She", "she"])) == [
    "Thanks, Ava. She works hard.\n\nI hope she keeps Ava's smile.",
    "Thanks, Leo. He works hard.\n\nI hope he keeps Leo's smile.",
    "Thanks, Sam. They work hard.\n\nI hope they keep Sam's smile.",
  ]
}

test "a noun and a second verb are asked about, and nothing is saved until both are answered" {
  text = "Thank you for sharing your daughter with us. She is kind and cares about everyone."
  expect asked(text, maya) == ["daughter", "care/cares"]
  var revision = redraft(Template {}, text, maya, cast())
  expect revision.template() is none
  revision.reply(revision.nouns[0].start, :means_player(true))
  expect revision.template() is none
  expect versions(written(text, maya, picks: ["daughter", "care"])) == [
    text,
    "Thank you for sharing your son with us. He is kind and cares about everyone.",
    "Thank you for sharing your child with us. They are kind and care about everyone.",
  ]
}

test "a word that the coach says isn't the player's stays as it is" {
  for (text, author) in [
    ("My daughter says hello.", maya),
    ("Hope you rest.", hope),
    ("They all tried.", sam),
  ] {
    expect asked(text, author).size == 1
    expect versions(written(text, author, picks: ["Hope", "They"])) == [text, text, text]
  }
}

test "names, capitals and apostrophes are adapted as they are in a note" {
  expect versions(written("GO JAMES! James' goal, Jimmy’s day.", james))[0]
    == "GO AVA! Ava's goal, Ava’s day."
  expect written("Well done, T.J. We won.", tj).text_for(maya) == "Well done, Maya. We won."
  expect written("Thanks to the Okafors.", maya).text_for(leo) == "Thanks to the Parks."
  expect versions(written("A fine young lady.", maya, picks: ["lady"]))
    == ["A fine young lady.", "A fine young man.", "A fine young person."]
  expect versions(written("They push themself.", sam))
    == ["She pushes herself.", "He pushes himself.", "They push themself."]
}

test "a teammate keeps their name and pronouns" {
  expect written("She finds Leo when he runs.", maya).text_for(sam) == "They find Leo when he runs."
}

test "any text reads as it was typed for the child it was typed for" (text: Text) {
  revision = redraft(Template {}, text, leo, cast())
  expect (revision.template()?.text_for(leo) else unicode.trim(text)) == unicode.trim(text)
}

// The contrast is meant to raise each question that any other pronouns would.
test "each question that a she, a he or a they would raise is asked" {
  for line in corpus.doubtful.lines() {
    for (author, side) in [(maya, 0), (sam, 1)] {
      text = corpus.version(line, side)
      ours = redraft(Template {}, text, author, cast()).rewrite.doubts().map(doubt => doubt.start)
      passage = reading.read_text(text, author, cast()).flatten()
      raised =
        [ava, leo, zoe].flat_map(child => retelling.doubts(passage, :player(author.id), child))
      expect Set.of(raised.map(doubt => doubt.start)).keys().sorted() == ours
    }
  }
}

test "ordinary sentences need no questions, and come out right for everyone" {
  for line in corpus.certain.lines() {
    (hers, theirs) = (corpus.version(line, 0), corpus.version(line, 1))
    for saved in [written(hers, maya), written(theirs, sam)] {
      expect saved.text_for(maya) == hers and saved.text_for(sam) == theirs
    }
  }
}

test "so do those that leave the role of her open, once that's answered" {
  for line in corpus.open_roles.lines() {
    (hers, theirs) = (corpus.version(line, 0), corpus.version(line, 1))
    pick = if theirs.contains("their") { "their" } else { "them" }
    for saved in [written(hers, maya, picks: [pick]), written(theirs, sam)] {
      expect saved.text_for(maya) == hers and saved.text_for(sam) == theirs
    }
  }
}
