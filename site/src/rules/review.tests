import ../testing/examples { hope }
import ../testing/fixtures { squad_with }

fn pairs(notes: [Str]) -> List<(Int, Int, Int, Bool)> {
  Review(squad_with(notes)).pairs
    .map(pair => (pair.first, pair.second, pair.percent, pair.is_too_alike()))
}

test "one shared sentence is too much between siblings, but not between teammates" {
  // Each note has ten words besides its names and pronouns, and three of them are shared.
  expect pairs([
    "She never gives up. Maya scored twice in our very last match.",
    "He never gives up. Leo kept goal through a whole rainy day.",
    "",
    "Ava never gives up. She learned to head a high ball safely.",
  ]) == [(1, 4, 30, true), (1, 2, 30, false), (2, 4, 30, false)]
}

test "a long note doesn't excuse a short one that's all inside it" {
  long = "She never gives up. Maya scored twice in our very last match."
  expect pairs([long, "", "They never give up."]) == [(1, 3, 100, true)]
  expect pairs(["She never gives up.", "", long]) == [(1, 3, 100, true)]
}

test "blank notes and repeats within one note aren't alike" {
  expect pairs([" \n", " \n", "Go on. Go on.", "---"]).is_empty()
}

test "rereading one note gives what a new review would" {
  before = Review(squad_with(["She sings.", "", "They hum."]))
  after = squad_with(["She sings.", "He sings. Maya hums.", "They hum."])
  expect before.rereading(after.players[1], after.labels) == Review(after)
}

test "a name is no likelier than a pronoun to start a new sentence" {
  expect pairs(["\"Mine!\" Maya yells. Wait... Maya won.", "\"Mine!\" he yells. Wait... he won."])
    == [(1, 2, 100, true)]
}

test "nor is a name that could be a word" {
  var whole = squad_with(["Wait... Maya the brave won."])
  id = whole.add(hope)
  whole.write(id, Note { text: "Wait... Hope the brave won." })
  expect Review(whole).pairs.map(pair => pair.percent) == [100]
}

test "only the word at the caret is held back, and only in the note that's being typed in" {
  whole = squad_with(["Leo found Sam", "Ava found Sam"])
  shown = Review(blanked(whole, 1)).rereading(whole.players[0], whole.labels, typing_at: 13)
  expect shown.drafts[..2].map(draft => draft.slips.map(slip => slip.text))
    == [["Leo"], ["Ava", "Sam"]]
}

test "five words in a row count only within a sentence, and you is a word like any other" {
  (hers, his) = each(
    (
      "Maya is quick, brave and kind, runs hard, and never gives up.",
      "Leo is quick. Brave and kind. Runs hard. And never gives up.",
    ),
    ("Maya never gives up.", "You never give up."),
  )
  expect Review(squad_with([hers, his])).pairs.is_empty()
}
