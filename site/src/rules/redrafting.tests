import ../testing/examples { ava, cast, everyone, james, leo, maya, sam, tj }
import ../testing/fixtures { answered, written }
import ../testing/picking { pick }

// Every fixed name and pronoun is on purpose.
fn on_purpose(text: Str, picks: [Str] = []) -> Template {
  var saved = written(text, maya, picks: picks)
  for at, word in saved.words_for(maya) {
    if word.key is "leo" | "they" { saved.pieces[at].is_on_purpose = true }
  }

  saved
}

fn edited(saved: Template, child: Person, from: Str, to: Str, picks: [Str] = []) -> Template {
  expect saved.text_for(child).contains(from)
  answered(redraft(saved, saved.text_for(child).replace(from, to), child, cast()), picks: picks)
}

fn marked(saved: Template) -> List<Text> {
  saved.words_for(ava).filter(word => word.is_on_purpose).map(word => word.text)
}

const oranges = "Thanks to Leo's dad for the oranges. Maya should rest now."
const team = "We beat Oakwood twice. They are a fine team."

test "a mention stays one when its sentence is edited from that player's note" {
  saved = edited(on_purpose(oranges), leo, "oranges", "apples")
  expect saved.text_for(ava) == "Thanks to Leo's dad for the apples. Ava should rest now."
  expect marked(saved) == ["Leo"]
  expect edited(written(oranges, maya), leo, "oranges", "apples").text_for(ava)
    == saved.text_for(ava)
  expect edited(on_purpose(team), sam, "fine", "great").text_for(maya)
    == team.replace("fine", "great")
}

test "a sentence that's added is about the player, and the one before stays about the others" {
  saved = edited(on_purpose(team), sam, "team.", "team. Sam played well.")
  expect saved.text_for(maya) == "{team} Maya played well." and marked(saved) == ["They"]
}

test "a mention whose sentence is rewritten is asked about, if it looks like the player" {
  saved = on_purpose(team)
  for (pick, hers) in [("She", "She is a joy to coach."), ("They", "They are a joy to coach.")] {
    expect edited(saved, sam, "fine team", "joy to coach", picks: [pick]).text_for(maya)
      == "We beat Oakwood twice. {hers}"
  }

  thanks = on_purpose("Thanks to Leo's dad.")
  for (pick, name, marks) in [("[player]", "Ava", 0), ("Leo", "Leo", 1)] {
    after = edited(thanks, leo, "Thanks to Leo's dad", "Leo had a great year", picks: [pick])
    expect after.text_for(ava) == "{name} had a great year." and marked(after).size == marks
  }

  expect marked(edited(thanks, maya, "Thanks to Leo's dad", "We all owe Leo a lot")) == ["Leo"]
}

test "if the she of such a sentence may be somebody else, her has both forms" {
  saved = written("We won. She sang.", leo)
  after = edited(saved, maya, "She sang", "She let her rest", picks: ["She", "them"])
  expect after.text_for(leo) == "We won. She let him rest."
}

test "a wrong form that's been saved stays, until it's retyped from a he's note" {
  saved = written("I wish her every success.", maya, picks: ["their"])
  expect edited(saved, ava, "success.", "success. Bye.").text_for(leo)
    == "I wish his every success. Bye."

  after = edited(saved, leo, "his", "him")
  expect [ava, leo, sam].map(child => after.text_for(child))
    == ["I wish her every success.", "I wish him every success.", "I wish them every success."]
}

test "a new pronoun after a mention of the player is asked about" {
  saved = on_purpose("The oranges came from Leo.")
  for (pick, sams) in [("He", "He is kind."), ("They", "They are kind.")] {
    expect edited(saved, leo, "Leo.", "Leo. He is kind.", picks: [pick]).text_for(sam)
      == "The oranges came from Leo. {sams}"
  }
}

test "a changed sentence keeps its nouns and names, and its pronouns and verbs are read again" {
  saved =
    written("Thank you for sharing your daughter with us. We thank her.", maya, picks: ["daughter"])
  expect edited(saved, sam, "with us", "this year").text_for(leo)
    == "Thank you for sharing your son this year. We thank him."
  expect edited(saved, ava, "thank her", "thank her parents", picks: ["their"])
    .text_for(leo)
    .ends_with("his parents.")
  expect edited(saved, ava, "your daughter", "my daughter").text_for(leo).contains("my daughter")
  expect edited(written("Go on, Jimmy.", james), maya, ".", "!").text_for(james) == "Go on, Jimmy!"
  expect edited(written("She runs.", maya), ava, "She", "Ava").text_for(sam) == "Sam runs."
}

const awkward: List<Text> = [
  "Thanks to Leo's dad for the oranges.",
  "They are a fine team.",
  "Maya is kind, and she listens and cares about everyone.",
  "She collects the cones and pinnies.",
  "Your daughter met my son.",
  "Well done, Maya.",
  "Hope she rests!",
  "I suggest that she practice.",
  "Maya Okafor saw T.J. and Jimmy.",
]

type Choices = List<u8> where 1 <= it.size <= 5

test "sentences that are left alone, moved or dropped change no other, from anyone's note" (
  choices: Choices,
  editor: u8,
  turn: u8,
) {
  lines = Set.of(choices.map(choice => pick(awkward, choice))).keys()
  saved = on_purpose(lines.join("\n"), picks: ["care", "pinnies", "daughter"])
  child = pick(everyone, editor)
  expect redraft(saved, saved.text_for(child), child, cast()).template() == saved

  // The lines are turned round, and the last is replaced.
  cut = Int(turn) % lines.size
  after = redraft(saved, turned(saved.text_for(child), cut), child, cast()).template()
  for reader in everyone {
    expect after?.text_for(reader) == turned(saved.text_for(reader), cut)
  }
}

fn turned(text: Str, cut: Int) -> Text {
  lines = text.lines().map(line => Text(line))
  (lines[cut + 1..].list() + lines[..cut].list() + ["See you soon."]).join("\n\n")
}

test "a name with periods moves no sentence's end" {
  saved = written("I gave Maya Player of the Match. Go Maya. 2027 awaits.", maya)
  expect edited(saved, tj, "awaits.", "awaits. Bye.").text_for(maya)
    == "{saved.text_for(maya)} Bye."
}

test "any edit reads as it was typed, for the child it was typed for" (first: Text, second: Text) {
  saved = redraft(Template {}, first, leo, cast()).template() else return
  after = redraft(saved, "{second}{first}", sam, cast()).template() else return
  expect after.text_for(sam) == unicode.trim("{second}{first}")
}
